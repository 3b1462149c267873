// A plain model of a whole factory: a paper tag for each unit, from which the rankings, the report
// and the queues are counted by hand. scenes/paper_tags.tests compares the server with it.
import json { Json }
import ./catalog { Code, Model, Yuan }
import ./plain_model { known, Quote, Tag }
import ./unit { Role }

pub data Tagged { serial: Text, model: Code, tag: Tag }

// `units` is in the order that they were last received.
pub data Factory { models: Map<Code, Model>, units: List<Tagged> = [] }

pub fn Factory.model(self, code: Code) -> Model { known(@models.get(code)) }

data Record is Json { fixed: Int, failed: Int, pending: Int }

fn Factory.record(self, model: Code, remedy: Code, symptoms: [Code]) -> Record {
  trials = @units
    .filter(unit => unit.model == model)
    .flat_map(unit => unit.tag.trials)
    .filter(trial => trial.remedy == remedy and symptoms.has(trial.symptom))
  Record {
    fixed: trials.count(trial => trial.outcome == :fixed),
    failed: trials.count(trial => trial.outcome == :failed),
    pending: trials.count(trial => trial.outcome == :pending),
  }
}

// A half is rounded up.
fn divide(dividend: Int, divisor: Int) -> Int { (2 * dividend + divisor) / (2 * divisor) }

type Rate = Decimal(4)

fn rate(part: Int, whole: Int) -> Rate { Rate.units(divide(10_000 * part, whole)) }

// ## A unit

data Suggestion is Json {
  remedy: Code,
  symptoms: List<Code>,
  retests: List<Code>,
  cost: Yuan,
  needs_approval: Bool,
  record: Record,
  chance: Rate,
  expected_cost: Yuan,
}

fn Factory.suggestion(self, unit: Tagged, quote: Quote) -> Suggestion {
  Quote { remedy, symptoms, retests, cost } = quote
  record = @record(unit.model, remedy, symptoms)
  (successes, tries) = (record.fixed + 1, record.fixed + record.failed + 2)
  Suggestion {
    remedy,
    symptoms,
    retests,
    cost,
    needs_approval: unit.tag.committed(@model(unit.model)) + cost > unit.tag.budget,
    record,
    chance: rate(successes, tries),
    expected_cost: Yuan.units(divide(cost.units * tries, successes)),
  }
}

data Fault is Json { test: Code, symptom: Code }
data Referral is Json { by: Text, note: Text }

pub data UnitReply is Json {
  serial: Text,
  stage: Text,
  referral: Referral?,
  claimed_by: Text?,
  spent: Yuan,
  budget: Yuan,
  repairs: Int,
  max_repairs: Int,
  due_tests: List<Code>,
  faults: List<Fault>,
  suggestions: List<Suggestion>,
}

fn name_of(worker: Role) -> Text {
  if worker == :tester { "tao" } else { "ren" }
}

pub fn Factory.unit_reply(self, unit: Tagged) -> UnitReply {
  (tag, model) = (unit.tag, @model(unit.model))
  faults =
    tag.symptoms(model).map(symptom => Fault { test: plain_model.test_of(model, symptom), symptom })
  suggestions = tag.quotes(model)
    .map(quote => @suggestion(unit, quote))
    .sorted_by(each => (each.expected_cost, -each.chance, each.remedy[..]))
  referrer = if tag.stage(model) == :referred { tag.last_referrer } else { none }
  UnitReply {
    serial: unit.serial,
    stage: tag.stage(model).name,
    referral: referrer.map(role => Referral { by: name_of(role), note: "Please look." }),
    claimed_by: tag.holder.map(role => name_of(role)),
    spent: tag.spent,
    budget: tag.budget,
    repairs: tag.repairs,
    max_repairs: tag.max_repairs,
    due_tests: if tag.is_out_of_rework() { [] } else { tag.due(model) },
    faults: if tag.is_out_of_rework() { [] } else { faults },
    suggestions: if tag.is_out_of_rework() { [] } else { suggestions },
  }
}

// ## The queues

pub const queues: List<Text> = ["testing", "repair", "shipping", "approval", "scrap"]

pub fn Factory.queue(self, name: Str) -> List<Text> {
  waiting = @units.filter(unit => match unit.tag.stage(@model(unit.model)) {
    :needs_tests => name == "testing"
    :needs_repair => name == "repair"
    :ready_to_ship => name == "shipping"
    :over_budget | :referred => name == "approval"
    :no_remedy_left | :too_many_repairs => name == "scrap"
    :shipped | :scrapped | :withdrawn => false
  })

  waiting.map(unit => unit.serial)
}

// ## The report

data SymptomLine is Json {
  symptom: Code,
  fixed: Int,
  failed: Int,
  pending: Int,
  success_rate: Rate?,
}

data RemedyLine is Json {
  remedy: Code,
  is_retired: Bool,
  fixed: Int,
  failed: Int,
  pending: Int,
  success_rate: Rate?,
  spent: Yuan,
  cost_per_fix: Yuan?,
  symptoms: List<SymptomLine>,
}

pub data ReportReply is Json { remedies: List<RemedyLine> }

fn success_rate(fixed: Int, failed: Int) -> Rate? {
  if fixed + failed == 0 { none } else { rate(fixed, fixed + failed) }
}

fn Factory.remedy_line(self, model: Code, remedy: Code) -> RemedyLine {
  entry = known(@model(model).remedies.get(remedy))
  symptoms = entry.treats.keys().map(symptom => {
    Record { fixed, failed, pending } = @record(model, remedy, [symptom])
    SymptomLine { symptom, fixed, failed, pending, success_rate: success_rate(fixed, failed) }
  })

  Record { fixed, failed, pending } = @record(model, remedy, @model(model).symptoms.keys())
  spent = @units.filter(unit => unit.model == model).sum(unit => unit.tag.paid.get(remedy) else 0)
  RemedyLine {
    remedy,
    is_retired: entry.is_retired,
    fixed,
    failed,
    pending,
    success_rate: success_rate(fixed, failed),
    spent,
    cost_per_fix: if fixed == 0 { none } else { Yuan.units(divide(spent.units, fixed)) },
    symptoms,
  }
}

pub fn Factory.report_reply(self, model: Code) -> ReportReply {
  lines = @model(model).remedies.keys().sorted().map(remedy => @remedy_line(model, remedy))
  ReportReply { remedies: lines.sorted_by(line => -(line.success_rate else -1)) }
}
