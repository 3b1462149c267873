// Runs random rework on a real unit and on a plain model of one, and compares them at each step.
// The model keeps running notes, as a paper tag would, and calls none of the code that it checks.
import random
import ./catalog { Budget, Code, Model, RepairLimit, Yuan }
import ./fixtures { engraver, received, stamp }
import ./history { Limits, Outcome, Results }
import ./offers
import ./unit { Stage, Unit }

type Step =
  | pass(Code)
  | observe(List<Code>)
  | repair(Code)
  | refer
  | approve(Budget, RepairLimit)
  | ship
  | scrap

// What the tag says about one test since it was last run.
data Line {
  has_run: Bool = false,
  symptoms: List<Code> = [],
  is_crossed_out: Bool = false,
  remedies_since: List<Code> = [],
}

// One use of a remedy on a symptom. Once it's settled, no later result changes its outcome.
data Trial { remedy: Code, symptom: Code, outcome: Outcome = :pending, is_settled: Bool = false }

data Tag {
  lines: Map<Code, Line> =
    Map.of_pairs([("focus", Line {}), ("motor", Line {}), ("power", Line {})]),
  trials: List<Trial> = [],
  spent: Yuan = 0,
  budget: Yuan = 500,
  repairs: Int = 0,
  max_repairs: Int = 4,
  set_aside: Stage? = none,
}

fn known<T>(take value: T?) -> T {
  value else panic("the steps only name what's in the catalog")
}

fn Tag.due(self, model: Model) -> List<Code> {
  @lines.filter_map((test, line) => {
    is_disturbed =
      line.remedies_since.any(code => known(model.remedies.get(code)).invalidates.has(test))
    is_due = not line.has_run or line.is_crossed_out or is_disturbed
    if is_due and not known(model.tests.get(test)).is_retired { some(test) } else { none }
  })
}

fn Tag.symptoms(self, model: Model) -> List<Code> {
  @lines.keys()
    .filter(test => not known(model.tests.get(test)).is_retired and not @due(model).has(test))
    .flat_map(test => known(@lines.get(test)).symptoms)
}

// A symptom stays on the tag until its test is next run, even if its line is crossed out.
fn Tag.outstanding(self, model: Model) -> Set<Code> {
  tests = @lines.keys().filter(test => not known(model.tests.get(test)).is_retired)
  Set.of(tests.flat_map(test => known(@lines.get(test)).symptoms))
}

fn Tag.could_help(self, model: Model, remedy: Code, symptom: Code) -> Bool {
  known(model.remedies.get(remedy)).treats.has(symptom) and not @trials.any(trial => {
    trial.remedy == remedy and trial.symptom == symptom and trial.outcome == :failed
  })
}

fn Tag.targets(self, model: Model, remedy: Code) -> List<Code> {
  @symptoms(model).filter(symptom => @could_help(model, remedy, symptom))
}

fn Tag.fits_budget(self, model: Model) -> Bool {
  @spent + @due(model).sum(test => known(model.tests.get(test)).cost) <= @budget
}

fn Tag.after_repair(self, model: Model, code: Code) -> Tag {
  remedy = known(model.remedies.get(code))
  treated = @outstanding(model).keys().filter(symptom => @could_help(model, code, symptom))
  var next = Tag { ..self, spent: @spent + remedy.cost, repairs: @repairs + 1 }
  for edit trial in next.trials {
    if trial.outcome == :fixed { trial.is_settled = true }
  }

  next.trials += treated.map(symptom => Trial { remedy: code, symptom })
  for test in @lines.keys() {
    edit line = next.lines.get_or_insert(test, Line {})
    line.remedies_since.push(code)
    if remedy.invalidates.has(test) or line.symptoms.any(symptom => treated.has(symptom)) {
      line.is_crossed_out = true
    }
  }

  next
}

fn Tag.stage(self, model: Model) -> Stage {
  if @set_aside is some(stage) { return stage }
  symptoms = @symptoms(model)
  if symptoms.is_empty() {
    if @due(model).is_empty() { return :ready_to_ship }
    return if @fits_budget(model) { :needs_tests } else { :over_budget }
  }

  choices = symptoms.map(
    symptom => model.remedies.keys().filter(code => @targets(model, code).has(symptom))
  )
  if choices.any(codes => codes.is_empty()) { return :no_remedy_left }
  if @repairs >= @max_repairs { return :too_many_repairs }
  can_pay = choices.all(codes => codes.any(code => @after_repair(model, code).fits_budget(model)))
  if can_pay { :needs_repair } else { :over_budget }
}

fn Tag.note_run(edit self, model: Model, test: Code, seen: [Code]) {
  if @due(model).has(test) { @spent += known(model.tests.get(test)).cost }
  @lines[test] = Line { has_run: true, symptoms: copy seen }
  for edit trial in @trials {
    if trial.is_settled or known(model.symptoms.get(trial.symptom)).test != test { continue }
    trial.outcome = if seen.has(trial.symptom) { :failed } else { :fixed }
    trial.is_settled = trial.outcome == :failed
  }
}

// Returns whether the step is allowed.
fn Tag.take_step(edit self, model: Model, step: Step) -> Bool {
  stage = @stage(model)
  if stage is :shipped | :scrapped { return false }
  is_with_testers = stage is :needs_tests | :ready_to_ship
  match step {
    :pass(test) => {
      if not is_with_testers or not @due(model).has(test) { return false }
      @note_run(model, test, [])
    }
    :observe(seen) => {
      tests = Set.of(seen.map(symptom => known(model.symptoms.get(symptom)).test))
      if not is_with_testers or tests.any(test => known(model.tests.get(test)).is_retired) {
        return false
      }

      for test in tests {
        @note_run(
          model,
          test,
          seen.filter(symptom => known(model.symptoms.get(symptom)).test == test),
        )
      }
    }
    :repair(code) => {
      if stage != :needs_repair or @targets(model, code).is_empty() { return false }
      if not @after_repair(model, code).fits_budget(model) { return false }
      self = @after_repair(model, code)
    }
    :refer => if is_with_testers { @set_aside = :referred } else { return false }
    :approve(budget, max_repairs) => {
      if budget < @spent or max_repairs < @repairs { return false }
      self = Tag { ..self, budget, max_repairs, set_aside: none }
    }
    :ship => if stage == :ready_to_ship { @set_aside = :shipped } else { return false }
    :scrap => @set_aside = :scrapped
  }

  true
}

fn take_real_step(edit unit: Unit, model: Model, step: Step) {
  unit.release()
  if step is :repair(_) { unit.hand_to(model, "w", :repairer) }
  if step is :pass(_) | :observe(_) | :refer | :ship { unit.hand_to(model, "w", :tester) }
  match step {
    :pass(test) => unit.record_results(model, Results(model, Set.of([test]), Set()), stamp("w"))
    :observe(seen) => unit.record_results(model, Results(model, Set(), Set.of(seen)), stamp("w"))
    :repair(code) => unit.repair(model, code, stamp("w"))
    :refer => unit.refer(stamp("w"))
    :approve(budget, max_repairs) => unit.approve(Limits { budget, max_repairs }, stamp("en"))
    :ship => unit.ship(model, stamp("w"))
    :scrap => unit.scrap(stamp("en"))
  }
}

fn pick<V>(edit rng: random.Rng, from: Map<Code, V>) -> Code { from.keys()[rng.below(from.size)] }

// Steps that end the rework are rare, so that most runs go through several repairs.
fn random_step(edit rng: random.Rng, model: Model, tag: Tag) -> Step {
  match rng.below(200) {
    0..=74 => :pass(pick(edit rng, model.tests))
    75..=89 => :observe(List.filled_by(1 + rng.below(2), _ => pick(edit rng, model.symptoms)))
    90..=169 => :repair(pick(edit rng, model.remedies))
    170..=189 => :approve(Yuan(max(tag.spent.to_int(:up) + rng.below(120) - 5, 0)), rng.below(12))
    190..=192 => :refer
    193..=198 => :ship
    else => :scrap
  }
}

fn edit_catalog(edit rng: random.Rng, edit model: Model) {
  (test_code, remedy_code) = (pick(edit rng, model.tests), pick(edit rng, model.remedies))
  var test = known(model.tests.get(test_code)), remedy = known(model.remedies.get(remedy_code))
  match rng.below(5) {
    0 => test.is_retired = rng.below(2) == 0
    1 => test.cost = Yuan(rng.below(30))
    2 => remedy.cost = Yuan(rng.below(80))
    3 => remedy.invalidates = Set.of(model.tests.keys().filter(_ => rng.below(2) == 0))
    else => remedy.treats = Set.of(model.symptoms.keys().filter(_ => rng.below(3) > 0))
  }

  model.put_test(test_code, test)
  model.put_remedy(remedy_code, remedy)
}

fn compare_random_rework(edit rng: random.Rng, take model: Model, symptoms: [Code]) {
  var unit = received([], symptoms), tag = Tag {}
  for symptom in symptoms {
    edit line = tag.lines.get_or_insert(known(model.symptoms.get(symptom)).test, Line {})
    line.has_run = true
    line.symptoms.push(symptom)
  }

  for _ in 0..150 {
    if rng.below(8) == 0 { edit_catalog(edit rng, edit model) }
    step = random_step(edit rng, model, tag)
    is_done = {
      take_real_step(edit unit, model, step)
      true
    } catch _ {
      false
    }

    expect is_done == tag.take_step(model, step)

    expect unit.stage(model) == tag.stage(model)
    expect unit.due_tests(model) == tag.due(model)
    expect unit.spent() == tag.spent
    expect history.attempts(unit.history).map(use => (use.remedy, use.symptom, use.outcome.name))
      == tag.trials.map(trial => (trial.remedy, trial.symptom, trial.outcome.name))
    offered = offers.for_unit(model, unit.history)
    expect offered.map(offer => offer.remedy)
      == model.remedies.keys().filter(code => not tag.targets(model, code).is_empty())
    for offer in offered {
      expect Set.of(offer.faults.map(fault => fault.symptom))
        == Set.of(tag.targets(model, offer.remedy))
    }
  }
}

test "a unit agrees with a paper tag, whatever is done to it or to its catalog" (seed: u32) {
  var rng = random.new(seed)
  compare_random_rework(edit rng, engraver(), [])
}

// Here a unit often has several repairs before a retest, and they treat the same symptoms.
test "so does a unit with many symptoms, whose remedies overlap" (seed: u32) {
  var rng = random.new(seed), model = engraver()
  for code in model.remedies.keys() {
    treats = model.symptoms.keys().filter(_ => rng.below(2) == 0)
    invalidates = model.tests.keys().filter(_ => rng.below(3) == 0)
    model.put_remedy(code, fixtures.remedy(Yuan(rng.below(80)), treats, invalidates))
  }

  compare_random_rework(edit rng, model, model.symptoms.keys().filter(_ => rng.below(4) > 0))
}
