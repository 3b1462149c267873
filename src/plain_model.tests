// Runs random rework on a real unit and on a plain model of one, and compares them at each step.
// The model keeps running notes, as a paper tag would, and calls none of the code that it checks.
import random
import ./catalog { Budget, Code, Model, RepairLimit, Symptom, Test, Yuan }
import ./findings
import ./fixtures { engraver, received, stamp }
import ./history { Limits }
import ./offers
import ./test_status
import ./unit { Role, Stage, Unit }
import ./verdicts { Outcome }

pub type Step =
  | report(passed: List<Code>, seen: List<Code>)
  | repair(remedy: Code, named: Code?)
  | refer(Role)
  | approve(budget: Budget, max_repairs: RepairLimit, answers_referral: Bool)
  | ship
  | scrap
  | withdraw(entry: Int)

// Returns whose bench the step is taken at, or none if it's an engineer's.
pub fn Step.worker(self) -> Role? {
  match self {
    :report(_, _) | :ship => :tester
    :repair(_, _) => :repairer
    :refer(role) => role
    :approve(_, _, _) | :scrap | :withdraw(_) => none
  }
}

// What the tag says about one test since it was last run.
pub data Line {
  has_run: Bool = false,
  symptoms: List<Code> = [],
  is_crossed_out: Bool = false,
  remedies_since: List<Code> = [],
}

// One use of a remedy on a symptom. Once it's settled, no later result changes its outcome.
pub data Trial {
  remedy: Code,
  symptom: Code,
  outcome: Outcome = :pending,
  is_settled: Bool = false,
}

// What the tag said of the unit's work just before the entry with this number was made.
pub data Photocopy {
  number: Int,
  lines: Map<Code, Line>,
  trials: List<Trial>,
  spent: Yuan,
  paid: Map<Code, Yuan>,
  repairs: Int,
}

pub data Tag {
  lines: Map<Code, Line> = Map(),
  trials: List<Trial> = [],
  spent: Yuan = 0,
  paid: Map<Code, Yuan> = Map(),  // for each remedy
  budget: Yuan,
  repairs: Int = 0,
  max_repairs: Int,
  set_aside: Stage? = none,
  last_referrer: Role? = none,
  holder: Role? = none,
  events: Int = 0,
  photocopies: List<Photocopy> = [],  // one for each entry that can still be withdrawn
}

pub fn known<T>(take value: T?) -> T {
  value else panic("the steps only name what's in the catalog")
}

fn required(model: Model) -> List<Code> {
  model.tests.filter_map((code, test) => if test.is_retired { none } else { some(code) })
}

pub fn test_of(model: Model, symptom: Code) -> Code { known(model.symptoms.get(symptom)).test }

// The final test is free.
pub fn Tag.new(model: Model, passed: [Code], seen: [Code]) -> Tag {
  var tag = Tag { budget: model.settings.budget, max_repairs: model.settings.max_repairs }
  tag.take_photocopy()
  tag.note_results(model, passed, seen)
  Tag { ..tag, spent: 0, events: 1 }
}

// The unit gets a new tag, to which only its referral and the numbering are carried over.
pub fn Tag.received_again(self, model: Model, passed: [Code], seen: [Code]) -> Tag {
  var tag = Tag(model, passed, seen)
  tag.photocopies[0].number = @events + 1
  Tag { ..tag, events: @events + 1, set_aside: @set_aside, last_referrer: @last_referrer }
}

fn Tag.take_photocopy(edit self) {
  @photocopies.push(Photocopy {
    number: @events + 1,
    lines: @lines,
    trials: @trials,
    spent: @spent,
    paid: @paid,
    repairs: @repairs,
  })
}

pub fn Tag.is_withdrawn(self) -> Bool { @photocopies.is_empty() }

pub fn Tag.is_out_of_rework(self) -> Bool {
  @set_aside is some(:shipped | :scrapped) or @is_withdrawn()
}

fn Tag.line(self, test: Code) -> Line { @lines.get(test) else Line {} }

pub fn Tag.due(self, model: Model) -> List<Code> {
  required(model).filter(test => {
    line = @line(test)
    is_disturbed =
      line.remedies_since.any(code => known(model.remedies.get(code)).invalidates.has(test))
    not line.has_run or line.is_crossed_out or is_disturbed
  })
}

pub fn Tag.symptoms(self, model: Model) -> List<Code> {
  due = @due(model)
  required(model).filter(test => not due.has(test)).flat_map(test => @line(test).symptoms)
}

// A symptom stays on the tag until its test is next run, even if its line is crossed out.
fn Tag.outstanding(self, model: Model) -> Set<Code> {
  Set.of(required(model).flat_map(test => @line(test).symptoms))
}

fn Tag.may_try(self, model: Model, remedy: Code, symptom: Code) -> Bool {
  not known(model.remedies.get(remedy)).is_retired and not @trials.any(trial => {
    trial.remedy == remedy and trial.symptom == symptom and trial.outcome == :failed
  })
}

fn Tag.may_name(self, model: Model, remedy: Code, symptom: Code) -> Bool {
  @outstanding(model).has(symptom)
    and @may_try(model, remedy, symptom)
    and not @trials.has(Trial { remedy, symptom, outcome: :pending })
}

fn Tag.could_help(self, model: Model, remedy: Code, symptom: Code) -> Bool {
  known(model.remedies.get(remedy)).treats.has(symptom) and @may_try(model, remedy, symptom)
}

fn Tag.targets(self, model: Model, remedy: Code) -> List<Code> {
  @symptoms(model).filter(symptom => @could_help(model, remedy, symptom))
}

// What the unit will have cost once its due tests have been run.
pub fn Tag.committed(self, model: Model) -> Yuan {
  @spent + @due(model).sum(test => known(model.tests.get(test)).cost)
}

fn Tag.fits_budget(self, model: Model) -> Bool { @committed(model) <= @budget }

fn Tag.after_repair(self, model: Model, code: Code, named: Code? = none) -> Tag {
  remedy = known(model.remedies.get(code))
  treated = @outstanding(model)
    .keys()
    .filter(symptom => named == symptom or @could_help(model, code, symptom))
  var next = Tag { ..self, spent: @spent + remedy.cost, repairs: @repairs + 1 }
  next.paid.get_or_insert(code, 0) += remedy.cost
  next.trials += treated.map(symptom => Trial { remedy: code, symptom })
  for test in @lines.keys() {
    edit line = next.lines.get_or_insert(test, Line {})
    line.remedies_since.push(code)
    if remedy.invalidates.has(test) or line.symptoms.any(symptom => treated.has(symptom)) {
      line.is_crossed_out = true
    }
  }

  next
}

pub data Quote { remedy: Code, symptoms: List<Code>, retests: List<Code>, cost: Yuan }

// Prices each remedy that could help, by trying it on a copy of the tag.
pub fn Tag.quotes(self, model: Model) -> List<Quote> {
  due = @due(model)
  model.remedies.keys().filter_map(remedy => {
    symptoms = @targets(model, remedy)
    if symptoms.is_empty() { return none }
    after = @after_repair(model, remedy)
    retests = after.due(model).filter(test => not due.has(test))
    Quote { remedy, symptoms, retests, cost: after.committed(model) - @committed(model) }
  })
}

pub fn Tag.stage(self, model: Model) -> Stage {
  if @is_withdrawn() { return :withdrawn }
  if @set_aside is some(stage) { return stage }
  symptoms = @symptoms(model)
  if symptoms.is_empty() {
    if @due(model).is_empty() { return :ready_to_ship }
    return if @fits_budget(model) { :needs_tests } else { :over_budget }
  }

  choices = symptoms.map(
    symptom => model.remedies.keys().filter(code => @targets(model, code).has(symptom))
  )
  if choices.any(codes => codes.is_empty()) { return :no_remedy_left }
  if @repairs >= @max_repairs { return :too_many_repairs }
  can_pay = choices.all(codes => codes.any(code => @after_repair(model, code).fits_budget(model)))
  if can_pay { :needs_repair } else { :over_budget }
}

// A run that clears a symptom doesn't settle its trials. The next run does, and holds the symptom
// against them unless the test was due.
fn Tag.note_run(edit self, model: Model, test: Code, seen: [Code]) {
  was_due = @due(model).has(test)
  if was_due { @spent += known(model.tests.get(test)).cost }
  @lines[test] = Line { has_run: true, symptoms: copy seen }
  for edit trial in @trials {
    if trial.is_settled or known(model.symptoms.get(trial.symptom)).test != test { continue }
    was_cleared = trial.outcome == :fixed
    is_excused = was_cleared and was_due
    trial.outcome = if seen.has(trial.symptom) and not is_excused { :failed } else { :fixed }
    trial.is_settled = was_cleared or trial.outcome == :failed
  }
}

fn Tag.note_results(edit self, model: Model, passed: [Code], seen: [Code]) {
  for test in model.tests.keys() {
    shown = seen.filter(symptom => test_of(model, symptom) == test)
    if passed.has(test) or not shown.is_empty() { @note_run(model, test, shown) }
  }
}

fn Tag.bench(self, model: Model) -> Role? {
  match @stage(model) {
    :needs_tests | :ready_to_ship => :tester
    :needs_repair => :repairer
    else => none
  }
}

// A repairer may take a unit back from the testers, until its symptoms have all been retested.
fn Tag.may_claim(self, model: Model, worker: Role) -> Bool {
  @bench(model) == worker
    or (worker == :repairer
      and @stage(model) == :needs_tests
      and not @outstanding(model).is_empty())
}

// Returns whether the step is allowed. A worker first tries to claim the unit. They may still hold
// it from an earlier step, even if an engineer has since sent it elsewhere.
pub fn Tag.take_step(edit self, model: Model, step: Step) -> Bool {
  if @is_out_of_rework() { return false }
  worker = step.worker() else return @do_work(model, step)
  if @holder != worker {
    @holder = if @may_claim(model, worker) { worker } else { none }
  }

  if @holder is none or not @do_work(model, step) { return false }
  if @bench(model) != worker { @holder = none }
  true
}

fn Tag.do_work(edit self, model: Model, step: Step) -> Bool {
  match step {
    :report(passed, seen) => {
      if @bench(model) != :tester or (passed.is_empty() and seen.is_empty()) { return false }
      if not passed.all(test => @due(model).has(test)) { return false }
      failed = seen.map(symptom => test_of(model, symptom))
      if failed.any(test => passed.has(test) or not required(model).has(test)) { return false }
      @take_photocopy()
      @note_results(model, passed, seen)
    }
    :repair(code, named) => {
      has_reason = match named {
        some(symptom) => @may_claim(model, :repairer) and @may_name(model, code, symptom)
        none => @stage(model) == :needs_repair and not @targets(model, code).is_empty()
      }

      if not has_reason or @repairs >= @max_repairs { return false }
      if not @after_repair(model, code, named).fits_budget(model) { return false }
      @take_photocopy()
      self = @after_repair(model, code, named)
    }
    :refer(role) => self = Tag { ..self, set_aside: :referred, last_referrer: role }
    :approve(budget, max_repairs, answers_referral) => {
      if budget < @spent or max_repairs < @repairs { return false }
      if answers_referral and @set_aside != :referred { return false }
      self = Tag { ..self, budget, max_repairs }
      if answers_referral { @set_aside = none }
    }
    :ship => if @stage(model) == :ready_to_ship { @set_aside = :shipped } else { return false }
    :scrap => self = Tag { ..self, set_aside: :scrapped, holder: none }
    :withdraw(entry) => {
      if @photocopies.last()?.number != entry { return false }
      Photocopy { lines, trials, spent, paid, repairs, .. } = known(@photocopies.pop())
      self = Tag { ..self, lines, trials, spent, paid, repairs, holder: none }
    }
  }

  @events += 1
  true
}

// Each worker goes by the name of their role.
fn take_real_step(edit unit: Unit, model: Model, step: Step) {
  if step.worker() is some(role) and unit.holder != role.name {
    unit.release()
    unit.hand_to(model, role.name, role, term: 0)
  }

  by = stamp((step.worker() else :engineer).name)
  match step {
    :report(passed, seen) =>
      unit.record_results(model, findings.to_results(model, Set.of(passed), Set.of(seen)), by)
    :repair(code, named) => unit.repair(model, code, named, by)
    :refer(_) => unit.refer(by)
    :approve(budget, max_repairs, answers_referral) =>
      unit.approve(Limits { budget, max_repairs }, answers_referral, by)
    :ship => unit.ship(model, by)
    :scrap => unit.scrap(by)
    :withdraw(entry) => unit.withdraw(entry, by)
  }
}

fn pick<V>(edit rng: random.Rng, from: Map<Code, V>) -> Code { from.keys()[rng.below(from.size)] }

pub fn pick_few<V>(edit rng: random.Rng, from: Map<Code, V>) -> List<Code> {
  Set.of(List.filled_by(1 + rng.below(2), _ => pick(edit rng, from))).keys()
}

// Most steps that are picked blindly get refused, so this picks one that suits the unit's stage.
fn likely_step(edit rng: random.Rng, model: Model, tag: Tag) -> Step? {
  match tag.stage(model) {
    :needs_tests | :needs_repair if rng.below(3) == 0 and tag.may_claim(model, :repairer) =>
      :repair(pick(edit rng, model.remedies), rng.choice(tag.outstanding(model).keys()))
    :needs_tests => {
      seen = pick_few(edit rng, model.symptoms).filter(_ => rng.below(2) == 0)
      failed = seen.map(symptom => test_of(model, symptom))
      :report(tag.due(model).filter(test => not failed.has(test)), seen)
    }
    :needs_repair => rng.choice(tag.quotes(model)).map(quote => Step.repair(quote.remedy, none))
    :over_budget | :too_many_repairs | :referred => {
      budget = Yuan(tag.spent.to_int(:up) + rng.below(400))
      answers_referral = tag.set_aside == :referred and rng.below(3) > 0
      :approve(budget, tag.repairs + rng.below(4), answers_referral)
    }
    else => none
  }
}

// Steps that end the rework are rare, so that most runs go through several repairs.
pub fn random_step(edit rng: random.Rng, model: Model, tag: Tag) -> Step {
  if rng.below(30) == 0 { return :withdraw(1 + rng.below(tag.events + 1)) }
  if rng.below(20) == 0 and tag.photocopies.last() is some(latest) {
    return :withdraw(latest.number)
  }

  if rng.below(2) == 0 and likely_step(edit rng, model, tag) is some(step) { return step }
  some_due = tag.due(model).filter(_ => rng.below(2) == 0)
  match rng.below(200) {
    0..=29 => :report(pick_few(edit rng, model.tests), [])
    30..=59 => :report(some_due, [])
    60..=74 => :report([], pick_few(edit rng, model.symptoms))
    75..=89 => :report(some_due, pick_few(edit rng, model.symptoms))
    90..=139 => :repair(pick(edit rng, model.remedies), none)
    140..=167 => :repair(pick(edit rng, model.remedies), pick(edit rng, model.symptoms))
    168..=187 => {
      budget = Yuan(max(tag.spent.to_int(:up) + rng.below(120) - 5, 0))
      :approve(budget, rng.below(12), answers_referral: rng.below(4) == 0)
    }
    188..=189 => :refer(:tester)
    190..=192 => :refer(:repairer)
    193..=198 => :ship
    else => :scrap
  }
}

pub fn edit_catalog(edit rng: random.Rng, edit model: Model) {
  var test_code = pick(edit rng, model.tests), remedy_code = pick(edit rng, model.remedies)
  var test = known(model.tests.get(test_code)), remedy = known(model.remedies.get(remedy_code))
  match rng.below(8) {
    0 => test.is_retired = rng.below(2) == 0
    1 => test.cost = Yuan(rng.below(30))
    2 => remedy.cost = Yuan(rng.below(80))
    3 => remedy.invalidates = Set.of(model.tests.keys().filter(_ => rng.below(2) == 0))
    4 => remedy.treats = Set.of(model.symptoms.keys().filter(_ => rng.below(3) > 0))
    5 => remedy.is_retired = not remedy.is_retired
    6 => remedy_code = "spare-{rng.below(2)}"
    else => {
      // A new test comes with a symptom, which one remedy treats.
      test_code = "extra-{rng.below(2)}"
      model.put_test(test_code, Test { name: "A new test", cost: 0 })
      model.put_symptom("fails-{test_code}", Symptom { name: "A new symptom", test: test_code })
      remedy.treats = remedy.treats.union(Set.of<Code>(["fails-{test_code}"]))
    }
  }

  model.put_test(test_code, test)
  model.put_remedy(remedy_code, remedy)
}

fn compare_random_rework(edit rng: random.Rng, take model: Model, symptoms: [Code]) {
  var unit = received([], symptoms), tag = Tag(model, [], symptoms)
  for _ in 0..180 {
    is_stuck = tag.stage(model) == :no_remedy_left
    if is_stuck or rng.below(8) == 0 { edit_catalog(edit rng, edit model) }
    if tag.is_withdrawn() and not required(model).is_empty() and rng.below(2) == 0 {
      seen = symptoms.filter(symptom => required(model).has(test_of(model, symptom)))
      var again =
        Unit("e40", model, findings.to_results(model, Set(), Set.of(seen)), stamp("tester"))
      again.follow(unit)
      unit = again
      tag = tag.received_again(model, [], seen)
    }

    step = random_step(edit rng, model, tag)
    is_done = {
      take_real_step(edit unit, model, step)
      true
    } catch _ {
      false
    }

    expect is_done == tag.take_step(model, step)

    expect unit.stage(model) == tag.stage(model)
    expect unit.holder == tag.holder?.name
    expect unit.due_tests(model) == tag.due(model)
    expect test_status.listed_faults(model, unit.history).map(fault => fault.symptom)
      == tag.symptoms(model)
    expect unit.spent() == tag.spent
    expect verdicts.attempts(unit.history).map(use => (use.remedy, use.symptom, use.outcome.name))
      == tag.trials.map(trial => (trial.remedy, trial.symptom, trial.outcome.name))
    offered = offers.for_unit(model, unit.history)
      .map((offers.Offer { remedy, faults, retests, cost }) => {
        Quote { remedy, symptoms: faults.map(fault => fault.symptom), retests, cost }
      })

    expect offered == tag.quotes(model)
  }
}

test "a unit agrees with a paper tag, whatever is done to it or to its catalog" (seed: u32) {
  var rng = random.new(seed)
  compare_random_rework(edit rng, engraver(), [])
}

// Here a unit often has several repairs before a retest, and they treat the same symptoms.
test "so does a unit with many symptoms, whose remedies overlap" (seed: u32) {
  var rng = random.new(seed), model = engraver()
  for code in model.remedies.keys() {
    treats = model.symptoms.keys().filter(_ => rng.below(2) == 0)
    invalidates = model.tests.keys().filter(_ => rng.below(3) == 0)
    model.put_remedy(code, fixtures.remedy(Yuan(rng.below(80)), treats, invalidates))
  }

  compare_random_rework(edit rng, model, model.symptoms.keys().filter(_ => rng.below(4) > 0))
}
