// One engraver in rework: where it has to go next, and what may be done to it.
part proofs/unit

import error
import json { Json }
import server/store
import ./catalog { Code, Model, Remedy, Yuan }
import ./guarantees
import ./history { Approval, Event, Fault, Limits, Repair, Results, Stamp, Withdrawal }
import ./offers
import ./referrals
import ./repairs
import ./routing
import ./test_status
import ./verdicts { Failures }

// Serial numbers have only one spelling, so that a unit can't start afresh under another.
pub type Serial = Text
  where 1 <= it.size <= 40 and it.bytes.all(byte => byte is 'A'..='Z' | '0'..='9' | '-'),
    "must be 1 to 40 capital letters, digits or hyphens"

pub type Role = tester | repairer | engineer
pub type Queue = testing | repair | shipping | approval | scrap
pub Queue is Json

// `bench` is who a unit is waiting for at that stage.
pub table Stage    | queue: Queue? | bench: Role? {
  needs_tests      | :testing      | :tester
  needs_repair     | :repair       | :repairer
  ready_to_ship    | :shipping     | :tester
  over_budget      | :approval     | none
  referred         | :approval     | none
  no_remedy_left   | :scrap        | none
  too_many_repairs | :scrap        | none
  shipped          | none          | none
  scrapped         | none          | none
  withdrawn        | none          | none
}

pub type Unit {
  pub readonly model: Code,
  pub readonly received_at: Moment,
  pub readonly limits: Limits,
  pub readonly history: List<Event>,
  // The id of whoever has claimed it, and their term at the time. See `State.holder_of`.
  pub readonly holder: Text? = none,
  pub readonly holder_term: Int = 0,
}
  claim @history.sum(event => event.cost) <= @limits.budget
  claim @history.count(event => event.action is :repaired(_)) <= @limits.max_repairs
  claim not @history.is_empty()
  claim @holder is none or @history.last()?.action is not some(:shipped | :scrapped)
  // A withdrawn unit is neither claimed nor closed, so receiving it again undoes neither.
  claim not guarantees.is_withdrawn(@history)
    or (@holder is none and @history.last()?.action is not some(:shipped | :scrapped))
  // A unit pays only for the work that stands.
  claim @history.sum(event => event.cost)
    == @history.sum(event => if event.action is :tested(_) | :repaired(_) { event.cost } else { 0 })

pub Unit is store.Row

// Takes in a unit with what's known from its final test, which isn't charged to its rework.
pub fn Unit.new(code: Code, model: Model, take results: Results, take stamp: Stamp) -> Unit {
  claim if succeeds {
    result.model == code and result.history[0].action == :tested(results)
  }

  if model.required_tests().is_empty() {
    fail error.conflict("the model has no required tests yet", code: "no_tests")
  }

  received_at = stamp.at
  limits = Limits { budget: model.settings.budget, max_repairs: model.settings.max_repairs }
  Unit { model: code, received_at, limits, history: [Event { action: :tested(results), stamp }] }
}

// A new unit takes over the history of the withdrawn one that had its serial number, and with it
// any referral that was never answered.
pub fn Unit.follow(edit self, earlier: Unit) {
  require earlier.is_withdrawn() and guarantees.is_fresh(self)
  claim @history.size == earlier.history.size + 1
    and every i in 0..earlier.history.size { identical(@history[i], earlier.history[i]) }
    and identical(@history[earlier.history.size], (old @history)[0])
  claim guarantees.keeps_history(earlier, self)
  claim guarantees.awaits_answer(@history) == guarantees.awaits_answer(earlier.history)
  claim @holder is none and earlier.holder is none

  @history = earlier.history + @history
}

pub fn Unit.is_closed(self) -> Bool { @history.last()?.action is some(:shipped | :scrapped) }

// Its arrival has been withdrawn, which can be done only once all its other work has been.
pub fn Unit.is_withdrawn(self) -> Bool { not @history.any(event => event.is_standing_work()) }

pub fn Unit.is_in_rework(self) -> Bool { not @is_closed() and not @is_withdrawn() }

fn Unit.is_referred(self) -> Bool { referrals.unanswered(@history) is not none }

pub fn Unit.spent(self) -> Yuan { @history.sum(event => event.cost) }

pub fn Unit.repair_count(self) -> Int { @history.count(event => event.action is :repaired(_)) }

pub fn Unit.due_tests(self, model: Model) -> List<Code> {
  // A test that has passed isn't asked for again unless something has cast doubt on it.
  claim every test in result { not guarantees.has_good_pass(model, @history, test) }
  claim result == model.tests.keys().filter(test => guarantees.is_due(model, @history, test))

  // No test is forgotten: one that holds the unit back is either due or failed.
  claim every test, known in model.tests {
    known.is_retired
      or guarantees.has_good_pass(model, @history, test)
      or result.has(test)
      or guarantees.counts_as_failed(model, @history, test)
  }

  test_status.tests_that_are(:due, model, @history)
}

// Repairs come before tests that are due, since a dead unit may not be able to run those, and the
// next repair might disturb them again.
pub fn Unit.stage(self, model: Model) -> Stage {
  claim (result == :ready_to_ship)
    == (guarantees.is_fully_tested(model, @history)
      and guarantees.is_in_rework(@history)
      and not guarantees.awaits_answer(@history))

  claim result == routing.stage(model, @limits, @history)

  // Nobody is sent a unit that they can do nothing with.
  claim if result == :needs_tests {
    any test, _ in model.tests { guarantees.is_due(model, @history, test) }
  }

  claim if result == :needs_repair {
    any code, _ in model.remedies { routing.allows_repair(model, @limits, @history, code) }
  }

  if @history.last()?.action is some(:shipped) { return :shipped }
  if @history.last()?.action is some(:scrapped) { return :scrapped }
  if @is_withdrawn() { return :withdrawn }
  if @is_referred() { return :referred }
  if not test_status.tests_that_are(:failed, model, @history).is_empty() {
    return @stage_of_failing_unit(model)
  }

  if @due_tests(model).is_empty() { return :ready_to_ship }
  if @uncommitted(model) < 0 { :over_budget } else { :needs_tests }
}

// The unit can't ship until every symptom is cleared, so nothing is spent on one while another
// waits for an engineer.
fn Unit.stage_of_failing_unit(self, model: Model) -> Stage {
  claim result == routing.stage_when_failing(model, @limits, @history)
  claim if result == :needs_repair and routing.is_failing(model, @history) {
    any fault: Fault {
      routing.has_affordable_remedy(model, @limits, @history, fault)
    }
  }

  faults = test_status.listed_faults(model, @history)
  offered = offers.for_unit(model, @history)
  prove offers.cover(offered, faults) == routing.each_fault_has_remedy(model, @history)
  if not offers.cover(offered, faults) { return :no_remedy_left }
  if @repair_count() >= @limits.max_repairs { return :too_many_repairs }

  uncommitted = @uncommitted(model)
  affordable = offered.filter(offer => offer.cost <= uncommitted)
  prove every offer in affordable {
    every fault in offer.faults {
      routing.has_affordable_remedy(model, @limits, @history, fault)
    }
  }

  prove if offers.cover(affordable, faults) {
    every fault in faults {
      routing.has_affordable_remedy(model, @limits, @history, fault)
    }
  }

  prove offers.cover(affordable, faults)
    == routing.each_fault_has_affordable_remedy(model, @limits, @history)
  if offers.cover(affordable, faults) { :needs_repair } else { :over_budget }
}

// What would be left of the budget once the tests that are due have been run. It can be negative.
pub fn Unit.uncommitted(self, model: Model) -> Yuan {
  claim result == routing.spare_money(model, @limits, @history)

  @limits.budget - @spent() - model.cost_of_tests(@due_tests(model))
}

// The store's rules rely on this: each kind of work adds one event to the history of a unit in
// rework, and may end the claim on it.
spec fn adds_one_event(was: Unit, now: Unit, stamp: Stamp) -> Bool {
  guarantees.is_in_rework(was.history)
    and now.model == was.model
    and (now.holder is none or now.holder == was.holder)
    and now.holder_term == was.holder_term
    and now.history.size == was.history.size + 1
    and every i in 0..was.history.size { identical(now.history[i], was.history[i]) }
    and now.history.last() is some(event)
    and event.stamp == stamp
    and guarantees.has_approved_limits(was, now)
}

// ## Claims

pub fn Unit.hand_to(edit self, model: Model, worker: Str, role: Role, term: Int) {
  claim succeeds
    == ((old @holder is none or old @holder == worker)
      and routing.allows_claim(model, old @limits, old @history, role))
  claim if succeeds { @holder == worker and @holder_term == term }

  if @holder is some(holder) and holder != worker {
    fail error.conflict("someone else has claimed this unit", code: "claimed")
  }

  stage = @stage(model)
  is_taken_back = role == :repairer and @is_before_retest(model, stage)
  if stage.bench != role and not is_taken_back { fail wrong_stage(stage) }
  @holder = worker
  @holder_term = term
}

// One repair can send a unit to the testers before the next has been entered, so a repairer may
// take it back until its symptoms have been retested.
fn Unit.is_before_retest(self, model: Model, stage: Stage) -> Bool {
  claim result
    == (stage == :needs_tests
      and any fault: Fault { guarantees.is_outstanding(model, @history, fault) })

  stage == :needs_tests and test_status.outstanding_faults(model, @history).first() is not none
}

pub fn Unit.release(edit self) { @holder = none }

// ## Work at a bench

// A pass counts only for a test that's due. A symptom is accepted for any test, so that a unit
// which is seen to misbehave doesn't ship on an earlier pass. Only due tests are charged for.
pub fn Unit.record_results(edit self, model: Model, take results: Results, take stamp: Stamp) {
  claim succeeds
    == (old @holder == stamp.by
      and routing.allows_results(model, old @limits, old @history, results))
  claim if succeeds { adds_one_event(old self, self, stamp) }
  claim if succeeds {
    @history.last() is some(event)
      and event.action is :tested(recorded)
      and identical(recorded, results)
      and guarantees.is_charged_right(model, old @history, event)
  }

  claim if succeeds {
    guarantees.judges_right(model, old @history, results, @history)
  }

  @check_holder(stamp.by)
  stage = @stage(model)
  if stage.bench != :tester { fail wrong_stage(stage) }
  if results.passed.is_empty() and results.faults.is_empty() {
    fail error.bad_request("name a test that passed, or a symptom", code: "no_results")
  }

  due = @due_tests(model)
  if not results.passed.all(test => due.has(test)) {
    fail error.conflict("one of those tests has already passed", code: "not_due")
  }

  cost = model.cost_of_tests(due.filter(test => results.covers(test)))
  proof charges_due_tests(model, self, results)
  prove cost <= due.sum(test => model.price_of(test))
  prove @spent() + due.sum(test => model.price_of(test)) <= @limits.budget
  overturned = test_status.overturned_by(results, model, @history)
  spec earlier = @history
  @history.push(Event { action: :tested(results), cost, overturned, stamp })
  proof overturning_judges_right(model, earlier, old results, @history)
  prove adds_one_event(old self, self, old stamp)
  @release_if_done(model, :tester)
}

// The remedy has to be a suggested one, unless the repairer names the `symptom` that it's for.
pub fn Unit.repair(edit self, model: Model, remedy: Code, symptom: Code?, take stamp: Stamp) {
  spec meant = guarantees.named_fault(model, symptom)
  claim succeeds
    == (old @holder == stamp.by and match symptom {
      none => routing.allows_repair(model, old @limits, old @history, remedy)
      some(_) => meant is some(fault)
        and routing.allows_named_repair(model, old @limits, old @history, remedy, fault)
    })

  claim if fails { identical(self, old self) }
  claim if succeeds {
    adds_one_event(old self, self, stamp) and guarantees.keeps_history(old self, self)
  }

  // What's recorded is right, and so are the tests that are then due.
  claim if succeeds {
    @history.last() is some(event)
      and guarantees.is_charged_right(model, old @history, event)
      and event.action is :repaired(done)
      and guarantees.is_right_repair(model, old @history, remedy, meant, done)
      and guarantees.makes_due(model, old @history, done, @history)
  }

  // The unit owes the test of a symptom that's named, whatever the catalog says of the remedy.
  claim if succeeds and symptom is some(code) {
    model.symptoms.get(code) is some(shown)
      and @history.last()?.action is some(:repaired(done))
      and done.faults.has(Fault { test: shown.test, symptom: code })
      and guarantees.is_due(model, @history, shown.test)
  }

  // No repair shuts out the next, or leaves a unit unable to pay for the tests that it then owes.
  claim if succeeds {
    routing.allows_next_repair(model, @limits, old @history, @history)
  }

  claim if succeeds { routing.spare_money(model, @limits, @history) >= 0 }

  // Each refusal has its step here, in the order that NOTES.md gives.
  @check_holder(stamp.by)
  stage = @stage(model)
  is_second_repair = symptom is not none and @is_before_retest(model, stage)
  if stage != :needs_repair and not is_second_repair { fail wrong_stage(stage) }

  known = model.remedies.get(remedy) else fail catalog.unknown_remedy("remedy")
  named = symptom.map(given => @outstanding_fault(model, given))
  failures = verdicts.failed_remedies(@history)
  @check_worth_trying(model, remedy, known, named, failures)

  repair = repairs.plan(model, @history, remedy, known, named, failures)
  if @repair_count() >= @limits.max_repairs {
    fail error.conflict("that's over the unit's repair limit", code: "needs_approval")
  }

  due = @due_tests_after(model, repair)
  proof prices_repair(model, @limits, @history, known, meant, repair)
  if @spent() + known.cost + model.cost_of_tests(due) > @limits.budget {
    fail error.conflict("with its tests, that's over the unit's budget", code: "needs_approval")
  }

  spec earlier = @history
  spec recorded = repair
  @history.push(Event { action: :repaired(repair), cost: known.cost, stamp })
  proof owes_tests_after_repair(model, earlier, @history, recorded)
  proof keeps_symptom_outstanding(model, @limits, earlier, @history, recorded.faults[0])
  @release_if_done(model, :repairer)
}

// Refuses a remedy that there's no reason to try on the `named` fault, or else on any listed one.
fn Unit.check_worth_trying(
  self,
  model: Model,
  code: Code,
  remedy: Remedy,
  named: Fault?,
  failures: Failures,
) {
  proved require model.remedies.get(code) == remedy and failures.are_those_of(@history)
  claim succeeds == match named {
    none => any fault: Fault { guarantees.may_cure(model, @history, code, fault) }
    some(fault) => not remedy.is_retired
      and not guarantees.has_failed_on(@history, code, fault.symptom)
      and not guarantees.is_pending_on(@history, code, fault)
  }

  match named {
    none => {
      listed = test_status.listed_faults(model, @history)
      if remedy.is_retired or repairs.treatable(listed, code, remedy, named, failures).is_empty() {
        fail not_suggested(
          "that remedy is retired, treats none of this unit's symptoms, or has already failed on them"
        )
      }
    }
    some(fault) => {
      if remedy.is_retired or failures.has_failed_on(code, fault.symptom) {
        fail not_suggested("that remedy is retired, or has already failed on that symptom")
      }

      if repairs.is_pending(@history, code, fault) {
        fail not_suggested("that remedy has already been recorded for that symptom")
      }
    }
  }
}

// The code `not_listed` is about outstanding symptoms, and not just the listed faults.
fn Unit.outstanding_fault(self, model: Model, symptom: Code) -> Fault {
  known = model.symptoms.get(symptom) else fail catalog.unknown_symptom("symptom")
  fault = Fault { test: known.test, symptom }
  if not test_status.outstanding_faults(model, @history).has(fault) {
    fail error.conflict("that symptom isn't outstanding on this unit", code: "not_listed")
  }

  fault
}

fn not_suggested(why: error.Sentence) -> error.Error { error.conflict(why, code: "not_suggested") }

fn Unit.due_tests_after(self, model: Model, repair: Repair) -> List<Code> {
  claim result == due_after_repair(model, @history, repair)

  due = @due_tests(model)
  model.tests.keys()
    .filter(test => model.requires(test) and (due.has(test) or repair.invalidated.has(test)))
}

pub fn Unit.ship(edit self, model: Model, take stamp: Stamp) {
  claim if succeeds { guarantees.is_fully_tested(model, @history) }
  claim succeeds
    == (old @holder == stamp.by
      and routing.stage(model, old @limits, old @history) == :ready_to_ship)
  claim if succeeds {
    adds_one_event(old self, self, stamp) and @history.last()?.action is some(:shipped)
  }

  @check_holder(stamp.by)
  stage = @stage(model)
  if stage != :ready_to_ship { fail wrong_stage(stage) }
  @release()
  @history.push(Event { action: :shipped, stamp })
}

// Hands the unit to the engineers, as for a remedy that's over its budget, or a symptom that the
// catalog lacks.
pub fn Unit.refer(edit self, take stamp: Stamp) {
  claim succeeds == (old @holder == stamp.by)
  claim if succeeds {
    adds_one_event(old self, self, stamp) and @history.last()?.action is some(:referred)
  }

  @check_holder(stamp.by)
  @release()
  @history.push(Event { action: :referred, stamp })
}

// Callers check the stage too, since an edit of the catalog can change it for a unit on a bench.
fn Unit.check_holder(self, worker: Str) {
  if @holder != worker {
    fail error.conflict("claim the unit first", code: "not_claimed")
  }
}

// Work ends the claim, unless the unit is still waiting for that bench.
fn Unit.release_if_done(edit self, model: Model, role: Role) {
  claim @holder is none or @holder == old @holder

  if @stage(model).bench != role { @release() }
}

// ## An engineer's decisions

pub fn Unit.approve(edit self, limits: Limits, answers_referral: Bool, take stamp: Stamp) {
  claim succeeds
    == (guarantees.is_in_rework(old @history)
      and (not answers_referral or guarantees.awaits_answer(old @history))
      and (old @history).sum(event => event.cost) <= limits.budget
      and (old @history).count(event => event.action is :repaired(_)) <= limits.max_repairs)
  claim if succeeds {
    adds_one_event(old self, self, stamp)
      and @limits == limits
      and @history.last()?.action is some(:approved(approval))
      and approval.answers_referral == answers_referral
  }

  // A referral ends when an engineer answers it, and not when they only change the limits.
  claim if succeeds {
    guarantees.awaits_answer(@history)
      == (guarantees.awaits_answer(old @history) and not answers_referral)
  }

  claim if fails { identical(self, old self) }

  @check_in_rework()
  if answers_referral and not @is_referred() {
    fail error.conflict("the unit has no referral to answer", code: "not_referred")
  }

  if limits.budget < @spent() or limits.max_repairs < @repair_count() {
    fail error.conflict("the unit has already had more than that", code: "already_used")
  }

  @limits = limits
  approval = Approval { budget: limits.budget, max_repairs: limits.max_repairs, answers_referral }
  @history.push(Event { action: :approved(approval), stamp })
}

// The service only refers a unit for scrapping. An engineer decides, and may scrap any other too.
pub fn Unit.scrap(edit self, take stamp: Stamp) {
  claim succeeds == guarantees.is_in_rework(old @history)
  claim if succeeds {
    adds_one_event(old self, self, stamp) and @history.last()?.action is some(:scrapped)
  }

  @check_in_rework()
  @release()
  @history.push(Event { action: :scrapped, stamp })
}

// Takes back the latest results or repair that still stands. Since no work that stands came after
// it, nothing else in the history was decided by it.
pub fn Unit.withdraw(edit self, entry: Int, take stamp: Stamp) {
  claim succeeds == routing.allows_withdrawal(old @history, entry)
  claim if succeeds {
    guarantees.keeps_history(old self, self)
      and @history.size == (old @history).size + 1
      and @history.last() is some(event)
      and event.action is :withdrawn(withdrawal)
      and withdrawal.entry == entry
      and event.cost == -(old @history)[entry - 1].cost
      and event.stamp == stamp
      and @holder is none
  }

  claim if succeeds { guarantees.undoes_entry(old @history, entry, @history) }
  claim if succeeds {
    guarantees.awaits_answer(@history) == guarantees.awaits_answer(old @history)
  }

  claim if fails { identical(self, old self) }

  @check_in_rework()
  at = @history.find_last_where(event => event.is_standing_work()) else panic("its arrival stands")
  if entry != at + 1 {
    fail error.conflict("only entry {at + 1} can be withdrawn", code: "not_latest")
  }

  @release()
  cost = -@history[at].cost
  spec earlier = @history
  @history[at] = @history[at].struck_out()
  @history.push(Event { action: :withdrawn(Withdrawal { entry }), cost, stamp })
  proof only_work_counts(earlier[..at], @history)
}

fn Unit.check_in_rework(self) {
  if not @is_in_rework() {
    fail error.conflict("the unit has left rework", code: "wrong_stage")
  }
}

fn wrong_stage(stage: Stage) -> error.Error {
  error.conflict("that can't be done at the stage {stage}", code: "wrong_stage")
}
