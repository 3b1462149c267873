// The rules in NOTES.md, stated as plainly as they can be. The store checks every change against
// them, and the claims refer to them. They deliberately read only stored fields, and call none of
// the code that they judge, so that one slip can't change both.
import ./catalog { Code, Model, Remedy, Yuan }
import ./history { Event, Fault, Repair, Results }
import ./state { Models, People, Person }
import ./unit { Role, Unit }

fn passes(event: Event, test: Str) -> Bool {
  event.action is :tested(results) and results.passed.has(test)
}

fn casts_doubt_on(model: Model, event: Event, test: Str) -> Bool {
  match event.action {
    :tested(results) => results.faults.any(fault => fault.test == test)
    :repaired(repair) => repair.invalidated.has(test)
      or (model.remedies.get(repair.remedy) is some(remedy) and remedy.invalidates.has(test))
    :referred | :approved(_) | :shipped | :scrapped => false
    :withdrawn(_) | :struck_results(_) | :struck_repair(_) => false
  }
}

// The test has passed, and nothing from then on casts doubt on that.
pub fn has_good_pass(model: Model, events: [Event], test: Str) -> Bool {
  any i in 0..events.size {
    passes(events[i], test)
      and every j in i..events.size { not casts_doubt_on(model, events[j], test) }
  }
}

pub fn is_fully_tested(model: Model, events: [Event]) -> Bool {
  every code, test in model.tests { test.is_retired or has_good_pass(model, events, code) }
}

// A unit doesn't ship until each test that a repair invalidated has passed since, or been retired,
// whatever has become of the catalog.
pub proof fn repair_is_retested(model: Model, events: [Event], repaired_at: Int, test: Code) {
  require 0 <= repaired_at < events.size
  require events[repaired_at].action is :repaired(repair) and repair.invalidated.has(test)
  claim if is_fully_tested(model, events) and is_required(model, test) {
    any i in repaired_at + 1..events.size { passes(events[i], test) }
  }
}

pub spec fn is_closed(events: [Event]) -> Bool {
  events.last()?.action is some(:shipped | :scrapped)
}

// No results or repair stands, not even the results that the unit was received with.
pub fn is_withdrawn(events: [Event]) -> Bool {
  events.all(event => event.action is not (:tested(_) | :repaired(_)))
}

pub spec fn is_in_rework(events: [Event]) -> Bool {
  not is_closed(events) and not is_withdrawn(events)
}

// The event at this position is a referral, and no approval has answered it.
pub spec fn is_unanswered(events: [Event], at: Int) -> Bool {
  events.get(at)?.action is some(:referred) and every j in at + 1..events.size {
    if events.get(j)?.action is some(:approved(approval)) { approval.answers_referral == false }
  }
}

pub spec fn awaits_answer(events: [Event]) -> Bool {
  any i in 0..events.size { is_unanswered(events, i) }
}

pub fn has_shipped(stored: Unit?) -> Bool {
  stored is some(unit) and unit.history.last()?.action is some(:shipped)
}

// Between these two positions the test was run, and after that there was another repair.
pub spec fn is_repaired_after_run(events: [Event], from: Int, to: Int, test: Str) -> Bool {
  any k in from..to {
    events.get(k)?.action is some(:repaired(_)) and is_run(events, from, k, test)
  }
}

pub spec fn is_run(events: [Event], from: Int, to: Int, test: Str) -> Bool {
  any k in from..to {
    events.get(k)?.action is some(:tested(results))
      and (results.passed.has(test) or results.faults.any(fault => fault.test == test))
  }
}

pub spec fn is_run_twice(events: [Event], from: Int, to: Int, test: Str) -> Bool {
  any k in from..to {
    is_run(events, from, k, test) and is_run(events, k, k + 1, test)
  }
}

pub spec fn was_seen_at_last_run(events: [Event], fault: Fault) -> Bool {
  any i in 0..events.size {
    events[i].action is :tested(results)
      and results.faults.has(fault)
      and not is_run(events, i + 1, events.size, fault.test)
  }
}

// From this position on, there was a repair that affects the test.
pub spec fn is_disturbed(model: Model, events: [Event], from: Int, test: Str) -> Bool {
  any k in from..events.size {
    events.get(k) is some(event)
      and event.action is :repaired(_)
      and casts_doubt_on(model, event, test)
  }
}

// The test showed a symptom at its last run, and no repair has affected it since.
pub spec fn counts_as_failed(model: Model, events: [Event], test: Str) -> Bool {
  any i in 0..events.size {
    events[i].action is :tested(results)
      and results.faults.any(fault => fault.test == test)
      and not is_run(events, i + 1, events.size, test)
      and not is_disturbed(model, events, i + 1, test)
  }
}

// The test has never been run, or a repair has affected it since each time that it was.
pub spec fn needs_run(model: Model, events: [Event], test: Str) -> Bool {
  every i in 0..events.size {
    if is_run(events, i, i + 1, test) { is_disturbed(model, events, i + 1, test) }
  }
}

pub spec fn is_required(model: Model, test: Str) -> Bool {
  model.tests.get(test) is some(known) and not known.is_retired
}

pub spec fn is_due(model: Model, events: [Event], test: Str) -> Bool {
  is_required(model, test) and needs_run(model, events, test)
}

pub spec fn is_outstanding(model: Model, events: [Event], fault: Fault) -> Bool {
  is_required(model, fault.test) and was_seen_at_last_run(events, fault)
}

// The listed faults are those that a unit shows, and that remedies are suggested for.
pub spec fn is_listed(model: Model, events: [Event], fault: Fault) -> Bool {
  is_outstanding(model, events, fault) and counts_as_failed(model, events, fault.test)
}

// The symptom was seen after this repair, and no later repair can be blamed for bringing it back.
// Either none followed the test's next run, or that was a pass which the symptom overturned.
pub spec fn outlasts_repair(events: [Event], repaired_at: Int, fault: Fault) -> Bool {
  any j in repaired_at + 1..events.size {
    events.get(j) is some(event)
      and event.action is :tested(results)
      and results.faults.has(fault)
      and (not is_repaired_after_run(events, repaired_at + 1, j, fault.test)
        or (event.overturned.has(fault.test)
          and not is_run_twice(events, repaired_at + 1, j, fault.test)))
  }
}

pub spec fn has_failed_on(events: [Event], remedy: Str, symptom: Str) -> Bool {
  any i in 0..events.size {
    events[i].action is :repaired(repair)
      and repair.remedy == remedy
      and any fault in repair.faults {
        fault.symptom == symptom and outlasts_repair(events, i, fault)
      }
  }
}

// The remedy has been used on this symptom, whose test hasn't been run since.
pub spec fn is_pending_on(events: [Event], remedy: Str, fault: Fault) -> Bool {
  any i in 0..events.size {
    events[i].action is :repaired(repair)
      and repair.remedy == remedy
      and repair.faults.has(fault)
      and not is_run(events, i + 1, events.size, fault.test)
  }
}

// A remedy has failed for good if its symptom shows at the next run of the test, whatever other
// repairs came between, and whatever follows.
pub proof fn fails_at_next_run(events: [Event], repaired_at: Int, run_at: Int, fault: Fault) {
  require 0 <= repaired_at < run_at < events.size
  require not is_run(events, repaired_at + 1, run_at, fault.test)
  require events[run_at].action is :tested(results) and results.faults.has(fault)
  claim if events[repaired_at].action is :repaired(repair) and repair.faults.has(fault) {
    has_failed_on(events, repair.remedy, fault.symptom)
  }
}

// Nothing that's recorded later excuses a remedy that has failed, unless it withdraws an entry.
pub proof fn failure_is_final(earlier: [Event], later: [Event], remedy: Str, symptom: Str) {
  require earlier.size <= later.size
  require every i in 0..earlier.size { identical(later[i], earlier[i]) }
  claim if has_failed_on(earlier, remedy, symptom) { has_failed_on(later, remedy, symptom) }
}

// The test passed at its first run after this repair, and that's the pass that still counts.
pub spec fn first_pass_counts(model: Model, events: [Event], repaired_at: Int, test: Str) -> Bool {
  any k in 0..events.size {
    repaired_at < k
      and passes(events[k], test)
      and not casts_doubt_on(model, events[k], test)
      and not is_run(events, repaired_at + 1, k, test)
      and not is_run(events, k + 1, events.size, test)
      and not is_disturbed(model, events, k + 1, test)
  }
}

// What recording these results does to the verdict on each earlier repair. A symptom counts against
// it while the pass that cleared the symptom still counts, by the catalog of the day, or if there
// has been no other repair to blame. Every other verdict stays as it was.
pub spec fn judges_right(model: Model, earlier: [Event], results: Results, later: [Event]) -> Bool {
  opaque

  every i in 0..earlier.size {
    every fault: Fault {
      outlasts_repair(later, i, fault)
        == (outlasts_repair(earlier, i, fault)
          or (results.faults.has(fault)
            and (first_pass_counts(model, earlier, i, fault.test)
              or not is_repaired_after_run(earlier, i + 1, earlier.size, fault.test))))
    }
  }
}

// Once an entry is withdrawn, the unit's tests, symptoms and failed remedies are what they were
// just before it was made, under any catalog.
pub spec fn undoes_entry(earlier: [Event], entry: Int, later: [Event]) -> Bool {
  1 <= entry <= earlier.size and has_same_findings(earlier[..entry - 1], later)
}

pub spec fn has_same_findings(before: [Event], later: [Event]) -> Bool {
  opaque

  every model: Model, test: Text {
    has_good_pass(model, later, test) == has_good_pass(model, before, test)
      and needs_run(model, later, test) == needs_run(model, before, test)
      and counts_as_failed(model, later, test) == counts_as_failed(model, before, test)
  }
    and every fault: Fault {
      was_seen_at_last_run(later, fault) == was_seen_at_last_run(before, fault)
    }
    and every remedy: Text, symptom: Text {
      has_failed_on(later, remedy, symptom) == has_failed_on(before, remedy, symptom)
    }
}

// The fault that a repairer means by naming this symptom, if they name one that the model has.
pub spec fn named_fault(model: Model, named: Code?) -> Fault? {
  symptom = try named
  Fault { test: try model.symptoms.get(symptom)?.test, symptom }
}

// A repair with this remedy, done after these events, is a use of it on this symptom.
pub spec fn is_use(
  model: Model,
  events: [Event],
  code: Str,
  remedy: Remedy,
  named: Fault?,
  fault: Fault,
) -> Bool {
  is_outstanding(model, events, fault)
    and (named == fault or remedy.treats.has(fault.symptom))
    and not has_failed_on(events, code, fault.symptom)
}

// A repair answers for exactly the symptoms that it could have cleared, of which there's at least
// one, and invalidates just the tests that it disturbs.
pub spec fn is_right_repair(
  model: Model,
  earlier: [Event],
  code: Str,
  named: Fault?,
  done: Repair,
) -> Bool {
  done.remedy == code
    and not done.faults.is_empty()
    and invalidates_right(model, done)
    and model.remedies.get(code) is some(remedy)
    and every fault: Fault {
      done.faults.has(fault) == is_use(model, earlier, code, remedy, named, fault)
    }
}

// The tests that the repair invalidates become due, and every other is spared.
pub spec fn makes_due(model: Model, earlier: [Event], done: Repair, later: [Event]) -> Bool {
  every test: Code {
    needs_run(model, later, test) == (done.invalidated.has(test) or needs_run(model, earlier, test))
  }
}

// The remedy is worth trying on this fault.
pub spec fn may_cure(model: Model, events: [Event], code: Str, fault: Fault) -> Bool {
  model.remedies.get(code) is some(remedy)
    and not remedy.is_retired
    and remedy.treats.has(fault.symptom)
    and is_listed(model, events, fault)
    and not has_failed_on(events, code, fault.symptom)
}

pub spec fn may_cure_test(model: Model, events: [Event], code: Str, test: Str) -> Bool {
  any fault: Fault { fault.test == test and may_cure(model, events, code, fault) }
}

// The tests that the remedy would add to those that are due.
pub spec fn retests(model: Model, events: [Event], code: Str) -> [Code] {
  opaque

  remedy = model.remedies.get(code) else return []
  model.tests.keys()
    .filter(test => is_required(model, test) and not needs_run(model, events, test))
    .filter(test => remedy.invalidates.has(test) or may_cure_test(model, events, code, test))
}

pub spec fn cost_with_retests(model: Model, events: [Event], code: Str) -> Yuan {
  (model.remedies.get(code)?.cost else 0)
    + retests(model, events, code).sum(test => model.price_of(test))
}

// Each test that was run is charged for, unless it still had a good pass.
pub fn price_of_run(model: Model, earlier: [Event], results: Results) -> Yuan {
  model.tests.keys().sum(code => {
    was_run = results.passed.has(code) or results.faults.any(fault => fault.test == code)
    test = model.tests.get(code) else return 0
    if was_run and not test.is_retired and not has_good_pass(model, earlier, code) {
      test.cost
    } else {
      0
    }
  })
}

// An event that follows the `earlier` ones costs what the catalog says. A withdrawal refunds what
// was paid, and the results that a unit is received again with are free.
pub fn is_charged_right(model: Model, earlier: [Event], event: Event) -> Bool {
  match event.action {
    :tested(results) => event.cost
      == if is_withdrawn(earlier) { 0 } else { price_of_run(model, earlier, results) }
    :repaired(repair) =>
      model.remedies.get(repair.remedy) is some(remedy) and event.cost == remedy.cost
    :referred | :approved(_) | :shipped | :scrapped => event.cost == 0
    :withdrawn(withdrawal) => withdrawal.entry >= 1
      and earlier.get(withdrawal.entry - 1) is some(entry)
      and event.cost == -entry.cost
    :struck_results(_) | :struck_repair(_) => false
  }
}

// A repair invalidates the tests that the catalog lists for it, those of its own symptoms, and no
// others.
pub fn invalidates_right(model: Model, repair: Repair) -> Bool {
  model.remedies.get(repair.remedy) is some(remedy)
    and remedy.invalidates.all(test => repair.invalidated.has(test))
    and repair.faults.all(fault => repair.invalidated.has(fault.test))
    and repair.invalidated.all(test => {
      remedy.invalidates.has(test) or repair.faults.any(fault => fault.test == test)
    })
}

// Units' histories refer to the catalog, and past repairs were judged by each symptom's test.
pub fn keeps_catalog(was: Frozen<Model>?, now: Frozen<Model>?) -> Bool {
  old_model = was else return true
  new_model = now else return false
  every code, _ in old_model.tests { new_model.tests.has(code) }
    and every code, _ in old_model.remedies { new_model.remedies.has(code) }
    and every code, symptom in old_model.symptoms {
      new_model.symptoms.get(code)?.test == symptom.test
    }
}

// Nobody is removed, and no term comes back, so a claim that has lapsed stays lapsed.
pub fn keeps_terms(was: Person?, now: Person?) -> Bool {
  old_person = was else return true
  new_person = now else return false
  if new_person.role == old_person.role { return new_person.term == old_person.term }
  new_person.term > old_person.term
}

// A claim counts only during the term in which it was made.
pub fn holder(people: People, stored: Unit?) -> Text? {
  unit = try stored
  id = try unit.holder
  if people.get(id)?.term == unit.holder_term { id } else { none }
}

// `now` is the results or the repair `was`, marked as withdrawn and otherwise the same.
pub fn is_struck_out(was: Event, now: Event) -> Bool {
  has_same_work = match was.action {
    :tested(results) => now.action is :struck_results(kept) and kept == results
    :repaired(repair) => now.action is :struck_repair(kept) and kept == repair
    else => false
  }

  has_same_work
    and now.cost == was.cost
    and now.overturned == was.overturned
    and now.stamp == was.stamp
}

// The change receives a unit whose arrival had been withdrawn.
pub fn arrives_again(was: Unit, now: Unit) -> Bool {
  is_withdrawn(was.history) and now.history.get(was.history.size)?.action is some(:tested(_))
}

// Here and below, `was` and `now` are one unit before and after a change, or none if it isn't
// there.
pub fn keeps_history(was: Unit?, now: Unit?) -> Bool {
  old_unit = was else return true
  new_unit = now else return false
  if old_unit.history.last()?.action is some(:shipped | :scrapped) { return new_unit == old_unit }
  added = new_unit.history.get(old_unit.history.size)?.action
  (new_unit.model == old_unit.model or arrives_again(old_unit, new_unit))
    and old_unit.history.size <= new_unit.history.size <= old_unit.history.size + 1
    and every i in 0..old_unit.history.size {
      if added is some(:withdrawn(withdrawal)) and withdrawal.entry == i + 1 {
        is_struck_out(old_unit.history[i], new_unit.history[i])
      } else {
        new_unit.history[i] == old_unit.history[i]
      }
    }
}

// People claim only for themselves, and only what's free. An engineer may end anyone's claim.
pub fn respects_claim(people: People, was: Unit?, now: Unit?, user_id: Str, role: Role?) -> Bool {
  // No claim is saved for a term that has ended, or is still to come.
  if now?.holder != holder(people, now) { return false }

  match (holder(people, was), now?.holder) {
    (none, none) => true
    (none, some(taker)) => taker == user_id
    (some(held_by), none) => held_by == user_id or role == :engineer
    (some(held_by), some(taker)) => held_by == taker
  }
}

// If the change added an event, it's in the user's name, and it was theirs to add.
pub fn is_authorized(people: People, was: Unit?, now: Unit?, user_id: Str, role: Role?) -> Bool {
  new_unit = now else return true
  event = new_unit.history.last() else return false
  old_unit = was else return role == :tester and event.stamp.by == user_id
  if new_unit.history.size == old_unit.history.size { return true }
  if arrives_again(old_unit, new_unit) { return role == :tester and event.stamp.by == user_id }
  is_holder = holder(people, was) == user_id
  event.stamp.by == user_id and match event.action {
    :tested(_) | :shipped => role == :tester and is_holder
    :repaired(_) => role == :repairer and is_holder
    :referred => is_holder
    :approved(_) | :scrapped | :withdrawn(_) => role == :engineer
    :struck_results(_) | :struck_repair(_) => false
  }
}

pub fn ships_tested(models: Models, was: Unit?, now: Unit?) -> Bool {
  if not has_shipped(now) or has_shipped(was) { return true }
  now is some(unit)
    and models.get(unit.model) is some(model)
    and is_fully_tested(model, unit.history)
}

// If the change added a repair, that invalidates the right tests.
pub fn repeats_tests(models: Models, was: Unit?, now: Unit?) -> Bool {
  (some(old_unit), some(new_unit)) = (was, now) else return true
  some(:repaired(repair)) = new_unit.history.get(old_unit.history.size)?.action else return true
  models.get(new_unit.model) is some(model) and invalidates_right(model, repair)
}

// If the change added an event, that's charged right.
pub fn is_priced(models: Models, was: Unit?, now: Unit?) -> Bool {
  new_unit = now else return true
  old_unit = was else return is_fresh(new_unit)
  event = new_unit.history.get(old_unit.history.size) else return true
  models.get(new_unit.model) is some(model) and is_charged_right(model, old_unit.history, event)
}

// Only an engineer can add an approval, by `is_authorized`.
pub fn keeps_limits(models: Models, was: Unit?, now: Unit?) -> Bool {
  new_unit = now else return true
  if was is some(old_unit) and not arrives_again(old_unit, new_unit) {
    return has_approved_limits(old_unit, new_unit)
  }

  models.get(new_unit.model) is some(model) and has_usual_limits(model, new_unit)
}

// A unit arrives with the limits that an engineer gave its model.
pub fn has_usual_limits(model: Model, unit: Unit) -> Bool {
  unit.limits.budget == model.settings.budget
    and unit.limits.max_repairs == model.settings.max_repairs
}

// A unit's limits change only by an approval in its history, and to what that says.
pub fn has_approved_limits(was: Unit, now: Unit) -> Bool {
  added = now.history.get(was.history.size)?.action
  some(:approved(approval)) = added else return now.limits == was.limits
  now.limits.budget == approval.budget and now.limits.max_repairs == approval.max_repairs
}

// A referred unit is never claimed, worked on or shipped until an engineer has expressly answered.
pub spec fn respects_referral(was: Unit, now: Unit) -> Bool {
  is_waiting = awaits_answer(was.history)
  if is_waiting and now.holder is not none and now.holder != was.holder { return false }

  match now.history.get(was.history.size)?.action {
    some(:tested(_) | :repaired(_) | :shipped) => not is_waiting or arrives_again(was, now)
    some(:referred) => now.holder is none
    some(:approved(approval)) => approval.answers_referral is not none
    some(:scrapped | :withdrawn(_) | :struck_results(_) | :struck_repair(_)) | none => true
  }
}

// Nothing but an express answer ends a referral.
pub spec fn keeps_referral(was: Unit, now: Unit) -> Bool {
  is_answered = now.history.get(was.history.size)?.action is some(:approved(approval))
    and approval.answers_referral == true
  if awaits_answer(was.history) and not is_answered { awaits_answer(now.history) }
}

// If the change added results, they give each earlier repair the right verdict.
pub spec fn gives_right_verdicts(stored: Frozen<Model>?, was: Unit, now: Unit) -> Bool {
  some(:tested(results)) = now.history.get(was.history.size)?.action else return true
  stored is some(model) and judges_right(model, was.history, results, now.history)
}

// If the change added a repair, it's recorded against no symptom that its remedy has failed on,
// named or not.
pub spec fn respects_failures(was: Unit, now: Unit) -> Bool {
  some(:repaired(repair)) = now.history.get(was.history.size)?.action else return true
  every fault in repair.faults { not has_failed_on(was.history, repair.remedy, fault.symptom) }
}

// If the change withdrew an entry, the unit is as if that had never been made.
pub spec fn withdraws_fully(was: Unit, now: Unit) -> Bool {
  some(:withdrawn(withdrawal)) = now.history.get(was.history.size)?.action else return true
  undoes_entry(was.history, withdrawal.entry, now.history)
}

// A new unit has had only its final test, which is free, and nobody has claimed it.
pub fn is_fresh(unit: Unit) -> Bool {
  unit.holder is none
    and unit.history.size == 1
    and unit.history[0].action is :tested(_)
    and unit.history[0].cost == 0
}
