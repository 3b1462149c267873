// Where README.md says that a unit goes next, and what work it may then have. Like
// guarantees.stet, this is only for claims, and calls none of the code that it judges.
import ./catalog { Code, Model, Yuan }
import ./guarantees
import ./history { Event, Fault, Limits, Repair, Results }
import ./state { People }
import ./unit { Role, Stage, Unit }

// A required test counts as failed.
pub spec fn is_failing(model: Model, events: [Event]) -> Bool {
  any code, test in model.tests {
    not test.is_retired and guarantees.counts_as_failed(model, events, code)
  }
}

// What's left of the budget, once the tests that are due have been paid for.
pub spec fn spare_money(model: Model, limits: Limits, events: [Event]) -> Yuan {
  due = model.tests.keys().filter(test => guarantees.is_due(model, events, test))
  limits.budget - events.sum(event => event.cost) - due.sum(test => model.price_of(test))
}

pub spec fn is_affordable(model: Model, limits: Limits, events: [Event], code: Str) -> Bool {
  guarantees.cost_with_retests(model, events, code) <= spare_money(model, limits, events)
}

// A repair for this named fault fits the budget, with all the tests that would then be due.
pub spec fn is_affordable_for(
  model: Model,
  limits: Limits,
  events: [Event],
  code: Str,
  named: Fault,
) -> Bool {
  opaque

  remedy = model.remedies.get(code) else return false
  due = model.tests.keys().filter(test => {
    guarantees.is_required(model, test)
      and (guarantees.needs_run(model, events, test)
        or remedy.invalidates.has(test)
        or any fault: Fault {
          fault.test == test and guarantees.is_use(model, events, code, remedy, named, fault)
        })
  })

  events.sum(event => event.cost) + remedy.cost + due.sum(test => model.price_of(test))
    <= limits.budget
}

pub spec fn has_remedy(model: Model, events: [Event], fault: Fault) -> Bool {
  any code, _ in model.remedies { guarantees.may_cure(model, events, code, fault) }
}

pub spec fn has_affordable_remedy(
  model: Model,
  limits: Limits,
  events: [Event],
  fault: Fault,
) -> Bool {
  any code, _ in model.remedies {
    guarantees.may_cure(model, events, code, fault) and is_affordable(model, limits, events, code)
  }
}

pub spec fn each_fault_has_remedy(model: Model, events: [Event]) -> Bool {
  every fault: Fault {
    if guarantees.is_listed(model, events, fault) { has_remedy(model, events, fault) }
  }
}

pub spec fn each_fault_has_affordable_remedy(
  model: Model,
  limits: Limits,
  events: [Event],
) -> Bool {
  every fault: Fault {
    if guarantees.is_listed(model, events, fault) {
      has_affordable_remedy(model, limits, events, fault)
    }
  }
}

pub spec fn stage_when_failing(model: Model, limits: Limits, events: [Event]) -> Stage {
  opaque

  if not each_fault_has_remedy(model, events) { return :no_remedy_left }
  if events.count(event => event.action is :repaired(_)) >= limits.max_repairs {
    return :too_many_repairs
  }

  if each_fault_has_affordable_remedy(model, limits, events) { :needs_repair } else { :over_budget }
}

pub spec fn stage(model: Model, limits: Limits, events: [Event]) -> Stage {
  opaque

  latest = events.last()?.action
  if latest is some(:shipped) { return :shipped }
  if latest is some(:scrapped) { return :scrapped }
  if guarantees.is_withdrawn(events) { return :withdrawn }
  if guarantees.awaits_answer(events) { return :referred }
  if guarantees.is_fully_tested(model, events) { return :ready_to_ship }
  if is_failing(model, events) { return stage_when_failing(model, limits, events) }
  if spare_money(model, limits, events) >= 0 { :needs_tests } else { :over_budget }
}

// ## The work that a unit may have

pub spec fn allows_claim(model: Model, limits: Limits, events: [Event], role: Role) -> Bool {
  match role {
    :tester => stage(model, limits, events) is :needs_tests | :ready_to_ship
    :repairer => stage(model, limits, events) == :needs_repair
      or (stage(model, limits, events) == :needs_tests
        and any fault: Fault { guarantees.is_outstanding(model, events, fault) })
    :engineer => false
  }
}

pub spec fn allows_repair(model: Model, limits: Limits, events: [Event], code: Str) -> Bool {
  opaque

  stage(model, limits, events) == :needs_repair
    and is_affordable(model, limits, events, code)
    and any fault: Fault { guarantees.may_cure(model, events, code, fault) }
}

// For a symptom that the repairer names, the remedy needn't be one that the catalog gives, and the
// symptom may already have had another.
pub spec fn allows_named_repair(
  model: Model,
  limits: Limits,
  events: [Event],
  code: Str,
  named: Fault,
) -> Bool {
  opaque

  stage(model, limits, events) is :needs_repair | :needs_tests
    and guarantees.is_outstanding(model, events, named)
    and model.remedies.get(code)?.is_retired == false
    and not guarantees.has_failed_on(events, code, named.symptom)
    and not guarantees.is_pending_on(events, code, named)
    and events.count(event => event.action is :repaired(_)) < limits.max_repairs
    and is_affordable_for(model, limits, events, code, named)
}

// After a repair, each symptom can still be named, and a unit that goes on to the testers is one
// that a repairer may claim again.
pub spec fn allows_next_repair(
  model: Model,
  limits: Limits,
  earlier: [Event],
  later: [Event],
) -> Bool {
  every fault: Fault {
    guarantees.is_outstanding(model, later, fault)
      == guarantees.is_outstanding(model, earlier, fault)
  }
    and if allows_claim(model, limits, later, :tester) {
      allows_claim(model, limits, later, :repairer)
    }
}

pub spec fn allows_results(
  model: Model,
  limits: Limits,
  events: [Event],
  results: Results,
) -> Bool {
  opaque

  stage(model, limits, events) is :needs_tests | :ready_to_ship
    and (not results.passed.is_empty() or not results.faults.is_empty())
    and every test in results.passed { guarantees.is_due(model, events, test) }
}

// Only the latest results or repair that still stands can be withdrawn.
pub spec fn allows_withdrawal(events: [Event], entry: Int) -> Bool {
  not guarantees.is_closed(events)
    and 1 <= entry <= events.size
    and events[entry - 1].action is :tested(_) | :repaired(_)
    and every i in entry..events.size { events[i].action is not (:tested(_) | :repaired(_)) }
}

// A unit is claimed and worked on only as its stage allows. `role` is that of whoever changed it.
pub spec fn allows_change(
  people: People,
  stored: Frozen<Model>?,
  was: Unit,
  now: Unit,
  role: Role?,
) -> Bool {
  if guarantees.holder(people, was) is none and guarantees.holder(people, now) is not none {
    some(model) = stored else return false
    some(worker) = role else return false
    if not allows_claim(model, was.limits, was.history, worker) { return false }
  }

  match now.history.get(was.history.size)?.action {
    some(:tested(results)) => guarantees.is_withdrawn(was.history)
      or (stored is some(model) and allows_results(model, was.limits, was.history, results))
    some(:repaired(repair)) => stored is some(model)
      and (allows_repair(model, was.limits, was.history, repair.remedy)
        or any named in repair.faults {
          allows_named_repair(model, was.limits, was.history, repair.remedy, named)
        })
    some(:shipped) =>
      stored is some(model) and stage(model, was.limits, was.history) == :ready_to_ship
    some(:withdrawn(withdrawal)) =>
      allows_withdrawal(was.history, withdrawal.entry) and now.holder is none
    some(:struck_results(_) | :struck_repair(_)) => false
    some(:referred | :approved(_) | :scrapped) => not guarantees.is_withdrawn(was.history)
    none => true
  }
}

// If the change added a repair, the unit can still pay for the tests that are due.
pub spec fn leaves_money_for_tests(stored: Frozen<Model>?, was: Unit, now: Unit) -> Bool {
  some(:repaired(_)) = now.history.get(was.history.size)?.action else return true
  stored is some(model) and spare_money(model, now.limits, now.history) >= 0
}
