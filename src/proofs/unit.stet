part of unit

// At a tester's bench no test counts as failed, so the tests without a good pass are the due ones.
proof fn charges_due_tests(model: Model, unit: Unit, results: Results) {
  require unit.stage(model) is :needs_tests | :ready_to_ship
  claim guarantees.price_of_run(model, unit.history, results)
    == unit.due_tests(model).filter(test => results.covers(test)).sum(test => model.price_of(test))

  due = unit.due_tests(model)
  prove every test in model.tests.keys() {
    guarantees.is_due(model, unit.history, test)
      == (model.requires(test) and not guarantees.has_good_pass(model, unit.history, test))
  }

  prove due.filter(test => results.covers(test)).sum(test => model.price_of(test))
    == model.tests.keys().sum(test => {
      is_charged = guarantees.is_due(model, unit.history, test) and results.covers(test)
      if is_charged { model.price_of(test) } else { 0 }
    })
}

// The tests that are due once this repair has been done.
spec fn due_after_repair(model: Model, events: [Event], done: Repair) -> [Code] {
  model.tests.keys().filter(test => {
    guarantees.is_required(model, test)
      and (guarantees.needs_run(model, events, test) or done.invalidated.has(test))
  })
}

// The tests that are worked out for a repair before it's recorded are those that the rules count.
proof fn prices_repair(
  model: Model,
  limits: Limits,
  events: [Event],
  remedy: Remedy,
  named: Fault?,
  done: Repair,
) {
  require model.remedies.get(done.remedy) == remedy and not remedy.is_retired
  require every fault: Fault {
    done.faults.has(fault) == guarantees.is_use(model, events, done.remedy, remedy, named, fault)
  }

  require guarantees.invalidates_right(model, done)

  spec fits = events.sum(event => event.cost)
      + remedy.cost
      + due_after_repair(model, events, done).sum(test => model.price_of(test))
    <= limits.budget
  claim if named is none {
    routing.is_affordable(model, limits, events, done.remedy) == fits
  }

  claim if named is some(fault) {
    routing.is_affordable_for(model, limits, events, done.remedy, fault) == fits
  }

  if named is none { repair_costs_as_offered(model, limits, events, remedy, done) }
  if named is some(chosen) {
    prove every test in model.tests.keys() {
      done.invalidated.has(test)
        == (remedy.invalidates.has(test) or any fault: Fault {
          fault.test == test
            and guarantees.is_use(model, events, done.remedy, remedy, chosen, fault)
        })
    }

    prove routing.is_affordable_for(model, limits, events, done.remedy, chosen) == fits by {
      unfold routing.is_affordable_for(model, limits, events, done.remedy, chosen) 1
    }
  }
}

proof fn owes_tests_after_repair(model: Model, earlier: [Event], later: [Event], done: Repair) {
  require extends(earlier, later)
  require later[earlier.size].action is :repaired(recorded) and identical(recorded, done)
  require guarantees.invalidates_right(model, done)
  claim guarantees.makes_due(model, earlier, done, later)
  claim model.tests.keys().filter(test => guarantees.is_due(model, later, test))
    == due_after_repair(model, earlier, done)
}

// A repair runs no test, so its symptom is still outstanding, and keeps the unit from shipping.
proof fn keeps_symptom_outstanding(
  model: Model,
  limits: Limits,
  earlier: [Event],
  later: [Event],
  fault: Fault,
) {
  require extends(earlier, later) and later[earlier.size].action is :repaired(_)
  require guarantees.is_outstanding(model, earlier, fault)
  claim routing.allows_next_repair(model, limits, earlier, later)

  prove guarantees.is_outstanding(model, later, fault)
}

// A repair that names no symptom commits just what its suggestion said that it would cost.
proof fn repair_costs_as_offered(
  model: Model,
  limits: Limits,
  events: [Event],
  remedy: Remedy,
  done: Repair,
) {
  require model.remedies.get(done.remedy) == remedy and not remedy.is_retired
  require every fault: Fault {
    done.faults.has(fault)
      == guarantees.is_use(model, events, done.remedy, remedy, named: none, fault)
  }

  require guarantees.invalidates_right(model, done)
  claim routing.is_affordable(model, limits, events, done.remedy)
    == (events.sum(event => event.cost)
        + remedy.cost
        + due_after_repair(model, events, done).sum(test => model.price_of(test))
      <= limits.budget)

  prove every fault in done.faults {
    guarantees.needs_run(model, events, fault.test)
      or guarantees.may_cure(model, events, done.remedy, fault)
  }

  prove every test in model.tests.keys() {
    guarantees.needs_run(model, events, test)
      or done.invalidated.has(test)
        == (remedy.invalidates.has(test)
          or guarantees.may_cure_test(model, events, done.remedy, test))
  }

  prove guarantees.retests(model, events, done.remedy).sum(test => model.price_of(test))
      == model.tests.keys()
        .sum(
          test => if guarantees.is_required(model, test)
              and not guarantees.needs_run(model, events, test)
              and done.invalidated.has(test) {
            model.price_of(test)
          } else {
            0
          }
        ) by {
    unfold guarantees.retests(model, events, done.remedy) 1
  }

  prove due_after_repair(model, events, done).sum(test => model.price_of(test))
    == model.tests.keys()
        .filter(test => guarantees.is_due(model, events, test))
        .sum(test => model.price_of(test))
      + model.tests.keys().sum(test => {
        is_added = guarantees.is_required(model, test)
          and not guarantees.needs_run(model, events, test)
          and done.invalidated.has(test)
        if is_added { model.price_of(test) } else { 0 }
      })
}

// `later` is `earlier` with one more event.
spec fn extends(earlier: [Event], later: [Event]) -> Bool {
  later.size == earlier.size + 1 and every i in 0..earlier.size { identical(later[i], earlier[i]) }
}

// The passes that an event has overturned are all that a verdict needs to know of the catalog.
proof fn overturning_judges_right(
  model: Model,
  earlier: [Event],
  results: Results,
  later: [Event],
) {
  require extends(earlier, later)
  require later[earlier.size].action is :tested(recorded) and identical(recorded, results)
  require every fault in results.faults {
    later[earlier.size].overturned.has(fault.test)
      == guarantees.has_good_pass(model, earlier, fault.test)
  }

  claim guarantees.judges_right(model, earlier, results, later)

  prove every i in 0..earlier.size {
    every fault: Fault {
      guarantees.outlasts_repair(later, i, fault)
        == (guarantees.outlasts_repair(earlier, i, fault)
          or (results.faults.has(fault)
            and (guarantees.first_pass_counts(model, earlier, i, fault.test)
              or not guarantees.is_repaired_after_run(earlier, i + 1, earlier.size, fault.test))))
    }
  } by {
    only_new_event_counts(earlier, later, i, fault)
    good_pass_is_first(model, earlier, i, fault.test)
  }
}

proof fn only_new_event_counts(earlier: [Event], later: [Event], at: Int, fault: Fault) {
  require extends(earlier, later) and 0 <= at < earlier.size
  claim guarantees.outlasts_repair(later, at, fault)
    == (guarantees.outlasts_repair(earlier, at, fault)
      or (later[earlier.size].action is :tested(results)
        and results.faults.has(fault)
        and (not guarantees.is_repaired_after_run(earlier, at + 1, earlier.size, fault.test)
          or (later[earlier.size].overturned.has(fault.test)
            and not guarantees.is_run_twice(earlier, at + 1, earlier.size, fault.test)))))
}

proof fn good_pass_is_first(model: Model, events: [Event], at: Int, test: Str) {
  require 0 <= at < events.size
  claim if guarantees.first_pass_counts(model, events, at, test) {
    guarantees.has_good_pass(model, events, test)
      and not guarantees.is_run_twice(events, at + 1, events.size, test)
  }

  claim if guarantees.has_good_pass(model, events, test)
      and guarantees.is_run(events, at + 1, events.size, test)
      and not guarantees.is_run_twice(events, at + 1, events.size, test) {
    guarantees.first_pass_counts(model, events, at, test)
  }
}

// Events that aren't standing work have no bearing on a unit's tests, or on its remedies' verdicts.
proof fn only_work_counts(before: [Event], later: [Event]) {
  require adds_no_work(before, later)
  claim guarantees.has_same_findings(before, later)

  prove every i in 0..before.size {
    every fault: Fault {
      guarantees.outlasts_repair(later, i, fault) == guarantees.outlasts_repair(before, i, fault)
    }
  }
}

spec fn adds_no_work(before: [Event], later: [Event]) -> Bool {
  before.size <= later.size
    and every i in 0..before.size { identical(later[i], before[i]) }
    and every i in before.size..later.size { later[i].action is not (:tested(_) | :repaired(_)) }
}
