part of unit

// At a tester's bench nothing stands as failed, so the tests without a good pass are the due ones.
proof fn charges_due_tests(model: Model, unit: Unit, results: Results) {
  require unit.stage(model) is :needs_tests | :ready_to_ship
  claim guarantees.price_of_run(model, unit.history, results)
    == unit.due_tests(model).filter(test => results.covers(test)).sum(test => model.price_of(test))

  due = unit.due_tests(model)
  prove every test in model.tests.keys() {
    guarantees.is_due(model, unit.history, test)
      == (model.requires(test) and not guarantees.has_good_pass(model, unit.history, test))
  }

  prove due.filter(test => results.covers(test)).sum(test => model.price_of(test))
    == model.tests.keys().sum(test => {
      is_charged = guarantees.is_due(model, unit.history, test) and results.covers(test)
      if is_charged { model.price_of(test) } else { 0 }
    })
}

// A repair commits just what its suggestion said that it would cost.
proof fn repair_costs_as_offered(
  model: Model,
  limits: Limits,
  events: [Event],
  later: [Event],
  done: Repair,
) {
  require model.remedies.get(done.remedy) is some(remedy)
    and not remedy.is_retired
    and later.sum(event => event.cost) == events.sum(event => event.cost) + remedy.cost
    and every fault: Fault {
      done.faults.has(fault) == guarantees.is_use(model, events, done.remedy, remedy, fault)
    }

  require guarantees.invalidates_right(model, done)
  require every test: Code {
    guarantees.needs_run(model, later, test)
      == (done.invalidated.has(test) or guarantees.needs_run(model, events, test))
  }

  claim routing.spare_money(model, limits, later)
    == routing.spare_money(model, limits, events)
      - guarantees.cost_with_retests(model, events, done.remedy)

  remedy = model.remedies.get(done.remedy) else return
  prove every fault in done.faults {
    guarantees.needs_run(model, events, fault.test)
      or guarantees.may_cure(model, events, done.remedy, fault)
  }

  prove every test in model.tests.keys() {
    guarantees.needs_run(model, events, test)
      or done.invalidated.has(test)
        == (remedy.invalidates.has(test)
          or guarantees.may_cure_test(model, events, done.remedy, test))
  }

  prove guarantees.retests(model, events, done.remedy).sum(test => model.price_of(test))
      == model.tests.keys()
        .sum(
          test => if guarantees.is_required(model, test)
              and not guarantees.needs_run(model, events, test)
              and done.invalidated.has(test) {
            model.price_of(test)
          } else {
            0
          }
        ) by {
    unfold guarantees.retests(model, events, done.remedy) 1
  }
}
