part of offers

proof fn new_offer_is_right(
  model: Model,
  events: [Event],
  remedy: Remedy,
  not_due: [Code],
  offer: Offer,
) {
  require model.remedies.get(offer.remedy) == remedy
  require every fault: Fault {
    offer.faults.has(fault) == guarantees.may_cure(model, events, offer.remedy, fault)
  }

  require not_due == model.tests.keys().filter(test => {
    guarantees.is_required(model, test) and not guarantees.needs_run(model, events, test)
  })

  require offer.retests == not_due.filter(
    test => remedy.invalidates.has(test) or offer.faults.any(fault => fault.test == test)
  )
  require offer.cost == remedy.cost + offer.retests.sum(test => model.price_of(test))
  claim is_right(model, events, offer)

  prove every fault in offer.faults { guarantees.may_cure(model, events, offer.remedy, fault) }
  prove every test in model.tests.keys() {
    offer.faults.any(fault => fault.test == test)
      == guarantees.may_cure_test(model, events, offer.remedy, test)
  }

  filter_same(
    not_due,
    test => remedy.invalidates.has(test) or offer.faults.any(fault => fault.test == test),
    test => remedy.invalidates.has(test)
      or guarantees.may_cure_test(model, events, offer.remedy, test),
  )
  prove offer.retests == guarantees.retests(model, events, offer.remedy) by {
    unfold guarantees.retests(model, events, offer.remedy) 1
  }
}
