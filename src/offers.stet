// Which remedies are worth trying on a unit, and what each would involve.
import ./catalog { Code, Model, Yuan }
import ./guarantees
import ./history { Event, Fault }

// `faults` are the open ones that the remedy is offered for. `retests` are the tests that it would
// add to those already due, and `cost` includes them.
pub data Offer { remedy: Code, faults: List<Fault>, retests: List<Code>, cost: Yuan }

// Returns one offer for each remedy that treats an open symptom which it hasn't yet failed on.
pub fn for_unit(model: Model, events: [Event]) -> List<Offer> {
  claim every offer in result {
    not offer.faults.is_empty() and every fault in offer.faults {
      not guarantees.has_failed_on(events, offer.remedy, fault.symptom)
    }
  }

  claim every offer in result {
    model.remedies.get(offer.remedy) is some(remedy)
      and remedy.cost <= offer.cost
      and every fault in offer.faults {
        guarantees.is_use(model, events, offer.remedy, remedy, fault)
      }
  }

  // A remedy is never ruled out for a symptom that it hasn't failed on.
  claim every code, remedy in model.remedies {
    remedy.is_retired or every fault: Fault {
      if guarantees.is_open(model, events, fault)
          and remedy.treats.has(fault.symptom)
          and not guarantees.has_failed_on(events, code, fault.symptom) {
        any offer in result { offer.remedy == code and offer.faults.has(fault) }
      }
    }
  }

  faults = history.open_faults(model, events)
  failures = history.failed_remedies(events)
  due = Set.of(history.tests_that_are(:due, model, events))
  not_due = model.required_tests().filter(test => not due.has(test))

  var offers = List<Offer>()
  for code, remedy in model.remedies {
    if remedy.is_retired { continue }
    targets = history.treatable(faults, code, remedy, failures)
    if targets.is_empty() { continue }

    invalidated = history.tests_to_repeat(remedy, targets)
    retests = not_due.filter(test => invalidated.has(test))
    cost = remedy.cost + model.cost_of_tests(retests)
    offers.push(Offer { remedy: code, faults: targets, retests, cost })
  }

  offers
}

// Returns whether each of these faults has a remedy among the offers.
pub fn cover(offers: [Offer], faults: [Fault]) -> Bool {
  faults.all(fault => offers.any(offer => offer.faults.has(fault)))
}
