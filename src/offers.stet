// Which remedies are worth trying on a unit, and what each would involve.
import ./catalog { Code, Model, Yuan }
import ./guarantees
import ./history { Event, Fault, Repair }

// `retests` are the tests that the repair would add to those already due, and `cost` includes them.
pub data Offer { repair: Repair, retests: List<Code>, cost: Yuan }

// Returns one offer for each remedy that treats an open symptom which it hasn't yet failed on.
pub fn for_unit(model: Model, events: [Event]) -> List<Offer> {
  claim every offer in result {
    not offer.repair.faults.is_empty() and every fault in offer.repair.faults {
      not guarantees.has_failed_on(events, offer.repair.remedy, fault.symptom)
    }
  }

  claim every offer in result {
    model.remedies.get(offer.repair.remedy) is some(remedy) and remedy.cost <= offer.cost
  }

  faults = history.open_faults(model, events)
  failures = history.failed_remedies(events)
  due = Set.of(history.tests_that_are(:due, model, events))
  not_due = model.required_tests().filter(test => not due.has(test))

  var offers = List<Offer>()
  for code, remedy in model.remedies {
    if remedy.is_retired { continue }
    targets = faults.filter(fault => {
      remedy.treats.has(fault.symptom) and not failures.has((code, fault.symptom))
    })

    if targets.is_empty() { continue }

    // A symptom's own test is always repeated, since nothing else shows whether the repair worked.
    invalidated = Set.of(targets.map(fault => fault.test)).union(remedy.invalidates)
    retests = not_due.filter(test => invalidated.has(test))
    cost = remedy.cost + model.cost_of_tests(retests)
    offers.push(Offer {
      repair: Repair { remedy: code, faults: targets, invalidated },
      retests,
      cost,
    })
  }

  offers
}

// Returns whether each of these faults has a remedy among the offers.
pub fn cover(offers: [Offer], faults: [Fault]) -> Bool {
  faults.all(fault => offers.any(offer => offer.repair.faults.has(fault)))
}
