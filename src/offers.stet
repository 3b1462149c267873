// Which remedies are worth trying on a unit, and what each would involve.
part proofs/offers

import ./catalog { Code, Model, Remedy, Yuan }
import ./guarantees
import ./history { Event, Fault }
import ./repairs
import ./test_status
import ./verdicts

// `faults` are the listed ones that the remedy is offered for. `retests` are the tests that it
// would add to those already due, and `cost` includes them.
pub data Offer { remedy: Code, faults: List<Fault>, retests: List<Code>, cost: Yuan }

// Returns one offer for each remedy that treats a listed fault which it hasn't yet failed on.
pub fn for_unit(model: Model, events: [Event]) -> List<Offer> {
  claim every offer in result { is_right(model, events, offer) }
  claim every offer in result { not offer.faults.is_empty() }

  // Each offer is for symptoms that the repair would be used on, and costs at least its remedy.
  claim every offer in result {
    model.remedies.get(offer.remedy) is some(remedy)
      and remedy.cost <= offer.cost
      and every fault in offer.faults {
        guarantees.is_use(model, events, offer.remedy, remedy, named: none, fault)
      }
  }

  // A remedy is never ruled out for a symptom that it hasn't failed on.
  claim every code, _ in model.remedies {
    every fault: Fault {
      if guarantees.may_cure(model, events, code, fault) {
        any offer in result { offer.remedy == code and offer.faults.has(fault) }
      }
    }
  }

  faults = test_status.listed_faults(model, events)
  failures = verdicts.failed_remedies(events)
  not_due = tests_not_due(model, events)

  var offers = List<Offer>()
  for code, remedy in model.remedies {
    invariant every offer in offers {
      is_right(model, events, offer) and not offer.faults.is_empty()
    }

    invariant every done, _ in model.remedies {
      _rest.has(done) or every fault: Fault {
        if guarantees.may_cure(model, events, done, fault) {
          any offer in offers { offer.remedy == done }
        }
      }
    }

    if remedy.is_retired { continue }
    targets = repairs.treatable(faults, code, remedy, named: none, failures)
    prove every fault: Fault {
      targets.has(fault) == guarantees.may_cure(model, events, code, fault)
    }

    if targets.is_empty() { continue }

    offer = Offer(model, code, remedy, targets, not_due)
    proof new_offer_is_right(model, events, remedy, not_due, offer)
    offers.push(offer)
  }

  offers
}

fn tests_not_due(model: Model, events: [Event]) -> List<Code> {
  claim result == model.tests.keys().filter(test => {
    guarantees.is_required(model, test) and not guarantees.needs_run(model, events, test)
  })

  due = Set.of(test_status.tests_that_are(:due, model, events))
  model.tests.keys().filter(test => model.requires(test) and not due.has(test))
}

fn Offer.new(
  model: Model,
  code: Code,
  remedy: Remedy,
  take faults: List<Fault>,
  not_due: [Code],
) -> Offer {
  claim result.remedy == code and result.faults == faults
  claim result.retests == not_due.filter(
    test => remedy.invalidates.has(test) or faults.any(fault => fault.test == test)
  )
  claim result.cost == remedy.cost + result.retests.sum(test => model.price_of(test))

  invalidated = repairs.tests_to_repeat(remedy, faults)
  retests = not_due.filter(test => invalidated.has(test))
  cost = remedy.cost + model.cost_of_tests(retests)
  Offer { remedy: code, faults, retests, cost }
}

// The offer has just the faults, the retests and the cost that the rules give its remedy.
pub spec fn is_right(model: Model, events: [Event], offer: Offer) -> Bool {
  offer.cost == guarantees.cost_with_retests(model, events, offer.remedy)
    and offer.retests == guarantees.retests(model, events, offer.remedy)
    and every fault: Fault {
      offer.faults.has(fault) == guarantees.may_cure(model, events, offer.remedy, fault)
    }
}

// Returns whether each of these faults has a remedy among the offers.
pub fn cover(offers: [Offer], faults: [Fault]) -> Bool {
  faults.all(fault => offers.any(offer => offer.faults.has(fault)))
}
