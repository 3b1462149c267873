// The order in which a unit's remedies are suggested.
import ./catalog { Code, Yuan }
import ./offers { Offer }
import ./tally { Rate, Tally }

// `record` is how the remedy has fared on the symptoms that it's offered for.
pub data Ranked { offer: Offer, record: Tally, chance: Rate, expected_cost: Yuan }

// Puts first the remedy whose cost is lowest for its chance of working. Trying them in that order
// makes the average bill smallest. Among equals, such as free ones, the likeliest comes first.
pub fn rank(offered: [Offer], record_of: fn(Code, Code) -> Tally) -> List<Ranked> {
  claim is_permutation(result.map(each => each.offer), offered)
  claim every each in result {
    is_weighed_right(each.offer.cost, each.record, each.chance, each.expected_cost)
  }

  claim every each in result {
    records = each.offer.faults.map(fault => record_of(each.offer.remedy, fault.symptom))
    each.record.fixed == records.sum(record => record.fixed)
      and each.record.failed == records.sum(record => record.failed)
  }

  claim every j in 0..result.size {
    every i in 0..j { not goes_before(result[j], result[i]) }
  }

  var ranked = offered.map(offer => {
    records = offer.faults.map(fault => record_of(offer.remedy, fault.symptom))
    weigh(offer, tally.total(records))
  })

  ranked.sort_by(each => (each.expected_cost, -each.chance, each.offer.remedy[..]))
  ranked
}

// The chance counts one extra success and one extra failure. So an untried remedy starts at a half,
// and one lucky or unlucky use doesn't settle its rank.
fn weigh(take offer: Offer, record: Tally) -> Ranked {
  claim identical(result.offer, offer) and result.record == record
  claim is_weighed_right(offer.cost, record, result.chance, result.expected_cost)

  (successes, tries) = (record.fixed + 1, record.fixed + record.failed + 2)
  chance = Rate.from_ratio(successes, tries, :half_up) else panic("a chance is at most 1")
  expected_cost = offer.cost.mul_div(tries, successes, :half_up)
    else panic("no remedy has failed hundreds of millions of times")
  Ranked { offer, record, chance, expected_cost }
}

// The chance is (fixed + 1) / (fixed + failed + 2), and the expected cost is the cost divided by
// that. Each is within half a unit of its last place.
pub spec fn is_weighed_right(cost: Yuan, record: Tally, chance: Rate, expected_cost: Yuan) -> Bool {
  opaque

  (successes, tries) = (record.fixed + 1, record.fixed + record.failed + 2)
  is_nearest(chance.units, 10_000 * successes, tries)
    and is_nearest(expected_cost.units, cost.units * tries, successes)
}

spec fn is_nearest(rounded: Int, dividend: Int, divisor: Int) -> Bool {
  -divisor <= 2 * (rounded * divisor - dividend) <= divisor
}

spec fn goes_before(a: Ranked, b: Ranked) -> Bool {
  if a.expected_cost != b.expected_cost { return a.expected_cost < b.expected_cost }
  if a.chance != b.chance { return a.chance > b.chance }
  a.offer.remedy < b.offer.remedy
}
