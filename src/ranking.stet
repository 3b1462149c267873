// The order in which a unit's remedies are suggested.
import ./catalog { Code, Yuan }
import ./offers { Offer }
import ./tally { Rate, Tally }

// `record` is how the remedy has fared on the symptoms that it's offered for.
pub data Ranked { offer: Offer, record: Tally, chance: Rate, expected_cost: Yuan }

// Puts first the remedy whose cost is lowest for its chance of working. Trying them in that order
// makes the average bill smallest. Among equals, such as free ones, the likeliest comes first.
pub fn rank(offered: [Offer], record_of: fn(Code, Code) -> Tally) -> List<Ranked> {
  var ranked = offered.map(offer => {
    records = offer.faults.map(fault => record_of(offer.remedy, fault.symptom))
    weigh(offer, tally.total(records))
  })

  ranked.sort_by(each => (each.expected_cost, -each.chance, each.offer.remedy[..]))
  ranked
}

// The chance counts one extra success and one extra failure. So an untried remedy starts at a half,
// and one lucky or unlucky use doesn't settle its rank.
fn weigh(take offer: Offer, record: Tally) -> Ranked {
  (successes, tries) = (record.fixed + 1, record.fixed + record.failed + 2)
  chance = Rate.from_ratio(successes, tries, :half_up) else panic("a chance is at most 1")
  expected_cost = offer.cost.mul_div(tries, successes, :half_up)
    else panic("no remedy has failed hundreds of millions of times")
  Ranked { offer, record, chance, expected_cost }
}
