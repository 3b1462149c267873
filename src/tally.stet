// How a remedy has fared.
import json { Json }
import ./catalog { Yuan }

pub type Rate = Decimal(4)

// A repair counts once for each symptom that it was used on. It's `pending` until that symptom's
// test has been run again, which is never if the unit is scrapped first.
pub data Tally is Json { fixed: Size = 0, failed: Size = 0, pending: Size = 0 }

pub fn total(tallies: [Tally]) -> Tally {
  Tally {
    fixed: tallies.sum(tally => tally.fixed),
    failed: tallies.sum(tally => tally.failed),
    pending: tallies.sum(tally => tally.pending),
  }
}

// Returns none until a use has been judged.
pub fn Tally.success_rate(self) -> Rate? { Rate.from_ratio(@fixed, @fixed + @failed, :half_up) }

// Returns none until it has fixed something.
pub fn Tally.cost_per_fix(self, spent: Yuan) -> Yuan? {
  if @fixed == 0 { none } else { spent.div(@fixed, :half_up) }
}

expect Tally { fixed: 2, failed: 1, pending: 9 }.success_rate() == 0.6667
expect Tally { pending: 9 }.success_rate() is none
expect Tally { fixed: 3 }.cost_per_fix(100) == 33.33
expect Tally { failed: 3 }.cost_per_fix(100) is none
