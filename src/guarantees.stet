// The rules in NOTES.md, stated as plainly as they can be. The store checks every change against
// them, and the claims refer to them. They deliberately read only stored fields, and call none of
// the code that they judge, so that one slip can't change both.
import ./unit { Unit }

// Here and below, `was` and `now` are one unit before and after a change, or none if it isn't
// there.
pub fn keeps_history(was: Unit?, now: Unit?) -> Bool {
  old_unit = was else return true
  new_unit = now else return false
  new_unit.model == old_unit.model
    and new_unit.history.size >= old_unit.history.size
    and every i in 0..old_unit.history.size { new_unit.history[i] == old_unit.history[i] }
}

// People claim only for themselves, and only what's free. A supervisor may end anyone's claim.
pub fn respects_claim(was: Unit?, now: Unit?, user_id: Str, is_supervisor: Bool) -> Bool {
  match (was?.holder, now?.holder) {
    (none, none) => true
    (none, some(taker)) => taker == user_id
    (some(holder), none) => holder == user_id or is_supervisor
    (some(holder), some(taker)) => holder == taker
  }
}
