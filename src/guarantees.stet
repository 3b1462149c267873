// The rules in NOTES.md, stated as plainly as they can be. The store checks every change against
// them, and the claims refer to them. They deliberately read only stored fields, and call none of
// the code that they judge, so that one slip can't change both.
import ./unit { Unit }

pub fn keeps_history(was: Unit, now: Unit) -> Bool {
  now.model == was.model
    and now.history.size >= was.history.size
    and every i in 0..was.history.size { now.history[i] == was.history[i] }
}
