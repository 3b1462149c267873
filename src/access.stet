// Who may do what. Everyone who is signed in may read all of the factory's data.
import error
import server/saved_state { Tx }
import ./state { State }
import ./unit { Role, Unit }

// Call this inside the change, so that a role which has just been taken away doesn't count.
pub fn require_role(state: State, tx: Tx, role: Role) {
  if state.role_of(tx.user_id) != role {
    fail error.forbidden("that's for the role {role}", code: "wrong_role")
  }
}

// Returns the role of a caller who is to claim a unit.
pub fn bench_role(state: State, tx: Tx) -> Role {
  role = state.role_of(tx.user_id)
  if role is some(found) and found != :engineer { return found }
  fail error.forbidden("only testers and repairers claim units", code: "wrong_role")
}

// An engineer can free a unit whose holder has gone home.
pub fn require_right_to_release(state: State, tx: Tx, unit: Unit) {
  if unit.holder != tx.user_id and state.role_of(tx.user_id) != :engineer {
    fail error.forbidden("only its holder or an engineer can release a unit", code: "not_holder")
  }
}
