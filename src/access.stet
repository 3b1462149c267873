// Who may do what. Everyone who is signed in may read all of the factory's data.
import error
import server/saved_state { Tx }
import ./state { State }
import ./unit { Role, Unit }

// Returns the caller's role, if it's one of these. Call this inside the change, so that a role
// which has just been taken away doesn't count.
pub fn require_role(state: State, tx: Tx, allowed: [Role]) -> ignorable Role {
  if state.role_of(tx.user_id) is some(role) and allowed.has(role) { return role }
  fail error.forbidden("your role doesn't allow that", code: "wrong_role")
}

// An engineer can free a unit whose holder has gone home.
pub fn require_right_to_release(state: State, tx: Tx, unit: Unit) {
  if unit.holder != tx.user_id and state.role_of(tx.user_id) != :engineer {
    fail error.forbidden("only its holder or an engineer can release a unit", code: "not_holder")
  }
}
