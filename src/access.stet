// Who may do what. Everyone who is signed in may read all of the factory's data.
import error
import server/saved_state { Tx }
import ./state { Role, State }

// Call this inside the change, so that a role which has just been taken away doesn't count.
pub fn require_role(state: State, tx: Tx, role: Role) {
  if state.role_of(tx.user_id) != role {
    fail error.forbidden("that's for the role {role}", code: "wrong_role")
  }
}
