// Who may see and do what. Queries and mutations ask here, and don't test the user themselves.
import calls
import server/backend { Tx }
import ./roles

pub fn check_organizer(tx: Tx) {
  if not roles.is_organizer(tx.role) { fail calls.forbidden("Only an organizer can do that.") }
}
