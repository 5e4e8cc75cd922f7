// Who may see and do what. Queries and mutations ask here, and don't test the user themselves.
import calls
import server/backend { Tx }
import ./roles
import ./state { State }

pub fn check_organizer(tx: Tx) {
  if not roles.is_organizer(tx.role) { fail calls.forbidden("Only an organizer can do that.") }
}

pub fn check_keeper(db: State, tx: Tx, code: Str) {
  if not (roles.is_organizer(tx.role) or db.works_on(tx.user_id, code)) {
    fail calls.forbidden("That isn't your team's machine.")
  }
}
