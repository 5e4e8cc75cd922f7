// Who is on which team. Being on a team lets someone sign for it and read its failures, so people
// only apply, and an organizer decides.
import calls
import server/backend { Tx }
import ./access
import ./state { State }
import ./teams

export mutation apply(edit db: State, edit tx: Tx, team_id: Text) {
  _ = teams.find(db, team_id)
  if db.crew.has(tx.user_id) {
    fail calls.invalid("You're on a team already. Ask an organizer to move you.")
  }

  db.applications.put(tx.user_id, team_id)
}

export mutation decline(edit db: State, edit tx: Tx, id: Text) {
  access.check_organizer(tx)
  db.applications.remove(id)
}

// With no team, this makes the person an observer. Whatever they've signed stands.
export mutation assign(edit db: State, edit tx: Tx, id: Text, team_id: Text?) {
  access.check_organizer(tx)
  if not db.names.has(id) {
    fail calls.not_found("That person no longer has an account.")
  }

  db.applications.remove(id)
  if team_id is some(chosen) {
    _ = teams.find(db, chosen)
    db.crew.put(id, chosen)
  } else {
    db.crew.remove(id)
  }
}

pub fn disband(edit db: State, team_id: Str) {
  for id in db.crew.all().keys() {
    if db.crew.get(id) == team_id { db.crew.remove(id) }
  }

  for id in db.applications.all().keys() {
    if db.applications.get(id) == team_id { db.applications.remove(id) }
  }
}
