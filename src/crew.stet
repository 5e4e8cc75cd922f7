// Who is on which team. Being on a team lets someone sign for it and read its failures, so people
// only apply, and an organizer decides.
import calls { Seen }
import server/backend { Tx }
import ./access
import ./state { State }
import ./teams

// One person's request to join one team, as an organizer sees it.
pub data Application { person_id: Text, team_id: Text }

export mutation apply(edit db: State, edit tx: Tx, team_id: Text) {
  _ = teams.find(db, team_id)
  if db.crew.has(tx.user_id) {
    fail calls.invalid("You're on a team already. Ask an organizer to move you.")
  }

  db.applications.put(tx.user_id, team_id)
}

export mutation accept(edit db: State, edit tx: Tx, seen: Seen<Application>) {
  // It grants just the request that the organizer saw, and only while that still stands.
  spec asked = seen.value
  claim if succeeds {
    (old db).applications.get(asked.person_id) == asked.team_id
      and db.crew.get(asked.person_id) == asked.team_id
  }

  access.check_organizer(tx)
  check_stands(db, seen)
  db.applications.remove(seen.value.person_id)
  db.crew.put(seen.value.person_id, seen.value.team_id)
}

export mutation decline(edit db: State, edit tx: Tx, seen: Seen<Application>) {
  access.check_organizer(tx)
  check_stands(db, seen)
  db.applications.remove(seen.value.person_id)
}

fn check_stands(db: State, seen: Seen<Application>) {
  person_id = seen.value.person_id
  team_id = db.applications.get(person_id)
    else fail calls.not_found("That request has already been answered.")
  seen.check_unchanged(Application { person_id, team_id })
}

// With no team, this makes the person an observer. Whatever they've signed stands.
export mutation assign(edit db: State, edit tx: Tx, id: Text, team_id: Text?) {
  access.check_organizer(tx)
  if not db.names.has(id) {
    fail calls.not_found("That person no longer has an account.")
  }

  db.applications.remove(id)
  if team_id is some(chosen) {
    _ = teams.find(db, chosen)
    db.crew.put(id, chosen)
  } else {
    db.crew.remove(id)
  }
}

pub fn disband(edit db: State, team_id: Str) {
  for id in db.crew.all().keys() {
    if db.crew.get(id) == team_id { db.crew.remove(id) }
  }

  for id in db.applications.all().keys() {
    if db.applications.get(id) == team_id { db.applications.remove(id) }
  }
}
