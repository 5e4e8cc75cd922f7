// The teams that have been entered in the event.
import calls { Edit, Seen }
import unicode
import server/backend { Tx, User }
import ../share/sides { Side }
import ./access
import ./account
import ./crew
import ./event
import ./state { Name, State, Team }

pub data ListedTeam { key id: Text, name: Name, side: Side, engineers: List<Text> }

pub fn listed(db: State, id: Str) -> ListedTeam {
  Team { name, side } = find(db, id)
  people = db.crew.all().keys().filter(person => db.crew.get(person) == id)
  ListedTeam { id, name, side, engineers: people.map(it => account.name_of(db, it)).sorted() }
}

pub fn find(db: State, id: Str) -> Team {
  db.teams.get(id) else fail calls.not_found("That team isn't in the event.")
}

export query list(_: User, db: State) -> List<ListedTeam> {
  db.teams.all().keys().map(id => listed(db, id)).sorted_by(team => unicode.name_key(team.name))
}

export mutation add(edit db: State, edit tx: Tx, side: Side, name: Name) -> Text {
  access.check_organizer(tx)
  event.check_takes_entries(db)
  id = tx.new_id()
  check_name_is_free(db, id, name)
  db.teams.insert(id, Team { name, side })
  id
}

export mutation rename(edit db: State, edit tx: Tx, id: Text, name: Edit<Name>) -> Name {
  access.check_organizer(tx)
  event.check_editable(db)
  var team = find(db, id)
  team.name = name.over(team.name)
  check_name_is_free(db, id, team.name)
  db.teams.put(id, team)
  team.name
}

export mutation remove(edit db: State, edit tx: Tx, seen: Seen<ListedTeam>) {
  access.check_organizer(tx)
  event.check_editable(db)
  id = seen.value.id
  seen.check_unchanged(listed(db, id))
  if db.has_machines(id) { fail calls.invalid("Remove the team's machines first.") }
  crew.disband(edit db, id)
  db.teams.remove(id)
}

fn check_name_is_free(db: State, id: Str, name: Str) {
  for row in db.teams.all() {
    if row.key() != id and unicode.name_key(row.value().name) == unicode.name_key(name) {
      fail calls.invalid("Another team has that name.", field: "name")
    }
  }
}
