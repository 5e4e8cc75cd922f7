// The vehicles and chargers in the yard. Each is known by a code such as V3 or C1, which is never
// given to another.
import calls { Edit, Seen }
import server/backend { Tx, User }
import ../share/sides { Side }
import ./access
import ./event
import ./state { Machine, State }
import ./teams

pub type Nameplate = state.Nameplate

pub data ListedMachine {
  key code: Text,
  side: Side,
  team_id: Text,
  team: Text,
  plate: Nameplate,
  is_ready: Bool,
  latest_build: Int,
}

pub fn find(db: State, code: Str) -> Machine {
  db.machines.get(code) else fail calls.not_found("That machine isn't in the event.")
}

pub fn listed(db: State, code: Str) -> ListedMachine {
  Machine { team_id, plate, is_ready } = find(db, code)
  team = teams.find(db, team_id)
  ListedMachine {
    code,
    side: team.side,
    team_id,
    team: team.name,
    plate,
    is_ready,
    latest_build: db.latest_build(code),
  }
}

// The key to sort codes by. Shorter ones come first, so that V10 follows V9.
pub fn code_order(code: Str) -> (Int, Str) { (code.size, code) }

// In the order of their codes.
pub fn all(db: State) -> List<ListedMachine> {
  claim if succeeds {
    every one in result { db.machines.row(one.code)?.team_id == one.team_id }
  }

  // None is missed.
  claim if succeeds {
    every code: Text {
      if db.machines.row(code) is some(machine) {
        any one in result {
          one.code == code and db.teams.row(machine.team_id)?.side == one.side
        }
      }
    }
  }

  db.machines.all().keys().sorted_by(code => code_order(code)).map(code => listed(db, code))
}

pub fn on_side(db: State, side: Side) -> List<ListedMachine> {
  all(db).filter(it => it.side == side)
}

export query list(_: User, db: State) -> List<ListedMachine> { all(db) }

export mutation add(edit db: State, edit tx: Tx, team_id: Text, plate: Nameplate) -> Text {
  access.check_organizer(tx)
  event.check_takes_entries(db)
  side = teams.find(db, team_id).side
  code = next_code(edit db, side)
  db.machines.insert(code, Machine { team_id, plate })
  code
}

pub fn next_code(edit db: State, side: Side) -> Text {
  if side is :vehicle {
    db.vehicles_entered += 1
    "V{db.vehicles_entered}"
  } else {
    db.chargers_entered += 1
    "C{db.chargers_entered}"
  }
}

export mutation describe(
  edit db: State,
  edit tx: Tx,
  code: Text,
  plate: Edit<Nameplate>,
) -> Nameplate {
  access.check_organizer(tx)
  event.check_editable(db)
  var machine = find(db, code)
  machine.plate = plate.over(machine.plate)
  db.machines.put(code, machine)
  machine.plate
}

export mutation set_ready(edit db: State, edit tx: Tx, code: Text, is_ready: Bool) {
  var machine = find(db, code)
  access.check_keeper(db, tx, code)
  machine.is_ready = is_ready
  db.machines.put(code, machine)
}

export mutation remove(edit db: State, edit tx: Tx, seen: Seen<ListedMachine>) {
  access.check_organizer(tx)
  event.check_editable(db)
  code = seen.value.code
  seen.check_unchanged(listed(db, code))
  if db.is_on_record(code) {
    fail calls.invalid("{code} is part of the event's record. Mark it as not ready instead.")
  }

  db.machines.remove(code)
}
