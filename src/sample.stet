// Loading the sample event, and clearing it to make way for a real one.
import calls
import server/backend { Tx }
import ../share/sides { Pair, Side }
import ./access
import ./event
import ./history { Entry }
import ./machines
import ./sample_script
import ./state { Billing, Fix, Machine, Round, State, Team }

const billing = Billing {
  name: "Harborside Interop Days",
  venue: "Pier 9 proving yard",
  dates: "Day 1 of 2",
}

const round_length = 50m

// No account's id begins like this, so the sample signs in no real person's name.
const made_up = "sample/"

export mutation load(edit db: State, edit tx: Tx) {
  access.check_organizer(tx)
  event.check_editable(db)
  if db.is_sample or not db.is_empty() {
    fail calls.invalid("The sample can only be loaded into an empty event.")
  }

  (db.is_sample, db.billing) = (true, billing)

  // The script's codes begin at V1 and C1, even if machines were entered and removed before it.
  (db.vehicles_entered, db.chargers_entered) = (0, 0)
  engineers = enter_teams(edit db, edit tx)
  replay(edit db, engineers, tx.now)
}

export mutation clear(edit db: State, edit tx: Tx) {
  access.check_organizer(tx)
  event.check_editable(db)
  if not db.is_sample {
    fail calls.invalid("This isn't the sample event, so it can't be cleared.")
  }

  for id in db.names.all().keys() {
    if id.starts_with(made_up) { db.names.remove(id) }
  }

  db.histories.clear()
  db.fixes.clear()
  db.fix_names.clear()
  db.rounds.clear()
  db.machines.clear()
  db.applications.clear()
  db.crew.clear()
  db.teams.clear()
  (db.vehicles_entered, db.chargers_entered) = (0, 0)
  (db.is_sample, db.billing) = (false, Billing {})
}

// Returns the name of each machine's engineer, by its code.
fn enter_teams(edit db: State, edit tx: Tx) -> Map<Text, Text> {
  var engineers = Map<Text, Text>()
  for entrant in sample_script.entrants {
    team_id = tx.new_id()
    db.teams.insert(team_id, Team { name: entrant.name, side: entrant.side })
    for plate in entrant.fleet {
      code = machines.next_code(edit db, entrant.side)
      db.machines.insert(code, Machine { team_id, plate })
      engineers[code] = entrant.engineer
    }
  }

  engineers
}

fn replay(edit db: State, engineers: Map<Text, Text>, now: Moment) {
  var histories = Map<Pair, List<Entry>>()
  for index, round in sample_script.rounds {
    began = now - round_length * (sample_script.rounds.size - index)
    pairs = round.map(((vehicle, charger, _)) => Pair { vehicle, charger })
    db.rounds.insert(index + 1, Round { published: began, pairs })
    for (vehicle, charger, story) in round {
      pair = Pair { vehicle, charger }
      for turn, (side, act) in story {
        name = signer(engineers, pair, side)
        person: Text = "{made_up}{name}"
        db.names.put(person, name)
        at = began + 20m + 7m * turn
        histories.get_or_insert(pair, []).push(Entry { person, side, at, act })
        if act == sample_script.fix_request { log_fix(edit db, charger, person, at) }
      }
    }
  }

  for pair, entries in histories { db.put_history(pair, entries) }
}

fn log_fix(edit db: State, code: Str, person: Str, at: Moment) {
  team_id =
    db.machines.get(code)?.team_id else panic("the script names a machine that it didn't enter")
  db.add_fix(code, team_id, sample_script.fix_name, Fix {
    person,
    at,
    notes: sample_script.fix_notes,
  })
}

fn signer(engineers: Map<Text, Text>, pair: Pair, side: Side?) -> Text {
  own = side else return sample_script.referee
  engineers.get(pair.machine(own)) else panic("the script names a machine that it didn't enter")
}
