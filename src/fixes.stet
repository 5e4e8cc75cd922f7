// Logging a fix, which gives a machine its next build.
import calls { Seen }
import server/backend { Tx, User }
import ../share/builds { Build, most_builds }
import ./access
import ./event
import ./machines
import ./state { Fix, State }

pub type Name = state.Name
pub type FixNotes = state.FixNotes

// What someone had seen when they logged a fix. `build` was the machine's latest.
pub data Basis { code: Text, build: Int }

// Every machine's builds by its code, oldest first. Everyone may see these.
export query builds(_: User, db: State) -> Map<Text, List<Build>> {
  Map.of(db.machines.all().keys(), code => (code, db.builds_of(code)))
}

export mutation log(edit db: State, edit tx: Tx, seen: Seen<Basis>, name: Name, notes: FixNotes) {
  code = seen.value.code
  machine = machines.find(db, code)
  access.check_engineer(db, access.signer(tx), code)
  event.check_open(db)
  latest = db.latest_build(code)
  seen.check_unchanged(
    Basis { ..seen.value, build: latest },
    message: "{code} has just had another fix. Look at it again before you save.",
  )

  if latest >= most_builds {
    fail calls.invalid("{code} is on build {most_builds}, and can't have any more.")
  }

  db.add_fix(code, machine.team_id, name, Fix { person: tx.user_id, at: tx.now, notes })
}
