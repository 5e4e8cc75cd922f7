// Logging a fix, which gives a machine its next build and asks for its retests in the same step.
import calls { Seen }
import server/backend { Tx, User }
import ../share/builds { Build, most_builds }
import ../share/progress { Outcome }
import ../share/sheets { Notes }
import ../share/sides { Pair }
import ./access { Viewer }
import ./event
import ./fixtures
import ./history { Act }
import ./machines { ListedMachine }
import ./moves
import ./pairings { Place }
import ./state { Fix, State }

pub type Name = state.Name
pub type FixNotes = state.FixNotes

// A pairing that has a score. `obstacle` says why this person can't ask for its retest.
pub data Choice { place: Place, partner: ListedMachine, outcome: Outcome, obstacle: Text? }

// What the form for a fix shows.
pub data Offer { latest: Build, choices: List<Choice> }

// What someone had seen when they logged a fix. `build` was the machine's latest.
pub data Basis { code: Text, build: Int, ticked: List<Place> = [] }

// Every machine's builds by its code, oldest first. Everyone may see these.
export query builds(_: User, db: State) -> Map<Text, List<Build>> {
  Map.of(db.machines.all().keys(), code => (code, db.builds_of(code)))
}

export query offer(user: User, db: State, code: Text) -> Offer {
  viewer = access.viewer(user)
  access.check_engineer(db, viewer, code)
  own = fixtures.pairs(db).filter(pair => pair.has(code))
  Offer {
    latest: db.builds_of(code).last() else never,
    choices: own.map(pair => choice(db, viewer, code, pair)).filter_map(it => it),
  }
}

fn choice(db: State, viewer: Viewer, code: Str, pair: Pair) -> Choice? {
  outcome = access.progress_of(db, pair).outcome
  if outcome is :untried { return none }
  entries = try access.history_of(db, viewer, pair)
  Choice {
    place: Place { pair, entry_count: entries.size },
    partner: machines.listed(db, pair.partner_of(code)),
    outcome,
    obstacle: moves.move_refusal(entries, viewer.id, db.side_of(viewer.id, pair), :ask_for_retest),
  }
}

// allow(mass-assignment): A Pair is only a key, which the caller is meant to choose.
export mutation log(edit db: State, edit tx: Tx, seen: Seen<Basis>, name: Name, notes: FixNotes) {
  (code, ticked) = (seen.value.code, seen.value.ticked)
  access.check_engineer(db, access.signer(tx), code)
  event.check_open(db)
  latest = db.latest_build(code)
  seen.check_unchanged(
    Basis { code, build: latest, ticked },
    message: "{code} has just had another fix. Look at it again before you save.",
  )

  if latest >= most_builds {
    fail calls.invalid("{code} is on build {most_builds}, and can't have any more.")
  }

  // Partners read the reason, so it has only what everyone sees.
  request = Act.asked_for_retest(Notes(Build { number: latest + 1, name }.label()))
  for place in ticked {
    if not place.pair.has(code) { fail calls.invalid("That isn't one of {code}'s pairings.") }
    pairings.sign(edit db, edit tx, Seen.of(place), request)
  }

  fix = Fix { person: tx.user_id, at: tx.now, notes }
  db.add_fix(code, machines.find(db, code).team_id, name, fix)
}
