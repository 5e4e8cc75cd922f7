// Logging a fix, which gives a machine its next build and asks for its retests in the same step.
import calls { Seen }
import server/backend { Tx, User }
import ../share/builds { Build, most_builds }
import ../share/progress { Outcome }
import ../share/sheets { Notes }
import ../share/sides { Pair }
import ./access { Viewer, saved_history }
import ./event
import ./fixtures { Fixture }
import ./history { Act, Entry }
import ./lists
import ./machines { ListedMachine }
import ./moves
import ./pairings { Place }
import ./state { Fix, State }

pub type Name = state.Name
pub type FixNotes = state.FixNotes

// A pairing that has a score. `obstacle` says why this person can't ask for its retest.
pub data Choice { place: Place, partner: ListedMachine, outcome: Outcome, obstacle: Text? }

// What the form for a fix shows.
pub data Offer { latest: Build, choices: List<Choice> }

// What someone had seen when they logged a fix. `build` was the machine's latest.
pub data Basis { code: Text, build: Int, ticked: List<Place> = [] }

// Every machine's builds by its code, oldest first. Everyone may see these.
export query builds(_: User, db: State) -> Map<Text, List<Build>> {
  Map.of(db.machines.all().keys(), code => (code, db.builds_of(code)))
}

export query offer(user: User, db: State, code: Text) -> Offer {
  viewer = access.viewer(user)
  access.check_engineer(db, viewer, code)
  own = fixtures.all(db).filter(it => it.pair.has(code) and it.progress.outcome is not :untried)
  Offer {
    latest: db.builds_of(code).last() else never,
    choices: lists.present(own.map(fixture => choice(db, viewer, code, fixture))),
  }
}

pub fn choice(db: State, viewer: Viewer, code: Str, fixture: Fixture) -> Choice? {
  Fixture { pair, progress, .. } = fixture
  entries = try access.history_of(db, viewer, pair)
  Choice {
    place: Place { pair, entry_count: entries.size },
    partner: fixture.partner_of(code),
    outcome: progress.outcome,
    obstacle: moves.move_refusal(entries, viewer.id, db.side_of(viewer.id, pair), :ask_for_retest),
  }
}

// allow(mass-assignment): A Pair is only a key, which the caller is meant to choose.
export mutation log(edit db: State, edit tx: Tx, seen: Seen<Basis>, name: Name, notes: FixNotes) {
  // It adds the build after the one that its writer saw, with the name and the notes that they
  // sent.
  spec basis = seen.value
  claim if succeeds {
    (old db).latest_build(basis.code) == basis.build
      and db.latest_build(basis.code) == basis.build + 1 <= 100
      and db.fix_names.row(basis.code)?.last() == name
      and access.saved_fix(db, basis.code, basis.build + 1)?.notes == notes
  }

  // Each ticked pairing is this machine's, and is as it was shown but for one more request. That
  // has nothing of the notes.
  spec reason = "Build {basis.build + 1}: {name}"
  claim if succeeds {
    every place in basis.ticked {
      place.pair.has(basis.code)
        and saved_history(old db, place.pair).size == place.entry_count
        and adds_request(saved_history(old db, place.pair), saved_history(db, place.pair), reason)
    }
  }

  // Nothing else changes, such as another pairing or the machine's readiness.
  claim if succeeds {
    identical(db, State {
      ..old db,
      histories: db.histories,
      fix_names: db.fix_names,
      fixes: db.fixes,
    })
      and every pair: Pair {
        basis.ticked.any(it => it.pair == pair)
          or identical(saved_history(db, pair), saved_history(old db, pair))
      }
  }

  (code, ticked) = (seen.value.code, seen.value.ticked)
  access.check_engineer(db, access.signer(tx), code)
  event.check_open(db)
  latest = db.latest_build(code)
  seen.check_unchanged(
    Basis { code, build: latest, ticked },
    message: "{code} has just had another fix. Look at it again before you save.",
  )

  if latest >= most_builds {
    fail calls.invalid("{code} is on build {most_builds}, and can't have any more.")
  }

  // Partners read the reason, so it has only what everyone sees.
  request = Act.asked_for_retest(Notes(Build { number: latest + 1, name }.label()))
  if not ticked.all(it => it.pair.has(code)) {
    fail calls.invalid("That isn't one of {code}'s pairings.")
  }

  pairings.sign_each(edit db, tx, ticked, request)
  fix = Fix { person: tx.user_id, at: tx.now, notes }
  db.add_fix(code, machines.find(db, code).team_id, name, fix)
}

spec fn adds_request(before: [Entry], after: [Entry], reason: Str) -> Bool {
  after.size == before.size + 1
    and identical(after[..before.size], before)
    and after[before.size].act is :asked_for_retest(given)
    and given == reason
}
