// Listing the rounds, proposing the next, and publishing it.
import calls { Seen }
import server/backend { Tx, User }
import ../share/sides { Pair }
import ./access
import ./candidates
import ./event
import ./explanations { Explanation }
import ./fixtures { Fixture }
import ./machines
import ./obstacles
import ./pairings
import ./planner
import ./remaining { HoldupCount }
import ./roles
import ./state { Round, State }

pub data ListedRound { key number: Int, published: Moment, bookings: List<Fixture> }

pub data Suggestion { fixture: Fixture, reason: Explanation }

// The number stops two organizers from each publishing "the next round".
pub data Plan { number: Int, pairs: List<Pair> }

// `others` could be run too, and `idle` has the codes of the machines that would sit out. If
// nothing is chosen, `held_up` counts the pairings that remain.
pub data Proposal {
  plan: Plan,
  chosen: List<Suggestion>,
  others: List<Suggestion>,
  idle: List<Text>,
  held_up: List<HoldupCount>,
}

// The newest comes first.
export query list(_: User, db: State) -> List<ListedRound> {
  db.rounds.all().reversed().to_list().map(((number, round)) => listed(db, number, round))
}

pub fn listed(db: State, number: Int, round: Round) -> ListedRound {
  ListedRound {
    number,
    published: round.published,
    bookings: round.pairs.map(it => fixtures.of(db, it)),
  }
}

// allow(mass-assignment): A Pair is only a key, which the caller is meant to choose.
export query propose(user: User, db: State, kept: List<Pair>, left_out: List<Pair>) -> Proposal {
  // Its reasons tell of every team's failures.
  claim if succeeds { roles.is_official(user.role) }

  // It only has neither a pair nor a holdup when no test remains.
  claim if succeeds and result.chosen.is_empty() and result.held_up.is_empty() {
    every pair: Pair {
      not (db.has_pair(pair) and remaining.remains(access.progress_of(db, pair)))
    }
  }

  viewer = access.official(user)
  runnable = candidates.for_next_round(db)
  picked = planner.choose(runnable.filter(it => not left_out.has(it.pair)), kept)
  pairs = runnable.filter(it => picked.has(it)).map(it => it.pair)
  suggestions = runnable.map(it => Suggestion {
    fixture: fixtures.of(db, it.pair),
    reason: explanations.of(db, viewer, it),
  })

  chosen = suggestions.filter(it => pairs.has(it.fixture.pair))
  Proposal {
    plan: Plan { number: db.rounds.size() + 1, pairs },
    chosen,
    others: suggestions.filter(it => not pairs.has(it.fixture.pair)),
    idle: machines.all(db).map(it => it.code).filter(code => not pairs.any(it => it.has(code))),
    held_up: if chosen.is_empty() {
      remaining.tallies(fixtures.all(db), db.current_round())
    } else {
      []
    },
  }
}

// allow(mass-assignment): A Pair is only a key, which the caller is meant to choose.
export mutation publish(edit db: State, edit tx: Tx, seen: Seen<Plan>) {
  access.check_organizer(tx)
  event.check_open(db)
  (number, pairs) = (db.rounds.size() + 1, seen.value.pairs)
  seen.check_unchanged(Plan { number, pairs }, message: "That round has already been published.")
  if pairs.is_empty() { fail calls.invalid("A round needs at least one pairing.") }
  current = db.current_round()
  for pair in pairs {
    pairings.check_exists(db, pair)
    if obstacles.to_publishing(fixtures.of(db, pair), current) is some(reason) {
      fail calls.invalid(reason)
    }
  }

  if not sides.can_run_together(pairs) {
    fail calls.invalid("A machine can't be in two places at once.")
  }

  db.rounds.insert(number, Round { published: tx.now, pairs })
}
