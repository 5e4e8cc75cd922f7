// Proposing the next round, and publishing it.
import calls { Seen }
import server/backend { Tx, User }
import ../share/builds { Build }
import ../share/sheets { Step }
import ../share/sides { Pair, Side }
import ./access { Viewer }
import ./cross_checks { Survey, Verdict }
import ./event
import ./faults
import ./fixtures { Fixture }
import ./machines
import ./obstacles
import ./pairings
import ./planner { Candidate }
import ./remaining { Tally }
import ./roles
import ./state { Round, State }

// A pair that has been in this many rounds is no longer a fix check, so it can't hold a bay all
// day.
const fix_check_rounds = 3

// A machine that has a later build than the one that failed.
pub data Mended { code: Text, latest: Build }

// `step` is the first that `suspect` failed with `rival`.
pub data CrossCheck { suspect: Text, step: Step, rival: Text }

pub type Reason = fix_check(List<Mended>) | cross_check(CrossCheck) | untried | retest

pub data ListedRound { key number: Int, published: Moment, bookings: List<Fixture> }

pub data Suggestion { fixture: Fixture, reason: Reason }

// The number stops two organizers from each publishing "the next round".
pub data Plan { number: Int, pairs: List<Pair> }

// `others` could be run too, and `idle` has the codes of the machines that would sit out. If
// nothing is chosen, `held_up` counts the pairings that remain.
pub data Proposal {
  plan: Plan,
  chosen: List<Suggestion>,
  others: List<Suggestion>,
  idle: List<Text>,
  held_up: List<Tally>,
}

// The newest comes first.
export query list(_: User, db: State) -> List<ListedRound> {
  db.rounds.all().reversed().to_list().map(((number, round)) => listed(db, number, round))
}

pub fn listed(db: State, number: Int, round: Round) -> ListedRound {
  ListedRound {
    number,
    published: round.published,
    bookings: round.pairs.map(it => fixtures.of(db, it)),
  }
}

// allow(mass-assignment): A Pair is only a key, which the caller is meant to choose.
export query propose(user: User, db: State, kept: List<Pair>, left_out: List<Pair>) -> Proposal {
  // Its reasons tell of every team's failures.
  claim if succeeds { roles.is_official(user.role) }

  // It only has neither a pair nor a holdup when no test remains.
  claim if succeeds and result.chosen.is_empty() and result.held_up.is_empty() {
    every pair: Pair {
      not (db.has_pair(pair) and remaining.remains(access.progress_of(db, pair)))
    }
  }

  viewer = access.official(user)
  candidates = candidates_in(db)
  picked = planner.choose(candidates.filter(it => not left_out.has(it.pair)), kept)
  pairs = candidates.filter(it => picked.has(it)).map(it => it.pair)
  suggestions = candidates.map(it => Suggestion {
    fixture: fixtures.of(db, it.pair),
    reason: explained(db, viewer, it),
  })

  chosen = suggestions.filter(it => pairs.has(it.fixture.pair))
  Proposal {
    plan: Plan { number: db.rounds.size() + 1, pairs },
    chosen,
    others: suggestions.filter(it => not pairs.has(it.fixture.pair)),
    idle: machines.all(db).map(it => it.code).filter(code => not pairs.any(it => it.has(code))),
    held_up: if chosen.is_empty() {
      remaining.tallies(fixtures.all(db), db.current_round())
    } else {
      []
    },
  }
}

// This has no Viewer, so it can't read how a test failed.
pub fn candidates_in(db: State) -> List<Candidate> {
  everything = fixtures.all(db)
  verdicts = everything.filter_map(it => cross_checks.verdict(it.pair, it.progress))
  survey = cross_checks.survey(verdicts, db.machines.all().keys())
  bookings = count_bookings(db.rounds.all().values())
  current = db.current_round()
  everything
    .filter(it => obstacles.can_run(it, current))
    .map(it => candidate(verdicts, survey, bookings, it))
}

// How many of these rounds each pair has been in.
fn count_bookings(published: [Round]) -> Map<Pair, Int> {
  var counts = Map<Pair, Int>()
  for round in published {
    for pair in round.pairs { counts.get_or_insert(pair, 0) += 1 }
  }

  counts
}

fn candidate(
  verdicts: [Verdict],
  survey: Survey,
  bookings: Map<Pair, Int>,
  fixture: Fixture,
) -> Candidate {
  pair = fixture.pair
  turns = verdicts.count(it => it.pair.clashes_with(pair))
  if fixture.progress.is_retest_due {
    is_fix_check = fixture.progress.outcome is :no_pass
      and fixture.is_outdated()
      and (bookings.get(pair) else 0) < fix_check_rounds
    return Candidate { pair, reason: if is_fix_check { :fix_check } else { :retest }, turns }
  }

  doubt = survey.doubt_for(pair) else return Candidate { pair, reason: :untried, turns }
  Candidate { pair, reason: :cross_check(doubt), turns }
}

// The officials are also told the step that failed, which had no part in the choice.
fn explained(db: State, official: Viewer, offered: Candidate) -> Reason {
  match offered.reason {
    :fix_check => :fix_check(mended(db, offered.pair))
    :cross_check(doubt) => {
      step = faults.finding(db, official, doubt.failure)?.sheet.failed_steps().first()
        else panic("a sheet that isn't a pass can only be signed with a failed step")
      :cross_check(CrossCheck {
        suspect: doubt.suspect,
        step,
        rival: doubt.failure.partner_of(doubt.suspect),
      })
    }
    :untried => :untried
    :retest => :retest
  }
}

fn mended(db: State, pair: Pair) -> List<Mended> {
  tested = access.progress_of(db, pair).builds else panic("a fix check has a score")
  Side.all.filter_map(side => {
    code = pair.machine(side)
    latest = db.builds_of(code).last() else never
    if latest.number > tested.of(side) { Mended { code, latest } } else { none }
  })
}

// allow(mass-assignment): A Pair is only a key, which the caller is meant to choose.
export mutation publish(edit db: State, edit tx: Tx, seen: Seen<Plan>) {
  access.check_organizer(tx)
  event.check_open(db)
  (number, pairs) = (db.rounds.size() + 1, seen.value.pairs)
  seen.check_unchanged(Plan { number, pairs }, message: "That round has already been published.")
  if pairs.is_empty() { fail calls.invalid("A round needs at least one pairing.") }
  current = db.current_round()
  for pair in pairs {
    pairings.check_exists(db, pair)
    if obstacles.to_publishing(fixtures.of(db, pair), current) is some(reason) {
      fail calls.invalid(reason)
    }
  }

  if not sides.can_run_together(pairs) {
    fail calls.invalid("A machine can't be in two places at once.")
  }

  db.rounds.insert(number, Round { published: tx.now, pairs })
}
