// Proposing the next round, and publishing it.
import calls { Seen }
import server/backend { Tx, User }
import ../share/sheets { Step }
import ../share/sides { Pair }
import ./access { Viewer }
import ./cross_checks { Survey, Verdict }
import ./event
import ./faults
import ./fixtures { Fixture }
import ./machines
import ./pairings
import ./planner { Candidate }
import ./roles
import ./state { Round, State }

// `step` is the first that `suspect` failed with `rival`.
pub data CrossCheck { suspect: Text, step: Step, rival: Text }

pub type Reason = cross_check(CrossCheck) | untried | retest

pub data ListedRound { key number: Int, published: Moment, bookings: List<Fixture> }

pub data Suggestion { fixture: Fixture, reason: Reason }

// The number stops two organizers from each publishing "the next round".
pub data Plan { number: Int, pairs: List<Pair> }

// `others` could be run too, and `idle` has the codes of the machines that would sit out.
pub data Proposal {
  plan: Plan,
  chosen: List<Suggestion>,
  others: List<Suggestion>,
  idle: List<Text>,
}

// The newest comes first.
export query list(_: User, db: State) -> List<ListedRound> {
  db.rounds.all().reversed().to_list().map(((number, round)) => listed(db, number, round))
}

pub fn listed(db: State, number: Int, round: Round) -> ListedRound {
  ListedRound {
    number,
    published: round.published,
    bookings: round.pairs.map(it => fixtures.of(db, it)),
  }
}

// allow(mass-assignment): A Pair is only a key, which the caller is meant to choose.
export query propose(user: User, db: State, kept: List<Pair>, left_out: List<Pair>) -> Proposal {
  // Its reasons tell of every team's failures.
  claim if succeeds { roles.is_official(user.role) }

  viewer = access.official(user)
  candidates = candidates_in(db)
  picked = planner.choose(candidates.filter(it => not left_out.has(it.pair)), kept)
  pairs = candidates.filter(it => picked.has(it)).map(it => it.pair)
  suggestions = candidates.map(it => Suggestion {
    fixture: fixtures.of(db, it.pair),
    reason: explained(db, viewer, it.reason),
  })

  Proposal {
    plan: Plan { number: db.rounds.size() + 1, pairs },
    chosen: suggestions.filter(it => pairs.has(it.fixture.pair)),
    others: suggestions.filter(it => not pairs.has(it.fixture.pair)),
    idle: machines.all(db).map(it => it.code).filter(code => not pairs.any(it => it.has(code))),
  }
}

// This has no Viewer, so it can't read how a test failed.
pub fn candidates_in(db: State) -> List<Candidate> {
  everything = fixtures.all(db)
  verdicts = everything.filter_map(it => cross_checks.verdict(it.pair, it.progress))
  survey = cross_checks.survey(verdicts, db.machines.all().keys())
  everything.filter(it => obstacle(db, it) is none).map(it => candidate(verdicts, survey, it))
}

fn candidate(verdicts: [Verdict], survey: Survey, fixture: Fixture) -> Candidate {
  pair = fixture.pair
  turns = verdicts.count(it => it.pair.clashes_with(pair))
  if fixture.progress.is_retest_due { return Candidate { pair, reason: :retest, turns } }
  doubt = survey.doubt_for(pair) else return Candidate { pair, reason: :untried, turns }
  Candidate { pair, reason: :cross_check(doubt), turns }
}

// The officials are also told the step that failed, which had no part in the choice.
fn explained(db: State, official: Viewer, reason: planner.Reason) -> Reason {
  match reason {
    :cross_check(doubt) => {
      step = faults.finding(db, official, doubt.failure)?.sheet.failed_steps().first()
        else panic("a sheet that isn't a pass can only be signed with a failed step")
      :cross_check(CrossCheck {
        suspect: doubt.suspect,
        step,
        rival: doubt.failure.partner_of(doubt.suspect),
      })
    }
    :untried => :untried
    :retest => :retest
  }
}

// Returns why this pair can't be in the next round, if it can't.
fn obstacle(db: State, fixture: Fixture) -> Text? {
  Fixture { pair, vehicle, charger, progress } = fixture
  if not vehicle.is_ready { return "{vehicle.code} isn't ready." }
  if not charger.is_ready { return "{charger.code} isn't ready." }
  if not progress.awaits_test() {
    return "{vehicle.code} and {charger.code} already have a result."
  }

  if fixtures.is_booked(db, pair, progress) {
    return "{vehicle.code} and {charger.code} are in the current round."
  }

  none
}

// allow(mass-assignment): A Pair is only a key, which the caller is meant to choose.
export mutation publish(edit db: State, edit tx: Tx, seen: Seen<Plan>) {
  access.check_organizer(tx)
  event.check_open(db)
  (number, pairs) = (db.rounds.size() + 1, seen.value.pairs)
  seen.check_unchanged(Plan { number, pairs }, message: "That round has already been published.")
  if pairs.is_empty() { fail calls.invalid("A round needs at least one pairing.") }
  for pair in pairs {
    pairings.check_exists(db, pair)
    if obstacle(db, fixtures.of(db, pair)) is some(reason) { fail calls.invalid(reason) }
  }

  if not sides.can_run_together(pairs) {
    fail calls.invalid("A machine can't be in two places at once.")
  }

  db.rounds.insert(number, Round { published: tx.now, pairs })
}
