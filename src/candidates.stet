// The pairs that the planner may choose from, and why each is worth running. Rounds are published,
// so nothing here has a Viewer, and it can't read how a test failed.
import ../share/sides { Pair }
import ./cross_checks { Survey, Verdict }
import ./fixtures { Fixture }
import ./obstacles
import ./planner { Candidate }
import ./state { Round, State }

// A pair that has been in this many rounds is no longer a fix check, so it can't hold a bay all
// day.
const fix_check_rounds = 3

pub fn for_next_round(db: State) -> List<Candidate> {
  everything = fixtures.all(db)
  verdicts = everything.filter_map(it => cross_checks.verdict(it.pair, it.progress))
  survey = cross_checks.survey(verdicts, db.machines.all().keys())
  bookings = count_bookings(db.rounds.all().values())
  current = db.current_round()
  everything
    .filter(it => obstacles.can_run(it, current))
    .map(it => candidate(verdicts, survey, bookings, it))
}

// How many of these rounds each pair has been in.
fn count_bookings(published: [Round]) -> Map<Pair, Int> {
  var counts = Map<Pair, Int>()
  for round in published {
    for pair in round.pairs { counts.get_or_insert(pair, 0) += 1 }
  }

  counts
}

fn candidate(
  verdicts: [Verdict],
  survey: Survey,
  bookings: Map<Pair, Int>,
  fixture: Fixture,
) -> Candidate {
  pair = fixture.pair
  turns = verdicts.count(it => it.pair.clashes_with(pair))
  if fixture.progress.is_retest_due {
    is_fix_check = fixture.progress.outcome is :no_pass
      and fixture.is_outdated()
      and (bookings.get(pair) else 0) < fix_check_rounds
    return Candidate { pair, reason: if is_fix_check { :fix_check } else { :retest }, turns }
  }

  doubt = survey.doubt_for(pair) else return Candidate { pair, reason: :untried, turns }
  Candidate { pair, reason: :cross_check(doubt), turns }
}
