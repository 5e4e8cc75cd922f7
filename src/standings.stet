// Ranking the machines on one side. It goes only by what outsiders may know, so a rank can't give
// away how a test failed.
import ../share/progress { Outcome }

// A machine gets one point for each partner that it has passed with.
pub data Tally { passed: Int, tested: Int }

pub fn tally(outcomes: [Outcome]) -> Tally {
  Tally {
    passed: outcomes.count(it => it is :passed),
    tested: outcomes.count(it => it is not :untried),
  }
}

// A tie goes to the machine that has tested with more partners, so that signing a first failure is
// better than hiding it. Machines that still tie share a rank.
pub fn rank(own: Tally, field: [Tally]) -> Int { 1 + field.count(other => is_ahead(other, own)) }

fn is_ahead(one: Tally, other: Tally) -> Bool {
  one.passed > other.passed or (one.passed == other.passed and one.tested > other.tested)
}

// Nobody who has passed with more partners is ranked level or lower, however few they've tested.
pub proof fn more_passes_rank_higher(field: [Tally], one: Tally, other: Tally) {
  require field.has(one) and one.passed > other.passed
  claim rank(one, field) < rank(other, field)
}

expect tally([:passed, :no_pass, :untried, :passed]) == Tally { passed: 2, tested: 3 }

test "partners passed decide the rank, then partners tested, and a tie is shared" {
  field =
    [(1, 5), (2, 2), (2, 3), (2, 2), (0, 0)].map(((passed, tested)) => Tally { passed, tested })
  expect field.map(own => rank(own, field)) == [4, 2, 1, 2, 5]
}
