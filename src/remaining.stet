// Why there's nothing to propose. A pairing *remains* if it's untried, due a retest or being
// signed.
import ../share/progress { Progress }
import ./fixtures { Fixture }
import ./obstacles { Holdup }
import ./state { Round }

pub data HoldupCount { key holdup: Holdup, count: Int }

// Counts the pairings that remain, and omits zeros. This is only for a proposal that has no pairs,
// since it takes any that could have been proposed to have been left out.
pub fn tallies(grid: [Fixture], current: Round?) -> List<HoldupCount> {
  // An organizer could close the event on hearing that no test remains.
  claim result.is_empty() == every fixture in grid { not remains(fixture.progress) }

  // Each is counted once.
  claim result.sum(it => it.count) == grid.count(it => remains(it.progress))

  holdups = grid.filter_map(it => obstacles.holdup(it, current))
  prove holdups.size == grid.count(it => remains(it.progress))
  proof each_has_one_kind(holdups)
  counted =
    Holdup.all.map(holdup => HoldupCount { holdup, count: holdups.count(it => it == holdup) })
  prove counted.sum(it => it.count) == holdups.size
  counted.filter(it => it.count > 0)
}

pub spec fn remains(progress: Progress) -> Bool {
  progress.outcome is :untried or progress.is_retest_due or progress.is_unsettled
}

proof fn each_has_one_kind(holdups: [Holdup]) {
  claim holdups.size
    == holdups.count(it => it == :being_signed)
      + holdups.count(it => it == :not_ready)
      + holdups.count(it => it == :awaited)
      + holdups.count(it => it == :left_out)

  if not holdups.is_empty() { each_has_one_kind(holdups[1..]) }
}
