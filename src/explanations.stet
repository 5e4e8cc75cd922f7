// What the officials are told about each pair on offer for a round.
import ../share/builds { Build }
import ../share/sheets { Step }
import ../share/sides { Pair, Side }
import ./access { Viewer }
import ./faults
import ./planner { Candidate }
import ./state { State }

// A machine that has a later build than the one that failed.
pub data Mended { code: Text, latest: Build }

// `step` is the first that `suspect` failed with `rival`.
pub data CrossCheck { suspect: Text, step: Step, rival: Text }

pub type Explanation = fix_check(List<Mended>) | cross_check(CrossCheck) | untried | retest

// A cross-check's has the step that failed, which had no part in the choice.
pub fn of(db: State, official: Viewer, offered: Candidate) -> Explanation {
  match offered.reason {
    :fix_check => :fix_check(mended(db, offered.pair))
    :cross_check(doubt) => {
      step = faults.finding(db, official, doubt.failure)?.sheet.failed_steps().first()
        else panic("a sheet that isn't a pass can only be signed with a failed step")
      :cross_check(CrossCheck {
        suspect: doubt.suspect,
        step,
        rival: doubt.failure.partner_of(doubt.suspect),
      })
    }
    :untried => :untried
    :retest => :retest
  }
}

fn mended(db: State, pair: Pair) -> List<Mended> {
  tested = access.progress_of(db, pair).builds else panic("a fix check has a score")
  Side.all.filter_map(side => {
    code = pair.machine(side)
    latest = db.builds_of(code).last() else never
    if latest.number > tested.of(side) { Mended { code, latest } } else { none }
  })
}
