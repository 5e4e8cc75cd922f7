// What the settled results say about whose fault a failure is.
import ../share/sheets { Mark, Sheet, Step }
import ../share/sides { Pair, Side }

// The result that scores for a pairing now. One that a retest has replaced is no evidence.
pub data Finding { pair: Pair, sheet: Sheet }

// The findings in which one machine has failed a step, and those in which it has passed it.
pub data Evidence { side: Side, step: Step, failures: List<Finding>, passes: List<Finding> }

pub fn evidence(findings: [Finding], side: Side, code: Str, step: Step) -> Evidence {
  own = findings.filter(it => it.pair.machine(side) == code)
  Evidence {
    side,
    step,
    failures: own.filter(it => it.sheet.mark(step) is :failed),
    passes: own.filter(it => it.sheet.mark(step) is :passed),
  }
}

// One failure could be either side's. A second, with another partner, points at this machine.
pub fn Evidence.follows_machine(self) -> Bool { @failures.size >= 2 }

// The machine's own builds on which it has passed a step, and those on which it has failed it.
pub data ChangeOfBuild { passed_on: List<Int>, failed_on: List<Int> }

// Where a card says to look for the fault.
pub type Advice =
  | partners                        // One build has both passed the step and failed it.
  | change_of_build(ChangeOfBuild)  // It has passed, but on no build that failed.
  | machine                         // It has no pass, even with a partner that works elsewhere.
  | either_side                     // It has no pass, and nor has any of those partners.

// `has_working_partner` says whether a partner in one of the failures has a pass on the board.
pub fn Evidence.advice(self, has_working_partner: Bool) -> Advice {
  (passed_on, failed_on) = (builds_in(@passes, @side), builds_in(@failures, @side))
  if passed_on.is_empty() {
    return if has_working_partner { :machine } else { :either_side }
  }

  // A pass only speaks for the build that earned it, so it can't put another build's failures down
  // to the partners.
  if passed_on.any(build => failed_on.has(build)) { return :partners }
  :change_of_build(ChangeOfBuild { passed_on, failed_on })
}

// Each is listed once, and the oldest comes first.
fn builds_in(findings: [Finding], side: Side) -> List<Int> {
  claim every build: Int {
    result.has(build) == any it in findings { it.sheet.builds.of(side) == build }
  }

  Set.of(findings.map(it => it.sheet.builds.of(side))).into_list().sorted()
}

pub proof fn advice_follows_the_builds(
  findings: [Finding],
  side: Side,
  code: Str,
  step: Step,
  has_working_partner: Bool,
) {
  spec advice = evidence(findings, side, code, step).advice(has_working_partner)
  spec has_passed = any build: Int { is_marked(findings, side, code, step, :passed, build) }
  spec did_both_on_one = any build: Int {
    is_marked(findings, side, code, step, :passed, build)
      and is_marked(findings, side, code, step, :failed, build)
  }

  // The partners are suspected just when one build has both passed and failed.
  claim (advice is :partners) == did_both_on_one

  // The build is suspected just when the machine has passed, but never on a build that failed.
  claim (advice is :change_of_build(_)) == (has_passed and not did_both_on_one)

  // It names every build that passed or failed, and no other.
  claim if advice is :change_of_build(change) {
    every build: Int {
      change.passed_on.has(build) == is_marked(findings, side, code, step, :passed, build)
        and change.failed_on.has(build) == is_marked(findings, side, code, step, :failed, build)
    }
  }

  spec gathered = evidence(findings, side, code, step)
  prove every build: Int {
    builds_in(gathered.passes, side).has(build)
      == is_marked(findings, side, code, step, :passed, build)
  }

  prove every build: Int {
    builds_in(gathered.failures, side).has(build)
      == is_marked(findings, side, code, step, :failed, build)
  }
}

spec fn is_marked(
  findings: [Finding],
  side: Side,
  code: Str,
  step: Step,
  mark: Mark,
  build: Int,
) -> Bool {
  any it in findings {
    it.pair.machine(side) == code
      and it.sheet.mark(step) == mark
      and it.sheet.builds.of(side) == build
  }
}
