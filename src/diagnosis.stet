// What the settled results say about whose fault a failure is.
import ../share/sheets { Mark, Sheet, Step }
import ../share/sides { Pair, Side }

// The result that scores for a pairing now. One that a retest has replaced is no evidence.
pub data Finding { pair: Pair, sheet: Sheet }

// The partners with which one machine has failed a step, and those with which it has passed it.
pub data Evidence { step: Step, failed_with: List<Text>, passed_with: List<Text> }

pub fn evidence(findings: [Finding], code: Str, step: Step) -> Evidence {
  Evidence {
    step,
    failed_with: partners(findings, code, step, :failed),
    passed_with: partners(findings, code, step, :passed),
  }
}

fn partners(findings: [Finding], code: Str, step: Step, mark: Mark) -> List<Text> {
  findings
    .filter(it => it.pair.has(code) and it.sheet.mark(step) == mark)
    .map(it => it.pair.partner_of(code))
}

// One failure could be either side's. A second, with another partner, points at this machine.
pub fn Evidence.follows_machine(self) -> Bool { @failed_with.size >= 2 }

// The machine's own builds on which it has passed a step, and those on which it has failed it.
pub data ChangeOfBuild { passed_on: List<Int>, failed_on: List<Int> }

// A pass only speaks for the build that earned it, so it can't put another build's failures down
// to the partners.
pub fn change_of_build(findings: [Finding], side: Side, code: Str, step: Step) -> ChangeOfBuild? {
  // The build is suspected just when the machine has passed, but never on a build that failed.
  spec has_passed = any build: Int { is_marked(findings, side, code, step, :passed, build) }
  spec did_both_on_one = any build: Int {
    is_marked(findings, side, code, step, :passed, build)
      and is_marked(findings, side, code, step, :failed, build)
  }

  claim (result is not none) == (has_passed and not did_both_on_one)

  // It names every build that passed or failed, and no other.
  claim if result is some(change) {
    every build: Int {
      change.passed_on.has(build) == is_marked(findings, side, code, step, :passed, build)
        and change.failed_on.has(build) == is_marked(findings, side, code, step, :failed, build)
    }
  }

  passed_on = builds_marked(findings, side, code, step, :passed)
  failed_on = builds_marked(findings, side, code, step, :failed)
  if passed_on.is_empty() or passed_on.any(build => failed_on.has(build)) { return none }
  ChangeOfBuild { passed_on, failed_on }
}

spec fn is_marked(
  findings: [Finding],
  side: Side,
  code: Str,
  step: Step,
  mark: Mark,
  build: Int,
) -> Bool {
  any it in findings {
    it.pair.machine(side) == code
      and it.sheet.mark(step) == mark
      and it.sheet.builds.of(side) == build
  }
}

// Each is listed once, and the oldest comes first.
fn builds_marked(findings: [Finding], side: Side, code: Str, step: Step, mark: Mark) -> List<Int> {
  claim every build: Int {
    result.has(build) == is_marked(findings, side, code, step, mark, build)
  }

  marked = findings.filter(it => it.pair.machine(side) == code and it.sheet.mark(step) == mark)
  Set.of(marked.map(it => it.sheet.builds.of(side))).into_list().sorted()
}
