// What the settled results say about whose fault a failure is.
import ../share/sheets { Mark, Sheet, Step }
import ../share/sides { Pair }

// The result that scores for a pairing now. One that a retest has replaced is no evidence.
pub data Finding { pair: Pair, sheet: Sheet }

// The partners with which one machine has failed a step, and those with which it has passed it.
pub data Evidence { step: Step, failed_with: List<Text>, passed_with: List<Text> }

pub fn evidence(findings: [Finding], code: Str, step: Step) -> Evidence {
  Evidence {
    step,
    failed_with: partners(findings, code, step, :failed),
    passed_with: partners(findings, code, step, :passed),
  }
}

fn partners(findings: [Finding], code: Str, step: Step, mark: Mark) -> List<Text> {
  findings
    .filter(it => it.pair.has(code) and it.sheet.mark(step) == mark)
    .map(it => it.pair.partner_of(code))
}

// One failure could be either side's. A second, with another partner, points at this machine.
pub fn Evidence.follows_machine(self) -> Bool { @failed_with.size >= 2 }
