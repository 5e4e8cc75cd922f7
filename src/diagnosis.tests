import random
import ../share/sheets { clean_pass }
import ./history { tripped }

fn found(vehicle: Str, charger: Str, sheet: Sheet) -> Finding {
  Finding { pair: Pair { vehicle, charger }, sheet }
}

const one_failure: List<Finding> = [found("V1", "C1", tripped), found("V2", "C2", clean_pass)]
const v1_c2 = Pair { vehicle: "V1", charger: "C2" }

test "either side of a lone failure is cross-checked against a partner that's known to work" {
  expect cross_check(one_failure, v1_c2)
    == CrossCheck { suspect: "V1", step: :powered, rival: "C1" }
  expect cross_check(one_failure, Pair { vehicle: "V2", charger: "C1" })?.suspect == "C1"
  expect cross_check(one_failure, Pair { vehicle: "V1", charger: "C3" }) is none
}

test "a failure needs no cross-check once it follows one of the two" {
  second = each(found("V1", "C3", tripped), found("V3", "C1", tripped))
  expect cross_check(one_failure + [second], v1_c2) is none
}

test "a partner that has failed the step, or never reached it, would show nothing" {
  expect cross_check(one_failure + [found("V3", "C2", tripped)], v1_c2) is none
  unreached = found("V2", "C2", sheets.ended_at(:connected, "No pilot signal"))
  expect cross_check([one_failure[0], unreached], v1_c2)?.step != :powered
}

// How many of a machine's results have this mark for this step.
fn times(findings: [Finding], code: Str, step: Step, mark: Mark) -> Int {
  findings.count(
    it => (it.pair.vehicle == code or it.pair.charger == code) and it.sheet.mark(step) == mark
  )
}

// Every question that README.md says this pair would help to answer.
fn open_questions(findings: [Finding], pair: Pair) -> List<CrossCheck> {
  var questions = List<CrossCheck>()
  for Finding { pair: met, sheet } in findings {
    for step in Step.all.filter(it => sheet.mark(it) is :failed) {
      is_unexplained = times(findings, met.vehicle, step, :failed) == 1
        and times(findings, met.charger, step, :failed) == 1
      for (suspect, rival, reference) in [
        (met.vehicle, met.charger, pair.charger),
        (met.charger, met.vehicle, pair.vehicle),
      ] {
        is_known_good = times(findings, reference, step, :passed) > 0
          and times(findings, reference, step, :failed) == 0
        if is_unexplained
            and is_known_good
            and (suspect == pair.vehicle or suspect == pair.charger) {
          questions.push(CrossCheck { suspect, step, rival })
        }
      }
    }
  }

  questions
}

test "an untried pair is a cross-check just when it would help to explain a failure" (seed: u32) {
  var rng = random.new(seed), findings = List<Finding>(), untried = List<Pair>()
  outcomes = [clean_pass, clean_pass, tripped, sheets.ended_at(:authorized, "No contract")]
  for vehicle in ["V1", "V2", "V3", "V4"] {
    for charger in ["C1", "C2", "C3"] {
      if outcomes.get(rng.below(2 * outcomes.size)) is some(sheet) {
        findings.push(found(vehicle, charger, sheet))
      } else {
        untried.push(Pair { vehicle, charger })
      }
    }
  }

  for pair in untried {
    questions = open_questions(findings, pair)
    if cross_check(findings, pair) is some(question) {
      expect questions.has(question)
    } else {
      expect questions.is_empty()
    }
  }
}
