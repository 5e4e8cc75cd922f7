import random

fn passed(vehicle: Str, charger: Str, minute: Int) -> Verdict {
  Verdict {
    pair: Pair { vehicle, charger },
    is_pass: true,
    settled_at: Moment.epoch() + 1m * minute,
  }
}

fn failed(vehicle: Str, charger: Str, minute: Int) -> Verdict {
  Verdict { ..passed(vehicle, charger, minute), is_pass: false }
}

const vehicles: List<Text> = ["V1", "V2", "V3", "V10"]
const chargers: List<Text> = ["C1", "C2", "C3"]

fn doubt(verdicts: [Verdict], vehicle: Str, charger: Str) -> Doubt? {
  survey(verdicts, vehicles + chargers).doubt_for(Pair { vehicle, charger })
}

const one_failure: List<Verdict> = [failed("V1", "C1", 5), passed("V2", "C2", 5)]

test "either side of a lone failure is cross-checked against a partner that's known to work" {
  expect doubt(one_failure, "V1", "C2") == Doubt { suspect: "V1", failure: one_failure[0].pair }
  expect doubt(one_failure, "V2", "C1")?.suspect == "C1"
  expect doubt(one_failure, "V1", "C3") is none
}

test "a failure needs no cross-check once either of the two has had another" {
  second = each(failed("V1", "C3", 6), failed("V3", "C1", 6))
  expect doubt(one_failure + [second], "V1", "C2") is none
}

test "a failure is recent only if it was settled strictly after the machine's latest pass" {
  minute = each(4, 5, 6)
  expect (doubt(one_failure + [passed("V1", "C3", minute)], "V1", "C2") is not none) == (minute < 5)
  expect (doubt(one_failure + [failed("V3", "C2", minute)], "V1", "C2") is none) == (minute > 5)
}

fn involves(verdict: Verdict, code: Str) -> Bool {
  verdict.pair.vehicle == code or verdict.pair.charger == code
}

fn is_recent_failure(verdicts: [Verdict], failure: Verdict, code: Str) -> Bool {
  involves(failure, code)
    and not failure.is_pass
    and not verdicts.any(
      it => involves(it, code) and it.is_pass and it.settled_at >= failure.settled_at
    )
}

fn recent_count(verdicts: [Verdict], code: Str) -> Int {
  verdicts.count(it => is_recent_failure(verdicts, it, code))
}

// Every doubt that NOTES.md says this pair would help to settle.
fn open_doubts(verdicts: [Verdict], pair: Pair) -> List<Doubt> {
  var doubts = List<Doubt>()
  for failure in verdicts {
    for (suspect, rival, reference) in [
      (pair.vehicle, failure.pair.charger, pair.charger),
      (pair.charger, failure.pair.vehicle, pair.vehicle),
    ] {
      is_due = is_recent_failure(verdicts, failure, suspect)
        and recent_count(verdicts, suspect) == 1
        and recent_count(verdicts, rival) < 2
      is_known_good = verdicts.any(it => involves(it, reference) and it.is_pass)
        and recent_count(verdicts, reference) == 0
      if is_due and is_known_good { doubts.push(Doubt { suspect, failure: failure.pair }) }
    }
  }

  doubts
}

// There are few minutes to draw from, so that results often tie.
test "an untried pair is a cross-check just when it would help to explain a failure" (seed: u32) {
  var rng = random.new(seed), verdicts = List<Verdict>(), untried = List<Pair>()
  for vehicle in vehicles {
    for charger in chargers {
      match rng.below(4) {
        0 => verdicts.push(passed(vehicle, charger, rng.below(4)))
        1 => verdicts.push(failed(vehicle, charger, rng.below(4)))
        else => untried.push(Pair { vehicle, charger })
      }
    }
  }

  for pair in untried {
    doubts = open_doubts(verdicts, pair)
    expect doubts.size <= 1 and doubt(verdicts, pair.vehicle, pair.charger) == doubts.first()
  }
}
