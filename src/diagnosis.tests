import ../share/sheets { clean_pass }
import ./history { tripped }

fn found(vehicle: Str, charger: Str, sheet: Sheet) -> Finding {
  Finding { pair: Pair { vehicle, charger }, sheet }
}

const one_failure: List<Finding> = [found("V1", "C1", tripped), found("V2", "C2", clean_pass)]
const v1_c2 = Pair { vehicle: "V1", charger: "C2" }

test "either side of a lone failure is cross-checked against a partner that's known to work" {
  expect cross_check(one_failure, v1_c2)
    == CrossCheck { suspect: "V1", step: :powered, rival: "C1" }
  expect cross_check(one_failure, Pair { vehicle: "V2", charger: "C1" })?.suspect == "C1"
  expect cross_check(one_failure, Pair { vehicle: "V1", charger: "C3" }) is none
}

test "a failure needs no cross-check once it follows one of the two" {
  second = each(found("V1", "C3", tripped), found("V3", "C1", tripped))
  expect cross_check(one_failure + [second], v1_c2) is none
}

test "a partner that has failed the step, or never reached it, would show nothing" {
  expect cross_check(one_failure + [found("V3", "C2", tripped)], v1_c2) is none
  unreached = found("V2", "C2", sheets.ended_at(:connected, "No pilot signal"))
  expect cross_check([one_failure[0], unreached], v1_c2)?.step != :powered
}
