import ../share/sheets { clean_pass }
import ./yard { lock_stuck, tripped }

pub fn by_vehicle(act: Act, person: Str = "ann") -> Entry {
  Entry { person, side: :vehicle, at: Moment.epoch(), act }
}

pub fn by_charger(act: Act, person: Str = "cy") -> Entry {
  Entry { person, side: :charger, at: Moment.epoch(), act }
}

pub fn by_referee(act: Act, person: Str = "rita") -> Entry {
  Entry { person, side: none, at: Moment.epoch(), act }
}

fn scored(entries: [Entry]) -> Sheet? { status_of(entries).score?.sheet }

test "a result scores once the other side confirms it" {
  submitted = by_vehicle(:submitted(clean_pass))
  expect scored([submitted]) is none
  expect scored([submitted, by_vehicle(:confirmed(0), person: "amy")]) is none
  expect scored([submitted, by_charger(:confirmed(0), person: "ann")]) is none
  expect scored([submitted, by_charger(:confirmed(0))]) == clean_pass
}

test "a version that was replaced, withdrawn or voided can't be confirmed" {
  between = each(by_vehicle(:submitted(tripped)), by_vehicle(:withdrew), by_referee(:voided("No")))
  expect scored([by_vehicle(:submitted(clean_pass)), between, by_charger(:confirmed(0))]) is none
}

test "a version can't be confirmed once its test has been settled some other way" {
  dispute: List<Entry> = [by_vehicle(:submitted(clean_pass)), by_charger(:disputed(tripped))]
  settled = dispute + [each(by_referee(:ruled(tripped)), by_vehicle(:confirmed(1)))]
  expect scored(settled + [by_charger(:confirmed(0))]) == tripped
}

test "a dispute ends when either side gives way, or a referee rules" {
  dispute: List<Entry> = [by_vehicle(:submitted(clean_pass)), by_charger(:disputed(tripped))]
  expect scored(dispute) is none
  expect scored(dispute + [by_vehicle(:confirmed(1))]) == tripped
  expect scored(dispute + [by_charger(:confirmed(0))]) == clean_pass
  expect scored(dispute + [by_referee(:ruled(lock_stuck))]) == lock_stuck
  expect scored(dispute + [by_vehicle(:ruled(clean_pass))]) is none
}

test "a pass stands until a retest is confirmed, even if that's a failure" {
  retested: List<Entry> = [
    by_vehicle(:submitted(clean_pass)),
    by_charger(:confirmed(0)),
    by_charger(:asked_for_retest("New firmware")),
    by_charger(:submitted(tripped)),
  ]
  expect scored(retested) == clean_pass
  expect status_of(retested + [by_vehicle(:confirmed(3))])
    == Status { score: Score { position: 4, sheet: tripped } }
}
