import random
import ../share/sheets { clean_pass }
import ./history { by_charger, by_referee, by_vehicle }
import ./yard { tripped }

// The moves of the vehicle's engineer, the charger's and a referee.
fn offered(entries: [Entry]) -> Text {
  everyone = [
    open_to(entries, "ann", :vehicle),
    open_to(entries, "cy", :charger),
    open_to(entries, "rita", none),
  ]
  everyone.map(own => own.map(move => Text(move.name)).join(" ")).join(" / ")
}

test "each person has the right moves at each stage" {
  var entries = List<Entry>()
  expect offered(entries) == "submit / submit / "
  entries.push(by_vehicle(:submitted(clean_pass)))
  expect offered(entries) == "submit withdraw call_referee / dispute confirm / "
  entries.push(by_vehicle(:called_referee))
  expect offered(entries) == "submit withdraw / dispute confirm / rule void"
  entries.push(by_charger(:disputed(tripped)))
  expect offered(entries) == "submit confirm withdraw / submit confirm withdraw / rule void"
  expect offered(entries + [by_referee(:voided("Wrong bay"))]) == "submit / submit / "
  expect offered(entries + [by_vehicle(:withdrew)])
    == "dispute confirm / submit withdraw call_referee / "
  entries.push(by_referee(:ruled(tripped)))
  expect offered(entries) == "ask_for_retest / ask_for_retest / "
  entries.push(by_charger(:asked_for_retest("New fuse")))
  expect offered(entries) == "submit / submit cancel_retest / "
  entries.push(by_charger(:canceled_retest))
  expect offered(entries) == "ask_for_retest / ask_for_retest / "
}

test "only the side that called a referee can take the call back" {
  called: List<Entry> = [
    by_vehicle(:submitted(tripped)),
    by_vehicle(:called_referee),
    by_charger(:disputed(clean_pass)),
  ]
  expect open_to(called + [by_charger(:withdrew)], "rita", none) == [:rule, :void]
  expect open_to(called + [by_vehicle(:withdrew)], "rita", none).is_empty()
}

test "someone who has signed for one side has no other part in the pairing" {
  dispute = [by_vehicle(:submitted(clean_pass)), by_charger(:disputed(tripped))]
  expect open_to(dispute, "ann", :charger).is_empty() and open_to(dispute, "ann", none).is_empty()
}

test "a dispute, a ruling and a retest each need a reason" {
  var entries: List<Entry> = [by_vehicle(:submitted(tripped)), by_vehicle(:called_referee)]
  expect refusal(entries, by_charger(:disputed(clean_pass)))
    == "Say in the notes what you saw differently."
  expect refusal(entries, by_charger(:disputed(tripped)))
    == "That's the same as their version. Confirm it instead."
  expect refusal(entries, by_referee(:ruled(clean_pass)))
    == "Give the reason for your ruling in the notes."
  expect refusal(entries, by_referee(:voided(" "))) == "Say why the test is void."
  entries.push(by_charger(:confirmed(0)))
  expect refusal(entries, by_vehicle(:asked_for_retest("")))
    == "Say what has been fixed or changed."
}

// The entry that someone would sign to make this move now.
fn attempt(entries: [Entry], side: Side?, move: Move) -> Entry {
  act: Act = match move {
    :submit => :submitted(clean_pass)
    :dispute => :disputed(tripped)
    :confirm => :confirmed(
      history.status_of(entries).open.version((side else :vehicle).other())?.position else 0
    )
    :withdraw => :withdrew
    :call_referee => :called_referee
    :ask_for_retest => :asked_for_retest("Fixed")
    :cancel_retest => :canceled_retest
    :rule => :ruled(tripped)
    :void => :voided("Rerun")
  }

  Entry { person: side?.name else "referee", side, at: Moment.epoch(), act }
}

test "no pairing gets stuck, and an accepted confirmation always scores" (
  tries: List<(Side?, Move)>,
) {
  var entries = List<Entry>()
  for (side, move) in tries {
    entry = attempt(entries, side, move)
    if refusal(entries, entry) is not none { continue }
    entries.push(entry)
    if move is :confirm {
      expect history.status_of(entries).score?.position == entries.size - 1
    }

    expect Side.all.all(own => not open_to(entries, own.name, own).is_empty())
  }
}

// A history is saved whole, and with the longest notes the server can't add to one of some 8,000
// entries. This leaves a wide margin.
const longest_safe_history = 1_000

test "a side can't correct its version until there's no room for an answer" {
  var entries = List<Entry>()
  correction = by_vehicle(:submitted(tripped))
  while refusal(entries, correction) is none {
    entries.push(correction)
    expect entries.size < longest_safe_history
  }

  expect open_to(entries, "cy", :charger) == [:dispute, :confirm]
}

test "a pairing has room for a disputed retest every half hour of two long days" {
  var entries: List<Entry> = [by_vehicle(:submitted(tripped)), by_charger(:confirmed(0))]
  for _ in 0..48 {
    for entry in [
      by_vehicle(:asked_for_retest("New firmware")),
      by_vehicle(:submitted(tripped)),
      by_vehicle(:submitted(clean_pass)),
      by_vehicle(:called_referee),
      by_charger(:disputed(tripped)),
      by_referee(:ruled(tripped)),
    ] {
      expect refusal(entries, entry) is none
      entries.push(entry)
    }
  }
}

// Each seed picks some moves for each party, and they keep making those for as long as they can.
test "no way of signing fills a history, and a test that's left open can still be settled" (
  seed: u32,
) {
  set_time_limit(2m)
  var rng = random.new(seed), habits = List<(Side?, Move)>(), entries = List<Entry>()
  for side in [some(Side.vehicle), some(Side.charger), none] {
    for move in Move.all {
      if rng.below(2) == 0 { habits.push((side, move)) }
    }
  }

  loop {
    rng.shuffle(edit habits)
    (side, move) =
      habits.first_where(it => refusal(entries, attempt(entries, it.0, it.1)) is none) else break
    entries.push(attempt(entries, side, move))
    expect entries.size < longest_safe_history
  }

  open = history.status_of(entries).open
  for side in Side.all.filter(it => open.version(it) is not none) {
    expect refusal(entries, attempt(entries, side.other(), :confirm)) is none
    expect open_to(entries, "referee", none).has(:rule)
      or open_to(entries, side.name, side).has(:call_referee)
  }
}
