import calls
import random
import test_tabs { BrowserTab, css }
import server/scenarios
import ../share/sheets { clean_pass }
import ./main { play }
import ./yard { lock_stuck, no_signal, tripped }
import ./fixes

with scenarios

test "a failure that follows a machine is shown to its team and the officials alone"
    with test_tabs {
  play(() => {
    cast = yard.set_up()
    yard.agree(cast.ann, cast.cy, tripped)
    yard.agree(cast.ann, cast.di, tripped)
    tab = cast.ann.open_tab("/faults")
    expect tab.texts(css(".fault h2")) == ["V1 failed to deliver power with 2 of 2 chargers"]
    expect tab.screen().contains("could still be theirs")

    yard.agree(cast.bo, cast.di, clean_pass)
    tab.reload()
    expect tab.screen().contains("probably its own")
    expect tab.texts(css(".fault li:has(.badge) a")) == ["C2 Dock"]
    expect cast.referee.send(Server.faults.list()).size == 1
    for outsider in [cast.bo, cast.cy, cast.observer] {
      expect outsider.send(Server.faults.list()).is_empty()
    }
  })
}

test "a charger that fails with only some vehicles isn't blamed outright" with test_tabs {
  play(() => {
    cast = yard.set_up()
    yard.agree(cast.ann, cast.cy, tripped)
    yard.agree(cast.bo, cast.cy, tripped)
    yard.agree(yard.engineer(cast.organizer, "ed", :vehicle, "Elm", "Estate"), cast.cy, clean_pass)
    tab = cast.cy.open_tab("/")
    expect tab.is_visible("C1 failed to deliver power with 2 of 3 vehicles.")
    tab.click(css(".fault-alert"))
    expect tab.screen().contains("C1 passed this step with V3")
  })
}

test "each step that follows a machine has a card, which counts only the partners that reached it"
    with test_tabs {
  play(() => {
    tab = yard.field_with_two_faults().cast.ann.open_tab("/faults")
    advice = "None of these partners has a pass on the board, so the fault could still be theirs."
    expect tab.texts(css(".fault hgroup > *")) == [
      "V1 failed to deliver power with 2 of 2 chargers",
      advice,
      "V1 failed to release the plug with 2 of 2 chargers",
      advice,
    ]
  })
}

test "only settled failures of the same step count, and a retest clears them" {
  play(() => {
    cast = yard.set_up()
    yard.agree(cast.ann, cast.di, tripped)
    yard.sign(cast.ann, :submitted(tripped))
    expect cast.ann.send(Server.faults.list()).is_empty()
    yard.sign(cast.cy, :confirmed(0))
    expect cast.ann.send(Server.faults.list()).size == 1

    yard.sign(cast.ann, :asked_for_retest("New fuse"))
    yard.agree(cast.ann, cast.cy, no_signal)
    expect cast.ann.send(Server.faults.list()).is_empty()
  })
}

// They'd see only their own share of the evidence, and so might blame the vehicle wrongly.
test "a team that met the same failure at both its chargers isn't shown the vehicle's fault" {
  play(() => {
    cast = yard.set_up()
    plate = machines.Nameplate { name: "Column" }
    second = cast.organizer.send(Server.machines.add(yard.team_id(cast.cy), plate))
    for charger in [Text("C1"), second] {
      yard.agree(cast.ann, cast.cy, tripped, pair: yard.v1_with(charger))
    }

    expect cast.ann.send(Server.faults.list()).size == 1
    expect cast.cy.send(Server.faults.list()).is_empty()
  })
}

test "a machine that used to pass a step isn't said never to have passed it" with test_tabs {
  play(() => {
    cast = yard.set_up()
    yard.agree(cast.ann, cast.cy, clean_pass)
    yard.sign(cast.ann, :asked_for_retest("New firmware"))
    for operator in [cast.cy, cast.di] { yard.agree(cast.ann, operator, tripped) }
    yard.agree(cast.bo, cast.di, clean_pass)
    reading = cast.ann.open_tab("/faults").screen()
    expect reading.contains("probably its own") and not reading.contains("never passed")
  })
}

// The evidence is the results that score now, so a reading can't speak for those that they
// replaced.
test "each reading of a fault is true whichever passes a retest has replaced" with test_tabs {
  play(() => {
    cast = yard.set_up()
    works_elsewhere = each(true, false)
    results = [
      (cast.ann, cast.cy, tripped),
      (cast.ann, cast.di, tripped),
      (cast.bo, cast.di, if works_elsewhere { clean_pass } else { lock_stuck }),
    ]
    used_to_pass = each(0..results.size)
    for index, (driver, operator, sheet) in results {
      if index == used_to_pass {
        yard.agree(driver, operator, clean_pass)
        pair = Pair { vehicle: yard.machine_of(driver), charger: yard.machine_of(operator) }
        yard.sign(driver, :asked_for_retest("New firmware"), pair: pair)
      }

      yard.agree(driver, operator, sheet)
    }

    reading = if works_elsewhere {
      "In its latest results, V1 doesn't pass this step even with a partner that works elsewhere. The fault is probably its own."
    } else {
      "None of these partners has a pass on the board, so the fault could still be theirs."
    }

    expect cast.ann.open_tab("/faults").texts(css(".fault hgroup p")) == [reading]
  })
}

fn outdated_on(tab: BrowserTab) -> List<Text> {
  tab.texts(css(".fault li"))
    .filter(it => it.contains("Outdated"))
    .map(it => Text(it.first_bytes(2)))
}

test "a fix that's logged from Faults, on a phone, leaves the fault awaiting retests"
    with test_tabs {
  play(() => {
    cast = yard.troubled_field().cast
    expect not cast.referee.open_tab("/faults").is_visible("Log a fix to V1")
    tab = cast.ann.open_tab("/")
    tab.resize(320, 640)
    tab.click(css(".fault-alert"))
    expect outdated_on(tab).is_empty() and not tab.is_visible("Awaiting retests")
    tab.click("Log a fix to V1")
    tab.type("Build name", "Firmware 2.4")
    tab.type("Notes", yard.fix_notes)
    expect not tab.overflows_horizontally(css("html, dialog"))
    tab.click("Save the fix")
    expect tab.is_visible("Awaiting retests") and outdated_on(tab) == ["C1", "C2"]
    for reader in [cast.ann, cast.referee] {
      expect reader.open_tab("/").count(css(".fault-alert")) == 0
    }
  })
}

// Whether the fault is marked as awaiting retests, and whether it's in the scoreboard's alert.
fn standing_on(tab: BrowserTab) -> (Bool, Bool) {
  tab.visit("/")
  is_alerted = tab.is_visible("V1 failed to authorize with 2 of 2 chargers.")
  tab.visit("/faults")
  expect outdated_on(tab) == ["C1", "C2"]
  (tab.is_visible("Awaiting retests"), is_alerted)
}

test "an outdated fault awaits retests only while each failure has one due or being signed"
    with test_tabs {
  play(() => {
    field = yard.four_by_three()
    (ann, v1_c2) = (field.cast.ann, yard.v1_with("C2"))
    for charger in [1, 2] { field.settle(1, charger, yard.refused_contract) }
    for operator in [field.cast.cy, field.cast.di] {
      basis = fixes.Basis { code: yard.machine_of(operator), build: 1 }
      operator.send(Server.fixes.log(calls.Seen.of(basis), "New display", "It's brighter"))
    }

    tab = ann.open_tab("/")
    alerted = (false, true)
    awaiting = (true, false)
    expect standing_on(tab) == alerted
    yard.sign(ann, :asked_for_retest("Try again"))
    expect standing_on(tab) == alerted
    yard.sign(ann, :asked_for_retest("Try again"), pair: v1_c2)
    expect standing_on(tab) == awaiting
    yard.sign(ann, :submitted(clean_pass))
    expect standing_on(tab) == awaiting
    yard.sign(ann, :canceled_retest, pair: v1_c2)
    expect standing_on(tab) == alerted
  })
}

test "a retest that passes clears the fault, and one that fails puts it back in the alert"
    with test_tabs {
  play(() => {
    field = yard.troubled_field()
    yard.fix(field.cast.ann)
    sheet = each(clean_pass, yard.refused_contract)
    field.settle(1, 1, yard.on_builds(sheet, 2))
    tab = field.cast.ann.open_tab("/")
    if sheet.is_pass() {
      expect field.cast.ann.send(Server.faults.list()).is_empty()
      return
    }

    expect tab.is_visible("V1 failed to authorize with 2 of 3 chargers.")
    tab.click(css(".fault-alert"))
    expect outdated_on(tab) == ["C2"] and not tab.is_visible("Awaiting retests")
  })
}

test "a form for a fix outlasts the fault that it was opened from" with test_tabs {
  play(() => {
    field = yard.troubled_field()
    tab = field.cast.ann.open_tab("/faults")
    tab.click("Log a fix to V1")
    tab.type("Notes", yard.fix_notes)
    yard.sign(field.cast.cy, :asked_for_retest("New roots"))
    field.settle(1, 1, clean_pass)
    scenarios.wait(15s)
    expect tab.count(css(".fault")) == 0 and tab.value("Notes") == yard.fix_notes
  })
}

// The headline of the only card that this person is shown, and its advice.
fn card_on(tab: BrowserTab) -> List<Text> {
  tab.reload()
  tab.texts(css(".fault hgroup > *"))
}

test "a fault that came with a new build isn't blamed on the partners" with test_tabs {
  play(() => {
    field = yard.three_by_three()
    ann = field.cast.ann
    for charger in [2, 3] { field.settle(2, charger, clean_pass) }
    field.settle(1, 1, clean_pass)
    yard.fix(ann)
    for charger in [2, 3] {
      field.settle(1, charger, yard.on_builds(yard.refused_contract, 2))
    }

    tab = ann.open_tab("/faults")
    headline = "V1 failed to authorize with 2 of 3 chargers"
    the_build = "V1 passed this step on build 1 and failed it on build 2, so the change of build may be the cause."
    expect card_on(tab) == [headline, the_build]
    yard.fix(field.cast.cy)
    expect card_on(tab) == [headline, the_build]

    yard.sign(ann, :asked_for_retest("New firmware"))
    field.settle(1, 1, yard.on_builds(lock_stuck, 2, 2))
    the_partners = "V1 passed this step with C1, so look at what the partners below have in common."
    expect card_on(tab) == [headline, the_partners]
    yard.fix(ann)
    expect card_on(tab) == [headline, the_partners]
  })
}

test "a charger's card names its builds, until it has passed and failed on the same one"
    with test_tabs {
  play(() => {
    field = yard.four_by_three()
    cy = field.cast.cy
    for name in ["New lock", "Newer lock"] { yard.fix(cy, name) }
    for build, sheet in [lock_stuck, lock_stuck, clean_pass] {
      field.settle(build + 1, 1, yard.on_builds(sheet, 1, build + 1))
    }

    tab = cy.open_tab("/faults")
    expect card_on(tab) == [
      "C1 failed to release the plug with 2 of 3 vehicles",
      "C1 passed this step on build 3 and failed it on builds 1 and 2, so the change of build may be the cause.",
    ]
    field.settle(4, 1, clean_pass)
    expect card_on(tab) == [
      "C1 failed to release the plug with 2 of 4 vehicles",
      "C1 passed this step with V3, V4, so look at what the partners below have in common.",
    ]
  })
}

// How a set of builds is worded, by its bits.
const build_names: List<Text> = [
  "", "build 1", "build 2", "builds 1 and 2", "build 3", "builds 1 and 3", "builds 2 and 3",
]

// A machine and its three partners each have three builds, and they keep retesting on any of them.
test "whatever scores, a card points at the partners just when one build both passed and failed"
    with test_tabs {
  set_time_limit(2m)
  play(() => {
    field = yard.three_by_three()
    for person in field.drivers + field.operators {
      for name in ["Second", "Third"] { yard.fix(person, name) }
    }

    is_vehicle = each(true, false)
    (engineer, code) = if is_vehicle { (field.cast.ann, "V1") } else { (field.cast.cy, "C1") }
    tab = engineer.open_tab("/faults")
    drawn_from = [tripped, tripped, tripped, clean_pass, lock_stuck, yard.refused_contract]

    // For each partner, the mark for power that scores, and this machine's build in that result.
    var scores = Map<Int, (sheets.Mark, Int)>(), rng = random.new(1), advice_seen = Set<Bool>()
    for _ in 0..50 {
      (partner, own, theirs) = (rng.between(1, 3), rng.between(1, 3), rng.between(1, 3))
      (vehicle, charger) = if is_vehicle { (1, partner) } else { (partner, 1) }
      if scores.has(partner) {
        pair = Pair { vehicle: "V{vehicle}", charger: "C{charger}" }
        yard.sign(engineer, :asked_for_retest("Again"), pair: pair)
      }

      sheet = rng.choice(drawn_from) else never
      signed = if is_vehicle {
        yard.on_builds(sheet, own, theirs)
      } else {
        yard.on_builds(sheet, theirs, own)
      }

      field.settle(vehicle, charger, signed)
      scores[partner] = (sheet.powered, own)

      tab.reload()
      cards = tab.texts(css(".fault hgroup", showing: "failed to deliver power"))
      expect cards.size == if scores.count((_, it) => it.0 is :failed) >= 2 { 1 } else { 0 }
      card = cards.first() else continue
      [passed, failed] = [sheets.Mark.passed, :failed].map(mark => {
        [1, 2, 3].filter(build => scores.values().has((mark, build))).sum(build => 1 << (build - 1))
      }) else never

      on_one_build = (passed & failed) != 0
      expect card.contains("look at what the partners") == on_one_build
      expect card.contains("change of build") == (passed != 0 and not on_one_build)
      if passed == 0 { continue }
      advice_seen.add(on_one_build)
      expect on_one_build
        or card.contains(
          "{code} passed this step on {build_names[passed]} and failed it on {build_names[failed]},"
        )
    }

    expect advice_seen.size == 2
  })
}
