// What a proposal says when it has no pairs.
import random
import test_tabs { BrowserTab, css }
import server/scenarios
import ../share/sheets { clean_pass }
import ../share/sides { Pair }
import ./machines
import ./main { play }
import ./rounds
import ./yard

with scenarios, test_tabs

const none_remains = "There's nothing to pair, and no test remains."
const some_remain = "There's nothing to pair now, but there are tests that remain:"

fn explanation(tab: BrowserTab) -> List<Text> { tab.texts(css("p.empty, .empty p, .empty li")) }

fn reloaded(tab: BrowserTab) -> List<Text> {
  tab.reload()
  explanation(tab)
}

test "an empty proposal gives the first reason why the last pairing remains, or says none does" {
  set_time_limit(2m)
  play(() => {
    cast = yard.set_up()
    flo = yard.engineer(cast.organizer, "flo", :charger, "Flint", "Flash")
    for operator in [cast.cy, cast.di, flo] { yard.agree(cast.ann, operator, clean_pass) }
    for operator in [cast.di, flo] { yard.agree(cast.bo, operator, clean_pass) }
    yard.publish(cast.organizer, [(2, 1)])
    tab = cast.organizer.open_tab("/rounds/next")
    expect explanation(tab) == [some_remain, "The current round is still waiting for 1 pairing."]

    (v2_c1, not_ready) =
      (Pair { vehicle: "V2", charger: "C1" }, "1 pairing has a machine that isn't ready.")
    cast.cy.send(Server.machines.set_ready("C1", false))
    expect reloaded(tab) == [some_remain, not_ready]
    yard.sign(cast.bo, :submitted(clean_pass), pair: v2_c1)
    expect reloaded(tab) == [some_remain, "1 pairing has a result that's being signed."]
    yard.sign(cast.cy, :confirmed(0), pair: v2_c1)
    expect reloaded(tab) == [none_remains]
    yard.sign(cast.bo, :asked_for_retest("New firmware"), pair: v2_c1)
    expect reloaded(tab) == [some_remain, not_ready]
  })
}

test "an empty proposal counts what was left out, which the organizer can bring back" {
  play(() => {
    cast = yard.set_up()
    cast.bo.send(Server.machines.set_ready("V2", false))
    yard.sign(cast.ann, :submitted(clean_pass))
    tab = cast.organizer.open_tab("/rounds/next")
    expect tab.texts(css(".fixtures .code")) == ["V1", "C2"]
    tab.click("Leave out V1 with C2")
    expect explanation(tab) == [
      some_remain,
      "1 pairing has a result that's being signed.",
      "2 pairings have a machine that isn't ready.",
      "1 pairing was left out of this proposal.",
    ]
    tab.click("Undo my changes")
    expect tab.texts(css(".fixtures .code")) == ["V1", "C2"] and explanation(tab).is_empty()
  })
}

// Where a pairing stands, as the test below keeps count of it.
type Stage = untried | being_signed | settled | retest_due

data Meeting { pair: Pair, stage: Stage = :untried, is_awaited: Bool = false }

// How many remain for each reason, in order, once all that could be run have been left out.
fn counts_for(meetings: [Meeting], resting: Set<Text>) -> List<Int> {
  var counts = List.filled(4, 0)
  for Meeting { pair, stage, is_awaited } in meetings {
    if stage is :settled { continue }
    is_resting = resting.has(pair.vehicle) or resting.has(pair.charger)
    counts[[stage is :being_signed, is_resting, is_awaited, true].find(true) else never] += 1
  }

  counts
}

const reasons: List<Text> = ["being signed", "isn't ready", "still waiting", "left out"]

test "whatever has happened, an empty proposal accounts for each pairing that remains" {
  set_time_limit(3m)
  play(() => {
    cast = yard.set_up()
    (office, drivers, operators) = (cast.organizer, [cast.ann, cast.bo], [cast.cy, cast.di])
    var meetings = List.filled_by(4, i => Meeting {
      pair: Pair { vehicle: "V{i / 2 + 1}", charger: "C{i % 2 + 1}" },
    })

    var rng = random.new(1), resting = Set<Text>(), reasons_seen = Set<Text>()
    tab = office.open_tab("/rounds/next")
    for _ in 0..50 {
      scenarios.wait(1m)
      at = rng.below(4)
      (driver, operator, Meeting { pair, stage, .. }) =
        (drivers[at / 2], operators[at % 2], copy meetings[at])
      match rng.below(6) {
        0 => {
          code = pair.machine(rng.choice(sides.Side.all) else never)
          office.send(Server.machines.set_ready(code, resting.has(code)))
          if resting.has(code) { _ = resting.swap_remove(code) } else { _ = resting.add(code) }
        }
        1 => {
          plan = office.send(Server.rounds.propose([], [])).plan
          if plan.pairs.is_empty() { continue }
          office.send(yard.publishing(plan.number, plan.pairs))
          for edit meeting in meetings { meeting.is_awaited = plan.pairs.has(meeting.pair) }
        }
        _ if stage is :being_signed => {
          yard.confirm(operator, pair)
          meetings[at] = Meeting { pair, stage: :settled }
        }
        _ if stage is :settled => {
          yard.sign(driver, :asked_for_retest("Again"), pair: pair)
          meetings[at].stage = :retest_due
        }
        else => {
          sheet = rng.choice([clean_pass, yard.refused_contract]) else never
          yard.sign(driver, :submitted(sheet), pair: pair)
          meetings[at].stage = :being_signed
        }
      }

      tab.reload()
      while tab.texts(css(".fixtures .code")) is [vehicle, charger, ..] {
        tab.click("Leave out {vehicle} with {charger}")
      }

      (counts, said) = (counts_for(meetings, resting), explanation(tab))
      expect said[0] == if counts.sum() == 0 { none_remains } else { some_remain }
      expect said.size == 1 + counts.count(it => it > 0)
      for i, reason in reasons {
        if counts[i] == 0 { continue }
        reasons_seen.add(reason)
        expect said.any(it => it.contains(reason) and it.contains("{counts[i]} pairing"))
      }
    }

    expect reasons_seen.size == 4
  })
}
