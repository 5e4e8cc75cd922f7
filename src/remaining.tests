// What a proposal says when it has no pairs.
import test_tabs { BrowserTab, css }
import server/scenarios
import ../share/sheets { clean_pass }
import ../share/sides { Pair }
import ./machines
import ./main { play }
import ./yard

with scenarios, test_tabs

const none_remains = "There's nothing to pair, and no test remains."
const some_remain = "There's nothing to pair now, but there are tests that remain:"

fn explanation(tab: BrowserTab) -> List<Text> { tab.texts(css("p.empty, .empty p, .empty li")) }

fn reloaded(tab: BrowserTab) -> List<Text> {
  tab.reload()
  explanation(tab)
}

test "an empty proposal gives the first reason why the last pairing remains, or says none does" {
  set_time_limit(2m)
  play(() => {
    cast = yard.set_up()
    flo = yard.engineer(cast.organizer, "flo", :charger, "Flint", "Flash")
    for operator in [cast.cy, cast.di, flo] { yard.agree(cast.ann, operator, clean_pass) }
    for operator in [cast.di, flo] { yard.agree(cast.bo, operator, clean_pass) }
    yard.publish(cast.organizer, [(2, 1)])
    tab = cast.organizer.open_tab("/rounds/next")
    expect explanation(tab) == [some_remain, "The current round is still waiting for 1 pairing."]

    (v2_c1, not_ready) =
      (Pair { vehicle: "V2", charger: "C1" }, "1 pairing has a machine that isn't ready.")
    cast.cy.send(Server.machines.set_ready("C1", false))
    expect reloaded(tab) == [some_remain, not_ready]
    yard.sign(cast.bo, :submitted(clean_pass), pair: v2_c1)
    expect reloaded(tab) == [some_remain, "1 pairing has a result that's being signed."]
    yard.sign(cast.cy, :confirmed(0), pair: v2_c1)
    expect reloaded(tab) == [none_remains]
    yard.sign(cast.bo, :asked_for_retest("New firmware"), pair: v2_c1)
    expect reloaded(tab) == [some_remain, not_ready]
  })
}

test "an empty proposal counts what was left out, which the organizer can bring back" {
  play(() => {
    cast = yard.set_up()
    cast.bo.send(Server.machines.set_ready("V2", false))
    yard.sign(cast.ann, :submitted(clean_pass))
    tab = cast.organizer.open_tab("/rounds/next")
    expect tab.texts(css(".fixtures .code")) == ["V1", "C2"]
    tab.click("Leave out V1 with C2")
    expect explanation(tab) == [
      some_remain,
      "1 pairing has a result that's being signed.",
      "2 pairings have a machine that isn't ready.",
      "1 pairing was left out of this proposal.",
    ]
    tab.click("Undo my changes")
    expect tab.texts(css(".fixtures .code")) == ["V1", "C2"] and explanation(tab).is_empty()
  })
}
