import test_tabs { BrowserTab, css }
import server/scenarios { becomes_true }
import ../share/sheets { clean_pass }
import ./account { joined }
import ./main { play }
import ./yard { Cast, tripped }

with scenarios

// V1 failed with C1, which is due a retest, and its result with C2 is disputed. V2 passed with C1,
// and failed with C2. C3 has met nobody.
fn morning() -> Cast {
  cast = yard.set_up()
  _ = yard.engineer(cast.organizer, "ed", :charger, "Ember", "Edge")
  yard.agree(cast.ann, cast.cy, tripped)
  yard.sign(cast.ann, :asked_for_retest("New fuse"))
  v1_c2 = Pair { vehicle: "V1", charger: "C2" }
  yard.sign(cast.ann, :submitted(clean_pass), pair: v1_c2)
  yard.sign(cast.di, :disputed(tripped), pair: v1_c2)
  yard.agree(cast.bo, cast.cy, clean_pass)
  yard.agree(cast.bo, cast.di, sheets.Sheet { ..tripped, released: :failed })
  cast
}

fn standings_on(tab: BrowserTab, side: Side) -> List<Text> {
  selector: Text = "#standings-{side.name} td:not(:has(.code)), #standings-{side.name} .code"
  tab.texts(css(selector)).filter(it => not it.is_empty()).chunks(4).map(row => row.join(", "))
}

test "the counts and the standings have only what's settled" with test_tabs {
  play(() => {
    tab = morning().observer.open_tab("/")
    expect tab.texts(css(".stats dd")) == ["3 of 6", "1", "1", "1"]
    expect standings_on(tab, :vehicle) == ["1, V2, 2 of 3, 1", "2, V1, 1 of 3, 0"]
    expect standings_on(tab, :charger)
      == ["1, C1, 2 of 2, 1", "2, C2, 1 of 2, 0", "3, C3, 0 of 2, 0"]
  })
}

test "a square names the failed step only to its two teams and the officials" with test_tabs {
  play(() => {
    cast = morning()
    [outsider, cy, rita] =
      [cast.observer, cast.cy, cast.referee].map(it => it.open_tab("/")) else never
    expect outsider.texts(css(".square > *"))
      == ["No pass", "Retest due", "Being signed", "Passed", "No pass"]
    expect cy.texts(css(".square > *"))
      == ["Power", "Retest due", "Being signed", "Passed", "No pass"]
    expect rita.texts(css(".square > *"))
      == ["Power", "Retest due", "With referee", "Passed", "Power +1"]
    rita.click("V1 with C2: With referee")
    expect rita.address() == "/pairings/V1/C2"
  })
}

test "a partner counts once however often it's retested, and the board follows along"
    with test_tabs {
  play(() => {
    cast = yard.set_up()
    tab = cast.observer.open_tab("/")
    for (sheet, points) in [(clean_pass, 1), (clean_pass, 1), (tripped, 0)] {
      yard.agree(cast.ann, cast.cy, sheet)
      yard.sign(cast.cy, :asked_for_retest("New firmware"))
      expect becomes_true(
        15s,
        () => tab.texts(css(".stats dd")) == ["1 of 4", "{points}", "0", "1"],
      )
      expect standings_on(tab, :vehicle)[0] == "1, V1, 1 of 2, {points}"
    }
  })
}

test "an empty event says what it's waiting for" with test_tabs {
  play(() => {
    tab = joined("obi").open_tab("/")
    expect tab.is_visible("The grid appears once a vehicle and a charger have been entered.")
    expect not tab.is_visible("Enter the teams")
  })
}
