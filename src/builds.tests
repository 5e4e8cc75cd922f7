// The builds that a result names.
import test_tabs { BrowserTab, css }
import server/scenarios { TestClient, wait }
import ../share/builds { Builds }
import ../share/sheets { clean_pass }
import ./main { play }
import ./pairings
import ./scoreboard
import ./yard { on_builds, tripped, v1_c1, v1_with }

with scenarios

const address = "/pairings/V1/C1"

fn credited(person: TestClient, charger: Str = "C1") -> Builds? {
  person.send(Server.pairings.get(v1_with(charger))).progress.builds
}

test "a result keeps the builds that were signed for, and still scores once it's outdated"
    with test_tabs {
  play(() => {
    cast = yard.set_up()
    yard.sign(cast.ann, :submitted(clean_pass))
    yard.fix(each(cast.ann, cast.cy))
    expect credited(cast.observer) is none
    yard.sign(cast.cy, :confirmed(0))
    expect cast.ann.send(Server.scoreboard.board()).standings.first()?.passed == 1

    tab = cast.observer.open_tab(address)
    expect tab.texts(css(".badges .badge")) == ["Passed", "Outdated"]
    expect tab.texts(css(".builds li")) == ["V1 Build 1: As entered", "C1 Build 1: As entered"]
  })
}

test "versions that differ only in a build are different, and the one that's accepted scores" {
  play(() => {
    cast = yard.set_up()
    yard.fix(cast.ann)
    (pair, sheet) = (v1_with("C2"), sheets.Sheet { ..clean_pass, notes: "At noon" })
    yard.sign(cast.ann, :submitted(on_builds(sheet, 2)), pair: pair)
    expect yard.sign(cast.di, :disputed(on_builds(sheet, 2)), pair: pair) fails e
      and e.message.contains("the same as their version")
    yard.sign(cast.di, :disputed(on_builds(sheet, 1)), pair: pair)
    expect credited(cast.ann, "C2") is none
    yard.sign(cast.ann, :confirmed(1), pair: pair)
    expect credited(cast.observer, "C2") == Builds { vehicle: 1, charger: 1 }
  })
}

test "a version or a ruling that names a build which doesn't exist is refused" {
  play(() => {
    cast = yard.set_up()
    yard.fix(cast.ann)
    yard.sign(cast.ann, :submitted(clean_pass))
    yard.sign(cast.ann, :called_referee)
    for (sheet, message) in [
      (on_builds(tripped, 3), Text("V1 has no build 3.")),
      (on_builds(tripped, 0), "V1 has no build 0."),
      (on_builds(tripped, 2, 2), "C1 has no build 2."),
      (on_builds(tripped, 1, -1), "C1 has no build -1."),
    ] {
      expect yard.sign(cast.ann, :submitted(sheet)) fails e and e.message == message
      expect yard.sign(cast.cy, :disputed(sheet)) fails e and e.message == message
      expect yard.sign(cast.referee, :ruled(sheet)) fails e and e.message == message
    }

    yard.sign(cast.referee, :ruled(on_builds(tripped, 2)))
    expect credited(cast.observer) == Builds { vehicle: 2, charger: 1 }
  })
}

fn opened(person: TestClient, button: Str) -> BrowserTab {
  tab = person.open_tab(address)
  tab.click(button)
  tab
}

fn chosen(tab: BrowserTab) -> (Text, Text) { (tab.value("V1's build"), tab.value("C1's build")) }

test "a new test's form starts on the latest builds, and any other on a signed version's"
    with test_tabs {
  play(() => {
    cast = yard.set_up()
    yard.agree(cast.ann, cast.cy, tripped)
    yard.fix(cast.ann)
    yard.fix(cast.ann, "Firmware 2.5")
    yard.fix(cast.cy, "New lock")
    ann = opened(cast.ann, "Record the result")
    expect chosen(ann) == ("3", "2")

    // A fix that's logged meanwhile wasn't what they tested.
    yard.fix(cast.cy, "Newer lock")
    wait(15s)
    expect chosen(ann) == ("3", "2")
    ann.type("V1's build", "Build 2: Firmware 2.4")
    ann.click("All five passed")
    ann.click("Sign and submit")

    cy = opened(cast.cy, "Dispute")
    expect chosen(cy) == ("2", "2")
    cy.type("C1's build", "Build 1: As entered")
    cy.type("Notes", "That was before the new lock")
    cy.click("Sign and dispute")
    expect cy.texts(css(".version .differs")) == ["C1 Build 2: New lock", "C1 Build 1: As entered"]
    expect chosen(opened(cast.ann, "Correct our version")) == ("2", "2")
    expect chosen(opened(cast.cy, "Correct our version")) == ("2", "1")

    rita = opened(cast.referee, "Give a ruling")
    expect chosen(rita) == ("2", "2")
    rita.type("V1's build", "Build 3: Firmware 2.5")
    rita.type("C1's build", "Build 3: Newer lock")
    rita.click("All five passed")
    rita.type("Notes", "Both logs agree")
    rita.click("Sign the ruling")
    expect rita.texts(css(".badges .badge")) == ["Passed"]
    expect rita.texts(css(".score .builds li"))
      == ["V1 Build 3: Firmware 2.5", "C1 Build 3: Newer lock"]
    expect rita.texts(css(".history .builds li:first-child")) == [
      "V1 Build 1: As entered",
      "V1 Build 2: Firmware 2.4",
      "V1 Build 2: Firmware 2.4",
      "V1 Build 3: Firmware 2.5",
    ]
  })
}
