// Logging a fix through the page.
import test_tabs { BrowserTab, css }
import server/scenarios { TestClient, becomes_true, wait }
import ./account { joined }
import ./crew
import ./event
import ./fixes
import ./main { play }
import ./people { id_of }
import ./rounds
import ./scoreboard
import ./yard { fix_notes, v1_with }

with scenarios

fn filled_in(person: TestClient, code: Str = "V1") -> BrowserTab {
  tab = person.open_tab("/teams")
  tab.click("Log a fix to {code}")
  tab.type("Build name", "Firmware 2.4")
  tab.type("Notes", fix_notes)
  tab
}

fn keeps_typing(tab: BrowserTab) -> Bool {
  tab.value("Build name") == "Firmware 2.4" and tab.value("Notes") == fix_notes
}

fn ticks(tab: BrowserTab) -> List<Bool> {
  ["C1", "C2", "C3"].map(code => tab.is_checked("Retest with {code}"))
}

// V1's latest build, and the chargers with which it's due a retest.
fn saved(person: TestClient) -> (Int, List<Text>) {
  cells = person.send(Server.scoreboard.board()).rows[0].cells
  (
    person.send(Server.fixes.builds()).get("V1")?.size else never,
    cells.filter(it => it.progress.is_retest_due).map(it => it.pair.charger),
  )
}

test "an engineer logs a fix with the No passes ticked, and everyone sees its name" with test_tabs {
  play(() => {
    cast = yard.troubled_field().cast
    tab = filled_in(cast.ann)
    expect ticks(tab) == [true, true, false]
    expect tab.texts(css(".retests .badge")) == ["No pass", "No pass", "Passed"]
    expect tab.is_visible("Everyone sees the build's number and name.")
    tab.click("Save the fix")
    expect saved(cast.ann) == (2, ["C1", "C2"]) and tab.count(css("dialog")) == 0

    for other in [cast.cy, cast.observer, cast.organizer] {
      theirs = other.open_tab("/teams")
      theirs.click("Build 2: Firmware 2.4")
      expect theirs.is_visible("Build 1: As entered") and not theirs.is_visible("Log a fix to V1")
      theirs.visit("/pairings/V1/C1")
      expect not theirs.received_text().contains(fix_notes)
    }

    expect cast.cy.open_tab("/pairings/V1/C1").texts(css(".history .notes")).last()
      == "Build 2: Firmware 2.4"
  })
}

test "the ticks can be changed, and a change to a pairing that isn't ticked stops nothing"
    with test_tabs {
  play(() => {
    cast = yard.troubled_field().cast
    tab = filled_in(cast.ann)
    tab.click("Retest with C2")
    tab.click("Retest with C3")
    expect ticks(tab) == [true, false, true]
    yard.sign(cast.di, :asked_for_retest("New roots"), pair: v1_with("C2"))
    yard.sign(cast.di, :canceled_retest, pair: v1_with("C2"))
    wait(15s)
    tab.click("Save the fix")
    expect saved(cast.ann) == (2, ["C1", "C3"])
  })
}

// The page may or may not have heard of the change by the time of the press.
test "a form that has been overtaken is refused once, and keeps what was typed" with test_tabs {
  play(() => {
    cast = yard.troubled_field().cast
    amy = joined("amy")
    cast.organizer.send(Server.crew.assign(id_of(cast.organizer, "amy"), yard.team_id(cast.ann)))
    (tab, teammate) = (filled_in(cast.ann), filled_in(amy))
    for code in ["C1", "C2"] { teammate.click("Retest with {code}") }
    has_heard = each(true, false)
    yard.sign(cast.di, :asked_for_retest("New roots"), pair: v1_with("C2"))
    if has_heard { wait(15s) }
    expect tab.is_disabled("Retest with C2") == has_heard
    tab.click("Save the fix")
    wait(1m)
    expect saved(cast.ann) == (1, ["C2"])
      and keeps_typing(tab)
      and tab.count(css(".form-error")) == 1
    expect ticks(tab) == [true, false, false] and tab.is_disabled("Retest with C2")
    expect tab.texts(css(".retests small")) == ["A retest has already been asked for."]

    tab.click("Save the fix")
    expect saved(cast.ann) == (2, ["C1", "C2"])
    proposal = cast.referee.send(Server.rounds.propose([], []))
    expect (proposal.chosen + proposal.others).count(it => it.reason is :fix_check(_)) == 2
    if has_heard { wait(15s) }
    teammate.click("Save the fix")
    wait(1m)
    expect saved(cast.ann).0 == 2
      and keeps_typing(teammate)
      and teammate.count(css(".form-error")) == 1
    expect teammate.has_text(css("dialog"), "V1 is on build 2, “Firmware 2.4”.")
  })
}

test "changing a tick doesn't excuse a change that someone else made before it" with test_tabs {
  play(() => {
    cast = yard.troubled_field().cast
    tab = filled_in(cast.ann)
    yard.sign(cast.di, :asked_for_retest("New roots"), pair: v1_with("C2"))
    expect becomes_true(15s, () => tab.is_disabled("Retest with C2"))
    tab.click("Retest with C3")
    tab.click("Save the fix")
    expect saved(cast.ann) == (1, ["C2"]) and keeps_typing(tab)
  })
}

test "a blank or long name and blank notes are refused at their fields" with test_tabs {
  play(() => {
    ann = yard.set_up().ann
    tab = filled_in(ann)
    (field, text, message) = each(
      ("Build name", Text(" "), "Enter a name of up to 40 characters."),
      ("Build name", "W".repeat(41), "Enter a name of up to 40 characters."),
      ("Notes", Text(" "), "Enter notes of up to 2,000 characters."),
    )
    tab.type(field, text)
    tab.click("Save the fix")
    expect tab.texts(css(".field-error")) == [message] and saved(ann).0 == 1
  })
}

test "a form that was open as the event closed is refused, and no other is offered" with test_tabs {
  play(() => {
    cast = yard.set_up()
    tab = filled_in(cast.ann)
    expect tab.is_visible("V1 has no results to retest.")
    cast.organizer.send(Server.event.set_closed(true))
    expect becomes_true(15s, () => tab.screen().contains("These results are final."))
    tab.click("Save the fix")
    expect tab.has_text(css("dialog"), "The event has closed") and keeps_typing(tab)
    other = cast.bo.open_tab("/teams")
    expect other.is_visible("No fix can be logged while the event is closed.")
    expect not other.is_visible("Log a fix to V2")

    cast.organizer.send(Server.event.set_closed(false))
    tab.click("Save the fix")
    expect saved(cast.ann) == (2, [])
  })
}

test "someone who is taken off the team as they write is refused, and keeps their typing"
    with test_tabs {
  play(() => {
    cast = yard.set_up()
    tab = filled_in(cast.ann)
    cast.organizer.send(Server.crew.assign(id_of(cast.organizer, "ann"), none))
    wait(15s)
    tab.click("Save the fix")
    expect tab.has_text(css("dialog"), "That isn't your team's machine.") and keeps_typing(tab)
  })
}
