// Signing results through the page, with a tab for each person.
import calls { ExportCall }
import test_tabs { BrowserTab, css }
import server/scenarios { TestClient, becomes_true, wait }
import ../share/sheets { clean_pass }
import ./main { play }
import ./pairings { Act }
import ./yard { details_for, tripped }
import ./event

with scenarios

const address = "/pairings/V1/C1"

fn soon_shows(tab: BrowserTab, text: Str) -> Bool { becomes_true(15s, () => tab.is_visible(text)) }

test "one side submits a failure, and the other confirms it" with test_tabs {
  play(() => {
    cast = yard.set_up()
    (ann, cy) = (cast.ann.open_tab(address), cast.cy.open_tab(address))
    ann.click("Record the result")
    ann.click("Sign and submit")
    expect ann.is_visible("Mark each of the five steps.")
    ann.click("All five passed")
    ann.click("Stopped cleanly: Failed")
    ann.click("Released the plug: Not reached")
    ann.click("Sign and submit")
    expect ann.is_visible("Say in the notes what went wrong.")
    ann.type("Notes", "Contactor welded")
    ann.click("Sign and submit")
    expect ann.is_visible("This doesn't score until the charger team has signed it too.")
    expect ann.texts(css(".moves button"))
      == ["Correct our version", "Call a referee", "Withdraw our version"]

    expect soon_shows(cy, "Contactor welded")
    cy.click("Confirm and sign")
    expect soon_shows(ann, "Failed to stop cleanly")
    expect ann.texts(css(".score .marks b"))
      == ["Passed", "Passed", "Passed", "Failed", "Not reached"]
    expect ann.texts(css(".score .signature b")) == ["ann", "cy"]

    outsider = cast.bo.open_tab(address)
    expect outsider.is_visible("No pass") and not outsider.screen().contains("cleanly")
  })
}

test "a referee settles a dispute" with test_tabs {
  play(() => {
    cast = yard.set_up()
    yard.sign(cast.ann, :submitted(clean_pass))
    cy = cast.cy.open_tab(address)
    cy.click("Dispute")
    cy.click("Released the plug: Failed")
    cy.type("Notes", "We had to pull the cord")
    cy.click("Sign and dispute")

    rita = cast.referee.open_tab(address)
    expect rita.texts(css(".version h2"))
      == ["The vehicle team's version", "The charger team's version"]
    expect rita.texts(css(".differs b")) == ["Passed", "Failed"]
    rita.click("Give a ruling")
    rita.click("All five passed")
    rita.type("Notes", "The video shows it opening")
    rita.click("Sign the ruling")
    expect soon_shows(cy, "Ruled by a referee.") and cy.is_visible("Passed all five steps")
  })
}

test "a confirmed retest replaces the score, and the history keeps both" with test_tabs {
  play(() => {
    cast = yard.set_up()
    yard.agree(cast.ann, cast.cy, tripped)
    cy = cast.cy.open_tab(address)
    cy.click("Ask for a retest")
    cy.type("What has been fixed or changed?", "New fuse")
    cy.click("Request the retest")
    yard.sign(cast.ann, :submitted(clean_pass))
    expect soon_shows(cy, "Confirm and sign")
    expect cy.texts(css(".badges .badge")) == ["No pass", "Being signed"]

    cy.click("Confirm and sign")
    expect cy.texts(css(".badges .badge")) == ["Passed"]
    expect cy.texts(css(".history .notes")) == ["Tripped at 90 kW", "New fuse"]
    expect cy.texts(css(".history > li > b")) == [
      "Submitted a result",
      "Confirmed the result in entry 1",
      "Asked for a retest",
      "Submitted a result",
      "Confirmed the result in entry 4",
    ]
  })
}

test "a version that changes under someone's finger isn't signed by that press" with test_tabs {
  play(() => {
    cast = yard.set_up()
    yard.sign(cast.ann, :submitted(clean_pass))
    cy = cast.cy.open_tab(address)
    yard.sign(cast.ann, :submitted(tripped))
    expect soon_shows(cy, "Tripped at 90 kW")
    cy.click("Confirm and sign")
    expect yard.outcome(cast.cy) is :untried and cy.screen().contains("has changed since")
    cy.click("Confirm and sign")
    expect yard.outcome(cast.cy) is :no_pass
  })
}

test "a result is submitted once, though the reply is lost" with test_tabs {
  play(() => {
    ann = yard.set_up().ann.open_tab(address)
    ann.click("Record the result")
    ann.click("All five passed")
    ann.set_network(:lost_reply(1))
    ann.click("Sign and submit")
    wait(45s)
    expect ann.count(css(".history > li")) == 1 and ann.is_visible("Correct our version")
  })
}

test "if both sides record at once, the second can dispute with what it has entered"
    with test_tabs {
  play(() => {
    cast = yard.set_up()
    cy = cast.cy.open_tab(address)
    cy.click("Record the result")
    cy.click("All five passed")
    cy.click("Released the plug: Failed")
    cy.type("Notes", "We had to pull the cord")
    yard.sign(cast.ann, :submitted(clean_pass))
    expect soon_shows(cy, "The vehicle team's version")

    expect cy.is_visible("Make this our dispute")
    cy.click("Make this our dispute")
    expect cy.value("Notes") == "We had to pull the cord"
    expect cy.is_checked("Released the plug: Failed")
  })
}

// Brings the pairing to a stage at which a sheet can be written. Returns by whom, and their button.
fn stage(cast: yard.Cast, number: Int) -> (TestClient, Text) {
  if number == 0 { return (cast.cy, "Record the result") }
  yard.sign(cast.ann, :submitted(clean_pass))
  if number == 1 { return (cast.cy, "Dispute") }
  if number == 2 { return (cast.ann, "Correct our version") }
  yard.sign(cast.cy, :disputed(tripped))
  if number == 3 { (cast.cy, "Correct our version") } else { (cast.referee, "Give a ruling") }
}

// Everything that anyone could sign now, and the closing of the event.
fn interruptions(cast: yard.Cast) -> List<(TestClient, ExportCall<()>)> {
  var found: List<(TestClient, ExportCall<()>)> = [(cast.organizer, Server.event.set_closed(true))]
  for person in [cast.ann, cast.cy, cast.referee] {
    details = details_for(person)
    theirs = details.offered.first_where(it => it.signature.side != details.own_side)
    for move in details.moves {
      act: Act = match move {
        :submit => :submitted(tripped)
        :dispute => :disputed(tripped)
        :confirm => :confirmed(theirs?.signature.position else panic("they have a version"))
        :withdraw => :withdrew
        :call_referee => :called_referee
        :ask_for_retest => :asked_for_retest("New fuse")
        :cancel_retest => :canceled_retest
        :rule => :ruled(tripped)
        :void => :voided("Wrong bay")
      }

      found.push((person, yard.signing(person, act)))
    }
  }

  found
}

test "a sheet outlasts whatever happens as it's written, and can be signed if any sheet can"
    with test_tabs {
  set_time_limit(5m)
  play(() => {
    cast = yard.set_up()
    (writer, button) = stage(cast, each(0..5))
    stuck = sheets.ended_at(:released, "We had to pull the cord")
    tab = writer.open_tab(address)
    tab.click(button)
    tab.click("All five passed")
    tab.click("Released the plug: Failed")
    tab.type("Notes", stuck.notes)

    possible = interruptions(cast)
    (person, call) = possible[each(0..possible.size)]
    person.send(call)
    wait(15s)
    expect tab.value("Notes") == stuck.notes and tab.is_checked("Released the plug: Failed")
    if not details_for(writer).moves.any(it => it is (:submit | :dispute | :rule)) { return }

    for offer in ["Make this our dispute", "Make this our result"] {
      if tab.is_visible(offer) { tab.click(offer) }
    }

    // The first press may be stopped, to say that the pairing has changed.
    tab.click(css("form .primary"))
    if tab.screen().contains("has changed since") { tab.click(css("form .primary")) }
    expect details_for(writer).offered.any(it => it.sheet == stuck)
      or details_for(writer).settled?.sheet == stuck
  })
}
