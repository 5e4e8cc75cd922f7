import test_tabs
import server/scenarios
import ../share/sheets { clean_pass }
import ./main { play }
import ./yard

with scenarios

test "an organizer names the event" with test_tabs {
  play(() => {
    cast = yard.set_up()
    tab = cast.organizer.open_tab("/event")
    tab.type("Event name", "Spring Plugfest")
    tab.click("Save")
    expect cast.observer.send(Server.event.about()).billing.name == "Spring Plugfest"
  })
}

test "nothing is signed while the event is closed, and only an organizer reopens it"
    with test_tabs {
  play(() => {
    cast = yard.set_up()
    yard.sign(cast.ann, :submitted(clean_pass))
    tab = cast.organizer.open_tab("/event")
    tab.click("Close the event")
    tab.click("Close it")
    expect yard.sign(cast.cy, :confirmed(0)) fails e and e.message.contains("has closed")
    expect not cast.cy.open_tab("/pairings/V1/C1").is_visible("Confirm and sign")
    expect cast.referee.send(Server.event.set_closed(false)) fails e and e.kind is :forbidden

    tab.click("Reopen the event")
    yard.sign(cast.cy, :confirmed(0))
  })
}
