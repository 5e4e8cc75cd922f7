import test_tabs { css }
import server/scenarios
import ../share/sheets { clean_pass }
import ../share/sides { Pair }
import ./history { tripped }
import ./main { play }
import ./people { id_of }
import ./yard
import ./event
import ./crew

with scenarios

test "a record has the team's signed results, its retests, and what never scored" with test_tabs {
  play(() => {
    cast = yard.set_up()
    yard.agree(cast.ann, cast.cy, tripped)
    yard.sign(cast.ann, :asked_for_retest("New fuse"))
    yard.agree(cast.ann, cast.cy, clean_pass)
    yard.sign(cast.ann, :submitted(clean_pass), pair: Pair { vehicle: "V1", charger: "C2" })
    for operator in [cast.cy, cast.di] { yard.agree(cast.bo, operator, clean_pass) }

    tab = cast.ann.open_tab("/teams")
    expect not tab.is_visible("Record for Birch")
    tab.click("Record for Alder")
    expect tab.texts(css(".record-machine p"))
      == ["Passed with 1 of 1 partner tested. Rank 2 among vehicles."]
    expect tab.texts(css(".record h3, .record .badge"))
      == ["With C1 Cube, Cobalt", "Passed", "With C2 Dock, Dynamo", "Being signed"]
    expect tab.texts(css(".signature b")) == ["ann", "cy"]
    expect tab.texts(css(".history .notes")) == ["Tripped at 90 kW", "New fuse"]
    expect tab.is_visible("Provisional: the event is still open.")

    cast.organizer.send(Server.event.set_closed(true))
    tab.reload()
    expect tab.is_visible("Final.")
  })
}

test "a record is only for the officials, and for people while they're on the team" {
  play(() => {
    cast = yard.set_up()
    reading = Server.records.of_team(yard.team_id(cast.ann))
    expect cast.referee.send(reading).team == "Alder"
    cast.organizer.send(Server.crew.assign(id_of(cast.organizer, "ann"), none))
    for outsider in [cast.ann, cast.cy, cast.observer] {
      expect outsider.send(reading) fails e and e.kind is :forbidden
    }
  })
}
