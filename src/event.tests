import calls { Seen }
import tasks
import test_tabs { css }
import server/scenarios { TestClient, becomes_true }
import ../share/sheets { clean_pass }
import ./account { signed_in }
import ./crew
import ./machines { Nameplate }
import ./main { play }
import ./people { id_of, invited }
import ./records { TeamRecord }
import ./teams
import ./yard

with scenarios

test "an organizer names the event" with test_tabs {
  play(() => {
    cast = yard.set_up()
    tab = cast.organizer.open_tab("/event")
    tab.type("Event name", "Spring Plugfest")
    tab.click("Save")
    expect cast.observer.send(Server.event.about()).billing.name == "Spring Plugfest"
  })
}

test "nothing is signed while the event is closed, and only an organizer reopens it"
    with test_tabs {
  play(() => {
    cast = yard.set_up()
    yard.sign(cast.ann, :submitted(clean_pass))
    tab = cast.organizer.open_tab("/event")
    tab.click("Close the event")
    tab.click("Close it")
    expect yard.sign(cast.cy, :confirmed(0)) fails e and e.message.contains("has closed")
    expect not cast.cy.open_tab("/pairings/V1/C1").is_visible("Confirm and sign")
    expect cast.referee.send(Server.event.set_closed(false)) fails e and e.kind is :forbidden

    tab.click("Reopen the event")
    yard.sign(cast.cy, :confirmed(0))
  })
}

// V1 and C1 have passed, V2 has no history, and Elm has no machines.
fn closed_event() -> yard.Cast {
  cast = yard.set_up()
  yard.agree(cast.ann, cast.cy, clean_pass)
  _ = cast.organizer.send(Server.teams.add(:vehicle, "Elm"))
  cast.organizer.send(Server.event.set_closed(true))
  cast
}

type Change =
  | rename_v1
  | move_v1
  | rename_alder
  | add_team
  | add_machine
  | remove_v2
  | remove_elm
  | move_event

fn make(cast: yard.Cast, change: Change) {
  (office, alder) = (cast.organizer, yard.team_id(cast.ann))
  (listed, billing) =
    (office.send(Server.machines.list()), office.send(Server.event.about()).billing)
  v1 = listed.first_where(it => it.code == "V1")?.plate else never
  match change {
    :rename_v1 =>
      _ = office.send(Server.machines.describe("V1", Edit.of(v1, Nameplate { ..v1, name: "Dart" })))
    :move_v1 =>
      _ = office.send(Server.machines.describe("V1", Edit.of(v1, Nameplate { ..v1, bay: "Bay 9" })))
    :rename_alder => _ = office.send(Server.teams.rename(alder, Edit.of("Alder", "Aspen")))
    :add_team => _ = office.send(Server.teams.add(:charger, "Flint"))
    :add_machine => _ = office.send(Server.machines.add(alder, Nameplate { name: "Mule" }))
    :remove_v2 => office.send(
      Server.machines.remove(Seen.of(listed.first_where(it => it.code == "V2") else never))
    )
    :remove_elm => {
      elm = office.send(Server.teams.list()).first_where(it => it.name == "Elm") else never
      office.send(Server.teams.remove(Seen.of(elm)))
    }
    :move_event => _ =
      office.send(Server.event.describe(Edit.of(billing, Billing { ..billing, venue: "Pier 2" })))
  }
}

fn every_record(office: TestClient) -> (About, List<TeamRecord>) {
  entered = office.send(Server.teams.list())
  (office.send(Server.event.about()), entered.map(it => office.send(Server.records.of_team(it.id))))
}

test "the teams, the machines and the heading can't change until the event is reopened" {
  play(() => {
    cast = closed_event()
    final = every_record(cast.organizer)
    for change in Change.all {
      expect make(cast, change) fails e and e.message.contains("Reopen the event first")
      expect every_record(cast.organizer) == final
    }

    cast.organizer.send(Server.event.set_closed(false))
    for change in Change.all {
      before = every_record(cast.organizer)
      make(cast, change)
      expect every_record(cast.organizer) != before
    }
  })
}

test "a form that was opened before the event closed is refused, and keeps its typing"
    with test_tabs {
  play(() => {
    cast = yard.set_up()
    tab = cast.organizer.open_tab("/teams")
    tab.click("Change V1")
    tab.click("Edit")
    tab.type("Model", "Dart")
    invited("olga", :organizer).0.send(Server.event.set_closed(true))
    expect becomes_true(15s, () => tab.screen().contains("These results are final."))
    tab.click("Save")
    expect tab.has_text(css("dialog"), "Reopen the event first") and tab.value("Model") == "Dart"
    expect cast.ann.send(Server.machines.list())
      .any(it => it.code == "V1" and it.plate.name == "Arrow")
  })
}

test "a latecomer joins a closed event's team, and reads the record as it was" with test_tabs {
  play(() => {
    cast = closed_event()
    (office, alder) = (cast.organizer, yard.team_id(cast.ann))
    address: Text = "/teams/{alder}/record"
    final = cast.ann.open_tab(address).texts(css(".record"))
    expect final[0].contains("Final.") and final[0].contains("With C1 Cube, Cobalt")

    // None of these shows on a record.
    cast.ann.send(Server.machines.set_ready("V1", false))
    office.send(Server.people.set_role(id_of(office, "ann"), :referee))
    office.send(Server.crew.assign(id_of(office, "ann"), none))
    office.send(Server.people.set_disabled(id_of(office, "cy"), true))
    office.send(Server.crew.assign(id_of(office, "obi"), alder))
    (late, late_id) = invited("lee")
    late.send(Server.crew.apply(alder))
    office.send(Server.crew.accept(Seen.of(crew.Application {
      person_id: late_id,
      team_id: alder,
    })))

    for reader in [cast.observer, late] {
      expect reader.open_tab(address).texts(css(".record")) == final
    }
  })
}

test "an organizer is told that the event is closed before there's a form to fill in"
    with test_tabs {
  play(() => {
    cast = closed_event()
    tab = cast.organizer.open_tab("/teams")
    controls = ["Add a vehicle team", "Add a vehicle to Alder", "Change Alder", "Change V1"]
    expect tab.texts(css(".alert")) == [
      "Teams and machines can't be added, changed or removed while the event is closed. Reopen the event first.",
    ]
    expect not controls.any(it => tab.is_visible(it)) and tab.is_enabled("V1 is ready")
    expect not cast.ann.open_tab("/teams").is_visible("Reopen the event first.")

    tab.click("Reopen the event first.")
    heading = ["Event name", "Venue", "Dates", "Save"]
    expect tab.has_text(css(".alert"), "The heading can't be changed while the event is closed.")
    expect heading.all(it => tab.is_disabled(it))
    tab.click("Reopen the event")
    expect heading.all(it => tab.is_enabled(it))
    tab.visit("/teams")
    expect controls.all(it => tab.is_visible(it)) and tab.count(css(".alert")) == 0
  })
}

test "a rename that races with closing is either saved before it, or refused" {
  play(() => {
    (office, olga) = (signed_in("admin"), invited("olga", :organizer).0)
    alder = office.send(Server.teams.add(:vehicle, "Alder"))
    simulate(only: [], () => {
      names = tasks.map_index(2, i => {
        if i == 0 {
          _ = office.post_call(Server.teams.rename(alder, Edit.of("Alder", "Aspen")))
        } else {
          olga.send(Server.event.set_closed(true))
        }

        olga.send(Server.records.of_team(alder)).team
      })

      // The second is what the record said as soon as it was final.
      expect names[0] == names[1]
    })
  })
}
