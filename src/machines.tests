import test_tabs { css }
import server/scenarios
import ./account { joined, signed_in }
import ./main { play }

with scenarios

const mule = Nameplate { name: "Mule" }

test "an organizer enters a charger, moves it, stands it down and removes it" with test_tabs {
  play(() => {
    admin = signed_in("admin")
    _ = admin.send(Server.teams.add(:charger, "Cobalt"))
    tab = admin.open_tab("/teams")
    tab.click("Add a charger to Cobalt")
    tab.type("Model", "Tower")
    tab.type("Rating", "400 kW")
    tab.click("Add charger")
    tab.click("Change C1")
    tab.click("Edit")
    tab.type("Bay", "Bay 2")
    tab.click("Save")
    expect tab.texts(css(".machine small")) == ["Bay 2 · 400 kW"]

    tab.click("C1 is ready")
    expect joined("ann").open_tab("/teams").is_visible("Not ready")
    tab.click("Change C1")
    tab.click("Remove")
    tab.click("Remove machine")
    expect tab.is_visible("No chargers yet.")
  })
}

test "machines are listed by number, and a code is never used again" {
  play(() => {
    admin = signed_in("admin")
    alder = admin.send(Server.teams.add(:vehicle, "Alder"))
    for _ in 0..10 { _ = admin.send(Server.machines.add(alder, mule)) }
    tenth = copy admin.send(Server.machines.list())[9]
    expect tenth.code == "V10"
    admin.send(Server.machines.remove(Seen.of(tenth)))
    expect admin.send(Server.machines.add(alder, mule)) == "V11"
  })
}

test "a team that has machines isn't removed" {
  play(() => {
    admin = signed_in("admin")
    _ = admin.send(Server.machines.add(admin.send(Server.teams.add(:vehicle, "Alder")), mule))
    removing = Server.teams.remove(Seen.of(admin.send(Server.teams.list())[0]))
    expect admin.send(removing) fails e and e.message == "Remove the team's machines first."
  })
}
