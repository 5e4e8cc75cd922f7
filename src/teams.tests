import test_tabs { css, open_tab }
import server/scenarios
import ./account { join_by_form, joined, signed_in }
import ./main { play }
import ./people { invited }

with scenarios

test "an organizer enters, renames and removes a team" with test_tabs {
  play(() => {
    tab = signed_in("admin").open_tab("/teams")
    tab.click("Add a charger team")
    tab.type("Team name", "Cobalt")
    tab.click("Add team")
    expect tab.texts(css("#teams-charger h3")) == ["Cobalt"]
    expect tab.is_visible("No vehicle teams have been entered yet.")

    tab.click("Change Cobalt")
    tab.click("Rename")
    tab.type("Team name", "Cobalt Power")
    tab.click("Save")
    tab.click("Change Cobalt Power")
    tab.click("Remove")
    tab.click("Remove team")
    expect tab.count(css("h3")) == 0
  })
}

test "two teams can't share a name" {
  play(() => {
    admin = signed_in("admin")
    _ = admin.send(Server.teams.add(:vehicle, "Alder"))
    birch = admin.send(Server.teams.add(:vehicle, "Birch"))
    taken = "Another team has that name."
    expect admin.send(Server.teams.add(:charger, " ALDER")) fails e and e.message == taken
    expect admin.send(Server.teams.rename(birch, Edit.of("Birch", "alder"))) fails e
      and e.message == taken
  })
}

test "nobody but an organizer enters a team" {
  play(() => {
    for person in [joined("ann"), invited("rita", :referee).0] {
      expect person.send(Server.teams.add(:vehicle, "Alder")) fails e and e.kind is :forbidden
    }
  })
}

test "a sign-out clears every tab" with test_tabs {
  play(() => {
    tab = open_tab("/teams")
    join_by_form(tab, "ann")
    expect tab.is_visible("Vehicle teams") and not tab.is_visible("Add a vehicle team")
    other = open_tab("/teams")
    other.click("Your account")
    other.click("Sign out")
    expect tab.is_visible("Sign in") and not tab.is_visible("Vehicle teams")
  })
}
