import calls { Edit }
import test_tabs { css }
import server/saved_state
import server/scenarios
import ./account { signed_in }
import ./faults
import ./fixes
import ./main { play }
import ./moves
import ./records
import ./rounds
import ./roles { Role }
import ./yard
import ./teams
import ./scoreboard
import ./crew
import ./people

test "the sample's people sign only what real ones could" {
  var db = State {}, tx = saved_state.fake_tx("olga", Moment.epoch() + 24h, Role.organizer.rank())
  load(edit db, edit tx)
  for pair in db.histories.all().keys() {
    entries = access.history_of(db, access.signer(tx), pair) else never
    for position, entry in entries {
      expect moves.refusal(entries[..position], entry) is none and entry.at < tx.now
    }
  }
}

test "an organizer loads the sample, clears it and loads it again" with scenarios, test_tabs {
  play(() => {
    tab = signed_in("admin").open_tab("/")
    for _ in 0..2 {
      tab.click("Load a sample event")
      expect tab.texts(css(".stats dd")) == ["23 of 48", "15", "2", "1"]
      tab.click("Clear the sample")
      tab.click("Clear everything")
    }
  })
}

test "a real event is never cleared, or mixed with the sample" with scenarios {
  play(() => {
    organizer = yard.set_up().organizer
    expect organizer.send(Server.sample.load()) fails e and e.message.contains("an empty event")
    expect organizer.send(Server.sample.clear()) fails e and e.message.contains("can't be cleared")
  })
}

test "the sample loads into an event whose only machine has been removed" with scenarios {
  play(() => {
    office = signed_in("admin")
    team_id = office.send(Server.teams.add(each(Side.vehicle, :charger), "Trial"))
    _ = office.send(Server.machines.add(team_id, machines.Nameplate { name: "Mule" }))
    office.send(Server.machines.remove(calls.Seen.of(office.send(Server.machines.list())[0])))
    office.send(Server.teams.remove(calls.Seen.of(office.send(Server.teams.list())[0])))
    office.send(Server.sample.load())
    expect office.send(Server.scoreboard.board()).counts.tested == 23
  })
}

test "the sample is neither loaded nor cleared while the event is closed" with scenarios {
  play(() => {
    office = signed_in("admin")
    for swap in [Server.sample.load(), Server.sample.clear()] {
      office.send(Server.event.set_closed(true))
      expect office.send(swap) fails e and e.message.contains("Reopen the event first")
      office.send(Server.event.set_closed(false))
      office.send(swap)
    }
  })
}

test "a closed event offers neither to load the sample nor to clear it, and says why"
    with scenarios, test_tabs {
  play(() => {
    office = signed_in("admin")
    office.send(Server.event.set_closed(true))
    tab = office.open_tab("/")
    expect tab.is_visible("Reopen the event first.") and not tab.is_visible("Load a sample event")

    office.send(Server.event.set_closed(false))
    office.send(Server.sample.load())
    office.send(Server.event.set_closed(true))
    tab.visit("/teams")
    expect tab.is_visible("Reopen the event first to clear it.")
      and not tab.is_visible("Clear the sample")
  })
}

test "no team or machine is entered until the sample has been cleared" with scenarios {
  play(() => {
    office = signed_in("admin")
    office.send(Server.sample.load())
    northwind =
      office.send(Server.teams.list()).first_where(it => it.name == "Northwind Motors") else never
    (adding_team, mule) =
      (Server.teams.add(:vehicle, "Real Motors"), machines.Nameplate { name: "Mule" })
    expect office.send(adding_team) fails e and e.message.contains("Clear the sample first")
    expect office.send(Server.machines.add(northwind.id, mule)) fails e
      and e.message.contains("Clear the sample first")

    office.send(Server.event.set_closed(true))
    expect office.send(adding_team) fails e
      and e.message.contains("Reopen the event first")
      and e.message.contains("clear the sample")
    expect office.send(Server.sample.clear()) fails e
      and e.message.contains("Reopen the event first")

    office.send(Server.event.set_closed(false))
    office.send(Server.sample.clear())
    expect office.send(Server.machines.add(office.send(adding_team), mule)) == "V1"
  })
}

test "an organizer is told to clear the sample before there's a form to fill in"
    with scenarios, test_tabs {
  play(() => {
    office = signed_in("admin")
    office.send(Server.sample.load())
    tab = office.open_tab("/teams")
    expect tab.texts(css(".alert"))
      == ["Teams and machines can't be added to the sample event. Clear the sample first."]
    adding = ["Add a vehicle team", "Add a charger team", "Add a vehicle to Northwind Motors"]
    expect not adding.any(it => tab.is_visible(it))
    expect tab.is_visible("Change Northwind Motors") and tab.is_visible("Change V1")

    tab.click("Clear the sample")
    expect tab.is_visible(
      "Every team, machine and result goes, including any added since. Accounts stay."
    )
    tab.click("Clear everything")
    tab.click("Enter the teams")
    expect tab.is_visible("Add a vehicle team") and tab.count(css(".alert")) == 0
  })
}

test "a sample that was saved with additions keeps them until it's cleared" {
  var db = State {}, tx = saved_state.fake_tx("olga", Moment.epoch() + 24h, Role.organizer.rank())
  load(edit db, edit tx)
  db.teams.insert("real", Team { name: "Real Motors", side: :vehicle })
  db.machines.insert("V9", Machine { team_id: "real", plate: machines.Nameplate { name: "Mule" } })
  saved = copy db
  _ = teams.rename(edit db, edit tx, "real", Edit.of("Real Motors", "Real Cars"))
  saved_state.run_rules(saved, db, edit tx)
  expect tx.broken_rule is none and machines.listed(db, "V9").team == "Real Cars"

  clear(edit db, edit tx)
  expect db.is_empty()
}

test "the sample shows a fix, with its fault and its fix check, and clearing it removes that"
    with scenarios {
  play(() => {
    office = signed_in("admin")
    office.send(Server.sample.load())
    found = office.send(Server.faults.list())
    expect found.map(it => "{it.machine.code} {it.awaits_retests}") == ["C4 false", "V3 false"]
    expect found[0].witnesses.map(it => "{it.partner.code} {it.is_outdated} {it.has_retest}")
      == ["V4 true false", "V5 true false", "V7 true true"]
    [fix] =
      office.send(Server.records.of_team(found[0].machine.team_id)).machines[0].fixes else never
    expect fix.build.label() == "Build 2: Discharge board B" and fix.logged_by == "Hana Sato"
    checks =
      office.send(Server.rounds.propose([], [])).chosen.filter(it => it.reason is :fix_check(_))
    expect checks.map(it => it.fixture.pair) == [Pair { vehicle: "V7", charger: "C4" }]

    // The fault awaits retests, and comes last, once the other two have been asked for.
    office.send(Server.crew.assign(people.id_of(office, "admin"), found[0].machine.team_id))
    for witness in found[0].witnesses[..2] {
      yard.sign(office, :asked_for_retest("New board"), pair: witness.pair)
    }

    expect office.send(Server.faults.list()).map(it => "{it.machine.code} {it.awaits_retests}")
      == ["V3 false", "C4 true"]

    office.send(Server.sample.clear())
    team_id = office.send(Server.teams.add(:charger, "Real Power"))
    for _ in 0..4 {
      _ = office.send(Server.machines.add(team_id, machines.Nameplate { name: "Post" }))
    }

    expect office.send(Server.fixes.builds()).get("C4")?.size == 1
  })
}
