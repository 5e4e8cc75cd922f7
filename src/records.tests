import test_tabs { BrowserTab, css }
import server/scenarios { TestClient }
import ../share/sheets { clean_pass }
import ../share/sides { Pair }
import ./main { play }
import ./people { id_of }
import ./yard { tripped }
import ./event
import ./crew
import ./machines

with scenarios

test "a record has the team's signed results, its retests, and what never scored" with test_tabs {
  play(() => {
    cast = yard.set_up()
    yard.agree(cast.ann, cast.cy, tripped)
    yard.sign(cast.ann, :asked_for_retest("New fuse"))
    yard.agree(cast.ann, cast.cy, clean_pass)
    yard.sign(cast.ann, :submitted(clean_pass), pair: Pair { vehicle: "V1", charger: "C2" })
    for operator in [cast.cy, cast.di] { yard.agree(cast.bo, operator, clean_pass) }

    tab = cast.ann.open_tab("/teams")
    expect not tab.is_visible("Record for Birch")
    tab.click("Record for Alder")
    expect tab.texts(css(".record-machine p"))
      == ["Passed with 1 of 1 partner tested. Rank 2 among vehicles."]
    expect tab.texts(css(".record article :is(h3, .badge)"))
      == ["With C1 Cube, Cobalt", "Passed", "With C2 Dock, Dynamo", "Being signed"]
    expect tab.texts(css(".signature b")) == ["ann", "cy"]
    expect tab.texts(css(".history .notes")) == ["Tripped at 90 kW", "New fuse"]
    expect tab.is_visible("Provisional: the event is still open.")

    cast.organizer.send(Server.event.set_closed(true))
    tab.reload()
    expect tab.is_visible("Final.")
  })
}

test "a record is only for the officials, and for people while they're on the team" {
  play(() => {
    cast = yard.set_up()
    reading = Server.records.of_team(yard.team_id(cast.ann))
    expect cast.referee.send(reading).team == "Alder"
    cast.organizer.send(Server.crew.assign(id_of(cast.organizer, "ann"), none))
    for outsider in [cast.ann, cast.cy, cast.observer] {
      expect outsider.send(reading) fails e and e.kind is :forbidden
    }
  })
}

fn record_for(person: TestClient) -> BrowserTab {
  person.open_tab("/teams/{yard.team_id(person)}/record")
}

fn score_rows(tab: BrowserTab) -> List<Text> {
  cells =
    tab.texts(css(".scores .code, .scores td:not(:has(.code))")).filter(it => not it.is_empty())
  cells.chunks(5).map(row => row.join(" | "))
}

test "a machine's part opens with its scores and their builds, and then has its fixes"
    with test_tabs {
  play(() => {
    field = yard.troubled_field()
    cast = field.cast
    yard.fix(cast.ann)
    field.settle(1, 1, yard.on_builds(clean_pass, 2))
    tab = record_for(cast.ann)
    expect tab.screen().contains("Passed with 2 of 3 partners tested.")
    expect score_rows(tab) == [
      "C1 | Passed | Build 2: Firmware 2.4 | Build 1: As entered | Current",
      "C2 | No pass | Build 1: As entered | Build 1: As entered | Outdated, retest due",
      "C3 | Passed | Build 1: As entered | Build 1: As entered | Outdated",
    ]

    scenarios.wait(2h)
    cast.ann.send(yard.fixing(cast.ann, "Firmware 2.5", "Dropped an expired root"))
    rita = cast.referee.open_tab(tab.address())
    expect rita.texts(css(".fix b, .fix .notes")) == [
      "Build 2: Firmware 2.4",
      yard.fix_notes,
      "Build 3: Firmware 2.5",
      "Dropped an expired root",
    ]
    logged = rita.texts(css(".fix small"))
    expect logged.all(it => it.starts_with("Logged by ann, Mar 1, 2027"))
    expect logged[0].contains(" 9:03") and logged[1].contains(" 11:04")

    partner = record_for(cast.cy)
    expect score_rows(partner)
      == ["V1 | Passed | Build 1: As entered | Build 2: Firmware 2.4 | Outdated"]
    expect partner.count(css(".fix")) == 0 and not partner.received_text().contains(yard.fix_notes)
  })
}

test "a score that's due a retest on the same builds stands, and isn't outdated" with test_tabs {
  play(() => {
    cast = yard.field_with_two_faults().cast
    yard.sign(cast.cy, :asked_for_retest("Try again"))
    tab = record_for(cast.ann)
    expect score_rows(tab) == [
      "C1 | No pass | Build 1: As entered | Build 1: As entered | Retest due",
      "C2 | No pass | Build 1: As entered | Build 1: As entered | Current",
      "C3 | No pass | Build 1: As entered | Build 1: As entered | Current",
    ]

    tab.visit("/pairings/V1/C1")
    expect tab.texts(css(".score hgroup > *")) == [
      "Failed to deliver power and to release the plug",
      "Signed by both sides. This stands until the retest is settled.",
    ]
  })
}

test "the record of a team that has just been entered says that it has no machines" with test_tabs {
  play(() => {
    office = account.signed_in("admin")
    team_id = office.send(Server.teams.add(:vehicle, "Elm"))
    expect office.open_tab("/teams/{team_id}/record").is_visible("This team has no machines.")
  })
}

// A data table draws only the rows that are in view, which mustn't leave any off the paper.
test "a long table of scores is printed whole, in the order of the partners' codes" with test_tabs {
  set_time_limit(2m)
  play(() => {
    cast = yard.set_up()
    for _ in 0..120 {
      charger = cast.organizer.send(Server.machines.add(yard.team_id(cast.cy), machines.Nameplate {
        name: "Cube",
      }))

      yard.agree(cast.ann, cast.cy, clean_pass, pair: yard.v1_with(charger))
    }

    tab = record_for(cast.ann)
    tab.set_printing(true)
    expect tab.texts(css(".scores .code")) == List.filled_by(120, i => Text("C{i + 3}"))
  })
}
