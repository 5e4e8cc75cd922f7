import calls { Edit }
import test_tabs { BrowserTab, css }
import server/scenarios { becomes_true }
import ../share/sheets { clean_pass }
import ./account { joined, signed_in }
import ./main { play }
import ./sample
import ./teams
import ./yard { Cast, tripped }
import ./people

with scenarios

// V1 failed with C1, which is due a retest, and its result with C2 is disputed. V2 passed with C1,
// and failed with C2. C3 has met nobody.
fn morning() -> Cast {
  cast = yard.set_up()
  _ = yard.engineer(cast.organizer, "ed", :charger, "Ember", "Edge")
  yard.agree(cast.ann, cast.cy, tripped)
  yard.sign(cast.ann, :asked_for_retest("New fuse"))
  v1_c2 = Pair { vehicle: "V1", charger: "C2" }
  yard.sign(cast.ann, :submitted(clean_pass), pair: v1_c2)
  yard.sign(cast.di, :disputed(tripped), pair: v1_c2)
  yard.agree(cast.bo, cast.cy, clean_pass)
  yard.agree(cast.bo, cast.di, sheets.Sheet { ..tripped, released: :failed })
  cast
}

fn standings_on(tab: BrowserTab, side: Side) -> List<Text> {
  selector: Text = "#standings-{side.name} td:not(:has(.code)), #standings-{side.name} .code"
  tab.texts(css(selector)).filter(it => not it.is_empty()).chunks(4).map(row => row.join(", "))
}

test "the counts and the standings have only what's settled" with test_tabs {
  play(() => {
    tab = morning().observer.open_tab("/")
    expect tab.texts(css(".stats dd")) == ["3 of 6", "1", "1", "1"]
    expect standings_on(tab, :vehicle) == ["1, V2, 2 of 3, 1", "2, V1, 1 of 3, 0"]
    expect standings_on(tab, :charger)
      == ["1, C1, 2 of 2, 1", "2, C2, 1 of 2, 0", "3, C3, 0 of 2, 0"]
  })
}

test "a square names the failed step only to its two teams and the officials" with test_tabs {
  play(() => {
    cast = morning()
    [outsider, cy, rita] =
      [cast.observer, cast.cy, cast.referee].map(it => it.open_tab("/")) else never
    expect outsider.texts(css(".square > *"))
      == ["No pass", "Retest due", "Being signed", "Passed", "No pass"]
    expect cy.texts(css(".square > *"))
      == ["Power", "Retest due", "Being signed", "Passed", "No pass"]
    expect rita.texts(css(".square > *"))
      == ["Power", "Retest due", "With referee", "Passed", "Power +1"]
    rita.click("V1 with C2: With referee")
    expect rita.address() == "/pairings/V1/C2"
  })
}

test "a partner counts once however often it's retested, and the board follows along"
    with test_tabs {
  play(() => {
    cast = yard.set_up()
    tab = cast.observer.open_tab("/")
    for (sheet, points) in [(clean_pass, 1), (clean_pass, 1), (tripped, 0)] {
      yard.agree(cast.ann, cast.cy, sheet)
      yard.sign(cast.cy, :asked_for_retest("New firmware"))
      expect becomes_true(
        15s,
        () => tab.texts(css(".stats dd")) == ["1 of 4", "{points}", "0", "1"],
      )
      expect standings_on(tab, :vehicle)[0] == "1, V1, 1 of 2, {points}"
    }
  })
}

test "an empty event says what it's waiting for" with test_tabs {
  play(() => {
    tab = joined("obi").open_tab("/")
    expect tab.is_visible("The grid appears once a vehicle and a charger have been entered.")
    expect not tab.is_visible("Enter the teams")
  })
}

test "on a phone, the sample's standings show every name whole" with test_tabs {
  play(() => {
    office = signed_in("admin")
    office.send(Server.sample.load())
    tab = office.open_tab("/")
    tab.resize(390, 844)
    names = office.send(Server.scoreboard.board()).standings
      .flat_map(it => [Text(it.machine.plate.name), it.machine.team])
    expect names.size == 28 and tab.texts(css(".standings .named > *")) == names
    expect not tab.overflows_horizontally(css(".standings .named"))
    expect not tab.overflows_horizontally(css("html, .standings *"))
  })
}

// Each is as long as a name can be: one word of wide letters, and several that differ at the end.
fn longest_name(number: Int) -> Text {
  beginning: Text = if number % 2 == 0 {
    "W".repeat(38)
  } else {
    "Halcyon Grand Tourer Long Range, Mark "
  }

  "{beginning}{number.zero_pad(2)}"
}

test "no table of machines cuts a name short, or makes the page scroll sideways" with test_tabs {
  set_time_limit(2m)
  play(() => {
    office = signed_in("admin")
    office.send(Server.sample.load())
    for number, team in office.send(Server.teams.list()) {
      _ = office.send(Server.teams.rename(team.id, Edit.of(team.name, longest_name(number))))
    }

    for number, machine in office.send(Server.machines.list()) {
      plate = machines.Nameplate { ..machine.plate, name: longest_name(number) }
      _ = office.send(Server.machines.describe(machine.code, Edit.of(machine.plate, plate)))
    }

    tab = office.open_tab("/")
    for width in [320, 390, 700, 900, 1280] {
      tab.resize(width, 844)
      for address in ["/rounds", "/rounds/next", "/"] {
        tab.visit(address)
        expect not tab.overflows_horizontally(css("html, .named, .named small, td:has(.named)"))
      }

      expect not tab.overflows_horizontally(css(".standings *"))
    }

    // At around 800 pixels, a round's last column has too little room for both of its buttons.
    tab.visit("/rounds")
    tab.click("Send a vehicle to C4")
    tab.type("Vehicle to send", tab.texts(css("option"))[1])
    for width in [320, 700, 760, 800, 1280] {
      tab.resize(width, 844)
      expect not tab.overflows_horizontally(css("html, dialog, .last, .empty-bays li"))
    }
  })
}

test "no screen cuts the longest name of a build short, or scrolls sideways for it" with test_tabs {
  set_time_limit(2m)
  play(() => {
    field = yard.troubled_field()
    ann = field.cast.ann
    field.cast.organizer.send(
      Server.people.set_role(people.id_of(field.cast.organizer, "ann"), :referee)
    )
    yard.fix(ann, longest_name(0))
    yard.fix(field.cast.cy, longest_name(2))
    field.settle(1, 1, yard.on_builds(yard.refused_contract, 2, 2))
    ann.send(yard.fixing(ann, longest_name(4), "W".repeat(2_000)))

    tab = signed_in("ann").open_tab("/")
    parts = css(
      "html, dialog, dialog p, .named, .builds li, .machine-builds > *, .scores, .scores td, .notes"
    )
    for width in [320, 390, 700, 1280] {
      tab.resize(width, 844)
      for (address, button) in [
        (Text("/teams"), Text("Log a fix to V1")),
        ("/pairings/V1/C1", "Record the result"),
        ("/faults", ""),
        ("/rounds/next", ""),
        ("/teams/{yard.team_id(ann)}/record", ""),
      ] {
        tab.visit(address)
        if not button.is_empty() { tab.click(button) }
        expect not tab.overflows_horizontally(parts)
      }
    }

    // On paper, the builds leave room for the partners' names.
    tab.resize(700, 844)
    tab.set_printing(true)
    expect not tab.overflows_horizontally(parts)
    expect tab.bounding_boxes(css(".scores .named")).all(it => it.width > 100.0)
  })
}
