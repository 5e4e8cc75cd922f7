// What has to be whole on the screen, at any width. These measure the page in Chromium.
import calls { Edit }
import test_tabs { BoundingBox, BrowserTab, css }
import server/scenarios { TestClient, anonymous, as_user, checkpoint }
import ./account { joined, mailed_code, signed_in }
import ./crew
import ./event
import ./machines { Nameplate }
import ./main { play }
import ./people
import ./reset
import ./rounds { marked_on }
import ./sample
import ./scoreboard
import ./state
import ./teams
import ./yard { Cast }

with scenarios, test_tabs

// At 760 pixels the navigation is still at the bottom. At 769 it has just moved to the top, and has
// the least room there.
const widths: List<Int> = [320, 390, 700, 760, 769, 800, 900, 1024, 1280, 1440]
const height = 844

// A name that's as long as one can be. It's one word of wide letters, unless it's `in_words`.
fn longest(ending: Str, in_words: Bool = false) -> Text {
  beginning: Text = if in_words { "Halcyon Grand Tourer Long Range, Mark " } else { "W".repeat(40) }
  "{beginning.first_bytes(40 - ending.size)}{ending}"
}

// Loads the sample, and returns its organizer.
fn in_sample() -> TestClient {
  office = signed_in("admin")
  office.send(Server.sample.load())
  office
}

// Whether this text shows, and nothing that holds it anywhere cuts it short or lets it spill out.
fn is_whole(tab: BrowserTab, text: Str, within: Str = "main") -> Bool {
  if not tab.has_text(css(within), text) { return false }

  // A data table and its rows' menus are meant to hang over their edges. So whatever is around a
  // cell only has to stay within the frame.
  frame = tab.bounding_box(css(within))
  holders = tab.bounding_boxes(css("{within}, {within} *", showing: text))
  holders.all(it => it.x + it.width <= frame.x + frame.width)
    and not tab.overflows_horizontally(css("{within}, {within} :not(:has(td))", showing: text))
}

fn is_within_width(tab: BrowserTab, target: Str, width: Int) -> Bool {
  tab.bounding_boxes(target).all(it => it.x >= 0.0 and it.x + it.width <= F64(width))
}

fn is_inside(inner: BoundingBox, outer: BoundingBox) -> Bool {
  inner.x >= outer.x
    and inner.y >= outer.y
    and inner.x + inner.width <= outer.x + outer.width
    and inner.y + inner.height <= outer.y + outer.height
}

// Whether the page is no wider than the screen, and all of the navigation is in view.
fn fits(tab: BrowserTab, width: Int) -> Bool {
  screen = BoundingBox { x: 0.0, y: 0.0, width: F64(width), height: F64(height) }
  not tab.overflows_horizontally(css("html, .shell > header, .shell > header nav"))
    and tab.bounding_boxes(css(".shell > header :is(a, .account)")).all(it => is_inside(it, screen))
}

// ## Addresses

// Returns someone new, who has asked to join V1's team.
fn applicant(cast: Cast, name: Str, address: Str) -> TestClient {
  (mailbox, some(domain)) = address.cut('@') else panic("an address has an @")
  since = checkpoint()
  cast.organizer.send(Server.people.invite(name, address, :participant))
  code = mailed_code(mailbox, since, domain: domain)
  anonymous().send(Server.reset.set_password(code, "a-password"))
  signing_in = anonymous().post_call(Server.account.sign_in(address, "a-password"))
  person = as_user(address).with_login(signing_in)
  person.send(Server.crew.apply(yard.team_id(cast.ann)))
  person
}

test "each request to join shows its whole address, so that the right one can be accepted" {
  set_time_limit(2m)
  play(() => {
    cast = yard.set_up()
    addresses: List<Text> = [
      "ines.okafor@northwind-motors.net",
      "ines.okafor@northwind-motors.com",
      "{"w".repeat(60)}@northwind-motors.com",
    ]
    [stranger, ines, _] = addresses.map(it => applicant(cast, "Ines Okafor", it)) else never
    tab = cast.organizer.open_tab("/")
    for screen in ["/to-do", "/people"] {
      tab.visit(screen)
      for width in widths {
        tab.resize(width, height)
        for address in addresses {
          expect is_whole(tab, address, within: "section.card")
          expect ["Accept", "Decline"].all(it => is_within_width(tab, "{it} {address}", width))
        }
      }
    }

    tab.resize(390, height)
    tab.click("Accept ines.okafor@northwind-motors.com")
    expect ines.send(Server.account.me()).team?.name == "Alder"
    waiting = stranger.send(Server.account.me())
    expect waiting.team is none and waiting.applied_to == yard.team_id(cast.ann)
  })
}

// An address is all that tells two accounts apart, wherever an organizer chooses between them.
test "any address is whole wherever an organizer is shown it" {
  set_time_limit(2m)
  play(() => {
    cast = yard.set_up()
    long_label = "w".repeat(60)
    addresses: List<Text> = [
      "a@b.io",
      "first.middle.last@charging.research.northwind-motors.com",
      "{"m".repeat(64)}@{long_label}.{long_label}.{long_label}.com",
    ]
    for address in addresses { _ = applicant(cast, "W".repeat(100), address) }
    tab = cast.organizer.open_tab("/")
    for screen in ["/to-do", "/people"] {
      tab.visit(screen)
      for width in widths {
        tab.resize(width, height)
        for address in addresses { expect is_whole(tab, address) }
        expect not tab.overflows_horizontally(css("html"))
      }
    }
  })
}

// ## Names

fn describe(office: TestClient, code: Str, plate: Nameplate) {
  was = office.send(Server.machines.list()).first_where(it => it.code == code)?.plate else never
  _ = office.send(Server.machines.describe(code, Edit.of(was, plate)))
}

fn rename_team(office: TestClient, engineer: TestClient, name: Str) {
  team = engineer.send(Server.account.me()).team else panic("they're on no team")
  _ = office.send(Server.teams.rename(team.id, Edit.of(team.name, name)))
}

test "a pairing's screen has room for both machines and the navigation" {
  set_time_limit(2m)
  play(() => {
    cast = yard.set_up()
    names: List<Text> = each(
      [
        "eTruck_Prototype_B2_1250kW", "HyperCharger 400", "Northwind Motors", "Cobalt Quay",
        "Bay 9",
      ],
      ["A", "B", "C", "D", "E"].map(it => longest(it)),
    )
    describe(cast.organizer, "V1", Nameplate { name: names[0] })
    describe(cast.organizer, "C1", Nameplate { name: names[1], bay: names[4] })
    rename_team(cast.organizer, cast.ann, names[2])
    rename_team(cast.organizer, cast.cy, names[3])
    for person in [cast.ann, cast.referee, cast.observer] {
      tab = person.open_tab("/pairings/V1/C1")
      for width in widths {
        tab.resize(width, height)
        expect fits(tab, width)
        for text in names + ["V1", "C1"] { expect is_whole(tab, text) }
      }
    }
  })
}

// Every name and caption is as long as it can be. V1 has a fault, and round 1 has just V2 with
// C1. Returns an organizer who is on V1's team, and signed its results.
fn longest_event() -> TestClient {
  cast = yard.set_up()
  (office, chief) = (cast.organizer, applicant(cast, "W".repeat(100), "chief@example.com"))
  office.send(Server.crew.assign(people.id_of(office, "chief"), yard.team_id(cast.ann)))
  for operator in [cast.cy, cast.di] { yard.agree(chief, operator, yard.refused_contract) }
  office.send(Server.people.set_role(people.id_of(office, "chief"), :organizer))
  yard.publish(office, [(2, 1)])
  for number, engineer in [cast.ann, cast.bo, cast.cy, cast.di] {
    code = yard.machine_of(engineer)
    bay: Text = if code.starts_with("C") { longest("B") } else { "" }
    describe(office, code, Nameplate { name: longest("M"), rating: longest("R"), bay })
    rename_team(office, engineer, longest("{number}"))
  }

  billing = state.Billing { name: longest("E"), venue: longest("V"), dates: longest("D") }
  _ = office.send(Server.event.describe(Edit.of(state.Billing {}, billing)))
  signed_in("chief")
}

fn every_screen(person: TestClient) -> List<Text> {
  [
    "/", "/to-do", "/rounds", "/rounds/next", "/faults", "/teams", "/people", "/event", "/account",
    "/pairings/V1/C1", "/pairings/V2/C1", "/teams/{yard.team_id(person)}/record",
  ]
}

test "no name makes any screen too wide, and each on a pairing's screen is whole" {
  set_time_limit(3m)
  play(() => {
    chief = longest_event()
    tab = chief.open_tab("/")
    for screen in every_screen(chief) {
      tab.visit(screen)
      for width in widths {
        tab.resize(width, height)
        expect fits(tab, width)
        if screen.starts_with("/pairings") { expect is_whole(tab, "WWW", within: ".shell") }
      }
    }
  })
}

// ## Tables of machines, and builds

test "on a phone, the sample's standings show every name whole" {
  play(() => {
    office = in_sample()
    tab = office.open_tab("/")
    tab.resize(390, height)
    names = office.send(Server.scoreboard.board()).standings
      .flat_map(it => [Text(it.machine.plate.name), it.machine.team])
    expect names.size == 28 and tab.texts(css(".standings .named > *")) == names
    expect not tab.overflows_horizontally(css(".standings .named"))
    expect not tab.overflows_horizontally(css("html, .standings *"))
  })
}

test "no table of machines cuts a name short, or makes the page scroll sideways" {
  set_time_limit(4m)
  play(() => {
    office = in_sample()
    for number, team in office.send(Server.teams.list()) {
      name = longest(number.zero_pad(2), in_words: number % 2 == 1)
      _ = office.send(Server.teams.rename(team.id, Edit.of(team.name, name)))
    }

    for number, machine in office.send(Server.machines.list()) {
      name = longest(number.zero_pad(2), in_words: number % 2 == 1)
      describe(office, machine.code, Nameplate { ..machine.plate, name })
    }

    tab = office.open_tab("/")
    for width in widths {
      tab.resize(width, height)
      for address in ["/rounds", "/rounds/next", "/"] {
        tab.visit(address)
        expect not tab.overflows_horizontally(css("html, .named, .named small, td:has(.named)"))
      }

      expect not tab.overflows_horizontally(css(".standings *"))
    }

    // At around 800 pixels, a round's last column has too little room for both of its buttons.
    tab.visit("/rounds")
    tab.click("Send a vehicle to C4")
    tab.type("Vehicle to send", tab.texts(css("option"))[1])
    for width in widths {
      tab.resize(width, height)
      expect not tab.overflows_horizontally(css("html, dialog, .last, .empty-bays li"))
    }
  })
}

test "no screen cuts the longest name of a build short, or scrolls sideways for it" {
  set_time_limit(4m)
  play(() => {
    field = yard.troubled_field()
    ann = field.cast.ann
    field.cast.organizer.send(
      Server.people.set_role(people.id_of(field.cast.organizer, "ann"), :referee)
    )
    yard.fix(ann, longest("00"))
    yard.fix(field.cast.cy, longest("02"))
    field.settle(1, 1, yard.on_builds(yard.refused_contract, 2, 2))
    ann.send(yard.fixing(ann, longest("04"), "W".repeat(2_000)))

    tab = signed_in("ann").open_tab("/")
    but_partners = "html, dialog, dialog p, .named, .builds li, .machine-builds > *, .scores, .scores td:not(:has(.named)), .notes"
    parts = css("{but_partners}, .scores td")
    for width in widths {
      // At these widths, the room that a record keeps for a partner's name is a little more than
      // its cell has, whatever the builds are called.
      measured = if 769 <= width <= 800 { css(but_partners) } else { parts }
      tab.resize(width, height)
      for (address, button) in [
        (Text("/teams"), Text("Log a fix to V1")),
        ("/pairings/V1/C1", "Record the result"),
        ("/faults", ""),
        ("/rounds/next", ""),
        ("/teams/{yard.team_id(ann)}/record", ""),
      ] {
        tab.visit(address)
        if not button.is_empty() { tab.click(button) }
        expect not tab.overflows_horizontally(measured)
      }
    }

    // On paper, the builds leave room for the partners' names.
    tab.resize(700, height)
    tab.set_printing(true)
    expect not tab.overflows_horizontally(parts)
    expect tab.bounding_boxes(css(".scores .named")).all(it => it.width > 100.0)
  })
}

test "a round has room to mark the machines that aren't ready" {
  set_time_limit(2m)
  play(() => {
    office = in_sample()
    for code in ["V1", "C6"] { office.send(Server.machines.set_ready(code, false)) }
    tab = joined("obi").open_tab("/rounds")
    for width in widths {
      tab.resize(width, height)
      expect marked_on(tab) == ["V1", "C6"]
      expect not tab.overflows_horizontally(css("html, td, .named"))
    }
  })
}

// ## Bays

fn expect_whole_at_any_width(tab: BrowserTab, texts: [Text], within: Str = "main") {
  for width in widths {
    tab.resize(width, height)
    for text in texts { expect is_whole(tab, text, within: within) }
  }
}

test "a bay's name is whole in a proposal, in a round, on To do, and when it has no pair" {
  set_time_limit(2m)
  play(() => {
    field = yard.three_by_three()
    office = field.cast.organizer
    bays: List<Text> = ["North yard, bay 1", "North yard, bay 2", "W".repeat(40)]
    for i, bay in bays {
      describe(office, "C{i + 1}", Nameplate { name: "Cube", bay })
    }

    tab = office.open_tab("/rounds/next")
    for (typed, option) in [("v1 c1", "V1 Arrow with C1 Cube"), ("v2 c2", "V2 Bus with C2 Cube")] {
      tab.type("Include another pairing", typed)
      tab.click("{option} · Untried")
    }

    expect tab.texts(css(".fixtures .code")) == ["V1", "C1", "V2", "C2", "V3", "C3"]
    expect_whole_at_any_width(tab, bays)

    tab.click("Publish round 1")
    expect tab.address() == "/rounds"
    expect_whole_at_any_width(tab, bays)
    for i, operator in field.operators {
      expect_whole_at_any_width(operator.open_tab("/to-do"), [bays[i]])
    }

    yard.publish(office, [(1, 2), (2, 1)])
    tab.reload()
    expect_whole_at_any_width(tab, [bays[2]], within: ".empty-bays")
  })
}

test "the longest name of a bay is whole on every screen that has it" {
  set_time_limit(3m)
  play(() => {
    chief = longest_event()
    yard.sign(chief, :asked_for_retest("New contract"))
    tab = chief.open_tab("/")
    var showing = List<Text>()
    for screen in every_screen(chief) {
      tab.visit(screen)
      if not tab.has_text(css("main"), longest("B")) { continue }
      showing.push(screen)
      expect_whole_at_any_width(tab, [longest("B")])
    }

    expect showing
      == ["/to-do", "/rounds", "/rounds/next", "/teams", "/pairings/V1/C1", "/pairings/V2/C1"]
  })
}

// ## The navigation bar

// The labels are bare text, so it's their links that are measured.
fn bar_holds_its_links(tab: BrowserTab) -> Bool {
  bar = tab.bounding_box(css(".shell > header nav"))
  tab.bounding_boxes(css(".shell > header nav :is(a, svg, .count)")).all(it => is_inside(it, bar))
}

test "in the sample, the organizer's To do has its icon, label and count inside the bar" {
  play(() => {
    office = in_sample()
    tab = office.open_tab("/rounds")
    for width in widths {
      tab.resize(width, height)
      expect tab.texts(css("nav a:has(svg):has(.count)")) == ["To do 1"]
      expect bar_holds_its_links(tab) and fits(tab, width)
    }
  })
}

// The styles change at whole rems, so this tries each, and the pixel on either side of it.
test "the bar holds its links at every width where a style could change" {
  set_time_limit(3m)
  play(() => {
    office = in_sample()
    tab = office.open_tab("/account")
    expect tab.is_visible(css("nav .count"))
    for rems in 20..=64 {
      for width in max(320, 16 * rems - 1)..=16 * rems + 1 {
        tab.resize(width, height)
        expect bar_holds_its_links(tab) and fits(tab, width)
      }
    }
  })
}
