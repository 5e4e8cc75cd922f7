// What has to be whole on the screen, at any width. These measure the page in Chromium.
import test_tabs { BrowserTab, css }
import server/scenarios { TestClient, anonymous, as_user, checkpoint }
import ./account { mailed_code }
import ./crew
import ./main { play }
import ./people
import ./reset
import ./yard { Cast }

with scenarios, test_tabs

const widths = [320, 390, 700, 800, 1024, 1440]
const height = 844

// Whether this text shows, and nothing that holds it anywhere cuts it short or lets it spill out.
fn is_whole(tab: BrowserTab, text: Str, within: Str = "main") -> Bool {
  if not tab.has_text(css(within), text) { return false }

  // A row's menu is meant to hang over the edge of its table, so there it's the cell that counts.
  holders = css("{within}, {within} :not(:has(td button.icon))", showing: text)
  frame = tab.bounding_box(css(within))
  not tab.overflows_horizontally(holders)
    and tab.bounding_boxes(holders).all(it => it.x + it.width <= frame.x + frame.width)
}

fn is_within_width(tab: BrowserTab, target: Str, width: Int) -> Bool {
  tab.bounding_boxes(target).all(it => it.x >= 0.0 and it.x + it.width <= F64(width))
}

// Returns someone new, who has asked to join V1's team.
fn applicant(cast: Cast, name: Str, address: Str) -> TestClient {
  (mailbox, some(domain)) = address.cut('@') else panic("an address has an @")
  since = checkpoint()
  cast.organizer.send(Server.people.invite(name, address, :participant))
  code = mailed_code(mailbox, since, domain: domain)
  anonymous().send(Server.reset.set_password(code, "a-password"))
  signing_in = anonymous().post_call(Server.account.sign_in(address, "a-password"))
  person = as_user(address).with_login(signing_in)
  person.send(Server.crew.apply(yard.team_id(cast.ann)))
  person
}

test "each request to join shows its whole address, so that the right one can be accepted" {
  set_time_limit(2m)
  play(() => {
    cast = yard.set_up()
    addresses: List<Text> = [
      "ines.okafor@northwind-motors.net",
      "ines.okafor@northwind-motors.com",
      "{"w".repeat(60)}@northwind-motors.com",
    ]
    [stranger, ines, _] = addresses.map(it => applicant(cast, "Ines Okafor", it)) else never
    tab = cast.organizer.open_tab("/")
    for screen in ["/to-do", "/people"] {
      tab.visit(screen)
      for width in widths {
        tab.resize(width, height)
        for address in addresses {
          expect is_whole(tab, address, within: "section.card")
          expect ["Accept", "Decline"].all(it => is_within_width(tab, "{it} {address}", width))
        }
      }
    }

    tab.resize(390, height)
    tab.click("Accept ines.okafor@northwind-motors.com")
    expect ines.send(Server.account.me()).team?.name == "Alder"
    waiting = stranger.send(Server.account.me())
    expect waiting.team is none and waiting.applied_to == yard.team_id(cast.ann)
  })
}

// An address is all that tells two accounts apart, wherever an organizer chooses between them.
test "any address is whole wherever an organizer is shown it" {
  set_time_limit(2m)
  play(() => {
    cast = yard.set_up()
    long_label = "w".repeat(60)
    addresses: List<Text> = [
      "a@b.io",
      "first.middle.last@charging.research.northwind-motors.com",
      "{"m".repeat(64)}@{long_label}.{long_label}.{long_label}.com",
    ]
    for address in addresses { _ = applicant(cast, "W".repeat(100), address) }
    tab = cast.organizer.open_tab("/")
    for screen in ["/to-do", "/people"] {
      tab.visit(screen)
      for width in widths {
        tab.resize(width, height)
        for address in addresses { expect is_whole(tab, address) }
        expect not tab.overflows_horizontally(css("html"))
      }
    }
  })
}
