// Sending a vehicle through the page.
import test_tabs { BrowserTab, css }
import server/scenarios { TestClient, becomes_true, kill, start, wait }
import ../share/sheets { clean_pass }
import ./event
import ./machines
import ./main { play }
import ./people { id_of }
import ./rounds
import ./yard { published }
import ../share/sides
import ./account

with scenarios, test_tabs

fn picked(office: TestClient, charger: Str, vehicle: Str) -> BrowserTab {
  tab = office.open_tab("/rounds")
  tab.click("Send a vehicle to {charger}")
  tab.type("Vehicle to send", vehicle)
  tab
}

const v3: Str = "V3 Estate · Elm"
const v4: Str = "V4 Glider · Gorse"

fn codes_on(tab: BrowserTab) -> Text { tab.texts(css(".fixtures .code")).join(" ") }

fn open_bays(tab: BrowserTab) -> List<Str> {
  ["C1", "C2", "C3"].filter(it => tab.is_visible("Send a vehicle to {it}"))
}

test "an organizer sends a vehicle from a phone, and everyone sees it, even after a restart" {
  set_time_limit(2m)
  play(() => {
    field = yard.field_in_round_one()
    observer = field.cast.observer.open_tab("/rounds")
    footnote = observer.texts(css("main small.muted"))
    wait(20m)
    field.cast.ann.send(Server.machines.set_ready("V1", false))
    tab = field.cast.organizer.open_tab("/rounds")
    tab.resize(320, 640)
    tab.click("Send a vehicle to C1")
    expect tab.is_visible("V1 has this bay in round 1, and will be taken out of the round.")
    expect tab.texts(css("option")) == ["Choose a vehicle", v3, v4]
    tab.type("Vehicle to send", v3)
    expect not tab.overflows_horizontally(css("html, dialog"))
    tab.click("Send")
    expect codes_on(tab) == "V3 C1 V2 C2" and tab.count(css("dialog")) == 0

    if each(false, true) {
      kill()
      start([])
    }

    observer.reload()
    expect codes_on(observer) == "V3 C1 V2 C2" and observer.is_visible("Round 1 (current)")
    expect footnote.size == 1 and observer.texts(css("main small.muted")) == footnote
    observer.visit("/")
    expect observer.is_visible("V3 with C1: This round")
      and observer.is_visible("V1 with C1: Not tried")
    for engineer in [field.drivers[2], field.cast.cy] {
      desk_tab = engineer.open_tab("/to-do")
      expect desk_tab.is_visible("Your tests this round") and codes_on(desk_tab) == "V3 C1"
    }

    expect field.cast.ann.open_tab("/to-do").is_visible("No pairing is waiting for you.")
  })
}

test "only an organizer is offered a bay, if it's empty or still waiting in the current round" {
  set_time_limit(2m)
  play(() => {
    field = yard.field_in_round_one()
    for other in [field.cast.referee, field.cast.ann, field.cast.observer] {
      expect open_bays(other.open_tab("/rounds")).is_empty()
    }

    tab = field.cast.organizer.open_tab("/rounds")
    expect open_bays(tab) == ["C1", "C2", "C3"] and tab.texts(css(".empty-bays .code")) == ["C3"]
    yard.sign(field.cast.ann, :submitted(clean_pass))
    field.settle(2, 2, clean_pass)
    yard.sign(field.cast.bo, :asked_for_retest("To be sure"), pair: sides.Pair {
      vehicle: "V2",
      charger: "C2",
    })

    tab.reload()
    expect open_bays(tab) == ["C3"]

    yard.publish(field.cast.organizer, [(4, 1)])
    tab.reload()
    expect open_bays(tab) == ["C1", "C2", "C3"]
    tab.click("Round 1")
    expect open_bays(tab).is_empty()
    field.cast.organizer.send(Server.event.set_closed(true))
    expect open_bays(field.cast.organizer.open_tab("/rounds")).is_empty()
  })
}

test "an empty bay takes a vehicle once one is picked, and a canceled pick is forgotten" {
  play(() => {
    field = yard.field_in_round_one()
    tab = picked(field.cast.organizer, "C1", v3)
    tab.click("Cancel")
    tab.click("Send a vehicle to C3")
    expect tab.is_visible("This bay has no pair in round 1.") and tab.value("Vehicle to send") == ""
    tab.click("Send")
    expect published(field.cast.observer) == ["V1-C1 V2-C2"]
      and tab.is_focused("Vehicle to send")
      and tab.count(css(".form-error")) == 0
    tab.type("Vehicle to send", v4)
    tab.click("Send")
    expect codes_on(tab) == "V1 C1 V2 C2 V4 C3" and not tab.is_visible("Bays with no pair")
  })
}

test "if there's nothing to pick, the form says so" {
  play(() => {
    office = yard.field_in_round_one().cast.organizer
    for code in ["V3", "V4", "C3"] { office.send(Server.machines.set_ready(code, false)) }
    (charger, message) = each(
      ("C1", "No vehicle can be sent to C1."),
      ("C3", "C3 isn't ready, so no vehicle can be sent there."),
    )
    tab = office.open_tab("/rounds")
    tab.click("Send a vehicle to {charger}")
    expect tab.has_text(css("dialog"), message) and tab.count(css("select")) == 0
  })
}

// What may happen while V3 is picked for C1.
table Upset  | reason: Str {
  submitted  | "V1 and C1 are no longer waiting to test"
  confirmed  | "V1 and C1 are no longer waiting to test"
  broke_down | "V3 isn't ready."
  new_round  | "A later round has been published"
  closed     | "The event has closed"
}

// The page may or may not have heard of the change by the time of the press.
test "a form that has been overtaken is refused with the reason, and keeps its pick" {
  set_time_limit(2m)
  play(() => {
    field = yard.field_in_round_one()
    (office, upset) = (field.cast.organizer, each(Upset.all))
    tab = picked(office, "C1", v3)
    has_heard = each(true, false)
    if not has_heard { tab.set_network(:offline) }
    match upset {
      :submitted => yard.sign(field.cast.ann, :submitted(clean_pass))
      :confirmed => yard.agree(field.cast.ann, field.cast.cy, clean_pass)
      :broke_down => office.send(Server.machines.set_ready("V3", false))
      :new_round => yard.publish(office, [(4, 1)])
      :closed => office.send(Server.event.set_closed(true))
    }

    if has_heard { wait(15s) } else { tab.set_network(:ok) }
    before = office.send(Server.rounds.list())
    tab.click("Send")
    wait(15s)
    expect tab.has_text(css(".form-error"), upset.reason) and tab.value("Vehicle to send") == "V3"
    expect office.send(Server.rounds.list()) == before and published(office).last() == "V1-C1 V2-C2"
  })
}

test "of two organizers who have one bay open, the second is refused and shown its new pair" {
  play(() => {
    field = yard.field_in_round_one()
    office = field.cast.organizer
    office.send(Server.people.set_role(id_of(office, "rita"), :organizer))
    (first, second) = (picked(office, "C2", v3), picked(account.signed_in("rita"), "C2", v4))
    expect second.has_text(css("dialog"), "V2 has this bay")
    first.click("Send")
    if each(true, false) {
      expect becomes_true(15s, () => second.has_text(css("dialog"), "V3 has this bay"))
    }

    second.click("Send")
    wait(15s)
    expect published(field.cast.observer) == ["V1-C1 V3-C2"]
      and second.has_text(css(".form-error"), "changed")
    expect second.has_text(css("dialog"), "V3 has this bay")
    second.click("Send")
    expect published(field.cast.observer) == ["V1-C1 V4-C2"]
  })
}
