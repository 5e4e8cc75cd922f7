import test_tabs { BrowserTab, css }
import server/scenarios { TestClient }
import ../share/sheets { Sheet, Step, clean_pass }
import ./account { signed_in }
import ./main { play }
import ./yard { Field, publishing, refused_contract, tripped, v1_c1 }
import ./sample

with scenarios

fn proposed(official: TestClient) -> List<Text> {
  official.send(Server.rounds.propose([], [])).plan.pairs.map(it => "{it.vehicle} {it.charger}")
}

test "a proposal leaves out what's booked, being signed, settled or not ready" {
  play(() => {
    cast = yard.set_up()
    cast.bo.send(Server.machines.set_ready("V2", false))
    cast.di.send(Server.machines.set_ready("C2", false))
    expect proposed(cast.referee) == ["V1 C1"]
    cast.organizer.send(publishing(1, [v1_c1]))
    expect proposed(cast.referee).is_empty()
    yard.sign(cast.ann, :submitted(tripped))
    expect proposed(cast.referee).is_empty()
    yard.sign(cast.cy, :confirmed(0))
    expect proposed(cast.referee).is_empty()
    yard.sign(cast.cy, :asked_for_retest("New fuse"))
    expect proposed(cast.referee) == ["V1 C1"]
  })
}

// Only one bay is open, and either vehicle in turn has had a test that the other hasn't.
test "a bay goes to the vehicle that has had fewer turns, but to an untried pair before a retest" {
  play(() => {
    cast = yard.set_up()
    (busy, rested) = each((cast.ann, cast.bo), (cast.bo, cast.ann))
    yard.agree(busy, cast.di, clean_pass)
    cast.di.send(Server.machines.set_ready("C2", false))
    expect proposed(cast.referee) == ["{yard.machine_of(rested)} C1"]

    yard.agree(rested, cast.cy, clean_pass)
    pair = Pair { vehicle: yard.machine_of(rested), charger: "C1" }
    yard.sign(rested, :asked_for_retest("New firmware"), pair: pair)
    expect proposed(cast.referee) == ["{yard.machine_of(busy)} C1"]
  })
}

test "a round that's impossible or out of date is refused, with the reason" {
  play(() => {
    cast = yard.set_up()
    (office, v2_c1) = (cast.organizer, Pair { vehicle: "V2", charger: "C1" })
    expect office.send(publishing(1, [])) fails e and e.message.contains("at least one")
    expect office.send(publishing(1, [v1_c1, v2_c1])) fails e and e.message.contains("two places")
    v1_c2 = Pair { vehicle: "V1", charger: "C2" }
    expect office.send(publishing(1, [v1_c1, v1_c2])) fails e and e.message.contains("two places")
    expect office.send(publishing(1, [v1_c1, Pair { vehicle: "C1", charger: "V2" }])) fails e
      and e.kind is :not_found
    expect office.send(publishing(1, [v1_c1, v1_c1])) fails e and e.message.contains("two places")
    cast.bo.send(Server.machines.set_ready("V2", false))
    expect office.send(publishing(1, [v2_c1])) fails e and e.message == "V2 isn't ready."
    office.send(publishing(1, [v1_c1]))
    expect office.send(publishing(1, [v1_c1])) fails e
      and e.message.contains("already been published")
    yard.agree(cast.ann, cast.cy, clean_pass)
    expect office.send(publishing(2, [v1_c1])) fails e
      and e.message == "V1 and C1 already have a result."
  })
}

test "only officials see a proposal, and only an organizer publishes it, while the event is open" {
  play(() => {
    cast = yard.set_up()
    expect proposed(cast.ann) fails e and e.kind is :forbidden
    expect cast.referee.send(publishing(1, [v1_c1])) fails e and e.kind is :forbidden
    cast.organizer.send(Server.event.set_closed(true))
    expect cast.organizer.send(publishing(1, [v1_c1])) fails e and e.message.contains("has closed")
  })
}

test "a round cross-checks a failure, and the teams see its pairs but not its reasons"
    with test_tabs {
  play(() => {
    cast = yard.set_up()
    yard.agree(cast.ann, cast.cy, tripped)
    yard.agree(cast.bo, cast.di, clean_pass)
    office = cast.organizer.open_tab("/rounds")
    expect office.is_visible("No round has been published yet.")
    office.click("Plan round 1")
    expect office.texts(css(".why small")) == [
      "C1 failed to deliver power with V1. V2 has passed a test and not failed since, so this tests whether the fault is C1's.",
      "V1 failed to deliver power with C1. C2 has passed a test and not failed since, so this tests whether the fault is V1's.",
    ]
    office.click("Publish round 1")
    expect office.address() == "/rounds"

    bo = cast.bo.open_tab("/rounds")
    expect bo.texts(css(".fixtures .code")) == ["V2", "C1", "V1", "C2"]
    bo.visit("/")
    expect bo.is_visible("V2 with C1: This round") and bo.count(css(".booked")) == 2
    bo.visit("/rounds/next")
    expect bo.is_visible("That's only for the officials.")
  })
}

test "an organizer includes and leaves out pairs, and the rest is planned round them"
    with test_tabs {
  play(() => {
    office = yard.set_up().organizer.open_tab("/rounds/next")
    office.type("Include another pairing", "arrow c1")
    office.click("V1 Arrow with C1 Cube · Untried")
    expect office.texts(css(".fixtures .code")) == ["V1", "C1", "V2", "C2"]
    office.click("Leave out V2 with C2")
    expect office.is_visible("Sitting out: C2, V2")
    office.click("Publish round 1")
    expect office.texts(css(".fixtures .code")) == ["V1", "C1"]
      and office.is_visible("Round 1 (current)")
  })
}

fn include(tab: BrowserTab, option: Str) {
  tab.type("Include another pairing", option)
  tab.click("{option} · Untried")
}

// Each row's bay, and then its machines.
fn bays_on(tab: BrowserTab) -> Text { tab.texts(css(".fixtures :is(td > b, .code)")).join(" ") }

test "the latest pair to be included wins a clash, and a bay with no name goes by its charger"
    with test_tabs {
  play(() => {
    cast = yard.set_up()
    (office, crossed) = (cast.organizer.open_tab("/rounds/next"), "At C1 V2 C1 At C2 V1 C2")
    include(office, "V1 Arrow with C1 Cube")
    include(office, "V1 Arrow with C2 Dock")
    expect bays_on(office) == crossed
    office.click("Leave out V1 with C2")
    expect bays_on(office) == "At C1 V1 C1 At C2 V2 C2"
    include(office, "V1 Arrow with C2 Dock")
    expect bays_on(office) == crossed

    office.click("Publish round 1")
    expect office.address() == "/rounds" and bays_on(office) == crossed
    expect bays_on(cast.ann.open_tab("/to-do")) == "At C2 V1 C2"
  })
}

// The codes of the machines that are marked as not ready.
pub fn marked_on(tab: BrowserTab) -> List<Text> {
  codes = tab.texts(css(".machine-name", showing: "Not ready")).map(it => Text(it.first_bytes(2)))
  expect tab.count(css(".badge", text: "Not ready")) == codes.size
  codes
}

test "the current round marks the machines that aren't ready, and no earlier round does"
    with test_tabs {
  set_time_limit(2m)
  play(() => {
    office = signed_in("admin")
    office.send(Server.sample.load())
    for code in ["V1", "C6"] { office.send(Server.machines.set_ready(code, false)) }
    expect marked_on(office.open_tab("/rounds")) == ["V1", "C6"]
    tab = account.joined("obi").open_tab("/rounds")
    expect marked_on(tab) == ["V1", "C6"]
    for number in 1..=4 {
      tab.click("Round {number}")
      expect marked_on(tab).is_empty()
    }

    tab.click("Round 5 (current)")
    office.send(Server.machines.set_ready("V1", true))
    expect scenarios.becomes_true(15s, () => marked_on(tab) == ["C6"])

    // Once it's no longer the current round, it loses its marks.
    yard.publish(office, [(3, 4)])
    tab.reload()
    tab.click("Round 5")
    expect marked_on(tab).is_empty()
  })
}

fn open_only(field: Field, ready: Str) {
  for code in ["C1", "C2", "C3"] {
    field.cast.organizer.send(Server.machines.set_ready(code, code == ready))
  }
}

// Only this one of its three chargers is ready.
fn field_open_at(charger: Str) -> Field {
  field = yard.three_by_three()
  open_only(field, charger)
  field
}

fn described(suggestions: [Suggestion]) -> List<Text> {
  suggestions.map(it => {
    why: Text = match it.reason {
      :fix_check(mended) =>
        "fix check of {mended.map(one => "{one.code} {one.latest.label()}").join(" and ")}"
      :cross_check(question) =>
        "{question.suspect} failed to {question.step.verb} with {question.rival}"
      :untried => "untried"
      :retest => "retest"
    }

    "{it.fixture.pair.vehicle} {it.fixture.pair.charger}: {why}"
  })
}

fn round(field: Field) -> List<Text> {
  described(field.cast.organizer.send(Server.rounds.propose([], [])).chosen)
}

test "a round is the same whichever step a rival failed" {
  play(() => {
    field = field_open_at("C2")
    field.settle(1, 1, sheets.ended_at(each(Step.all), "It gave up"))
    field.settle(2, 2, tripped)
    expect round(field) == ["V3 C2: untried"]
  })
}

test "a lone failure is cross-checked against a partner that has passed" {
  play(() => {
    field = field_open_at("C2")
    field.settle(1, 1, refused_contract)
    field.settle(2, 2, clean_pass)
    expect round(field) == ["V1 C2: V1 failed to authorize with C1"]
  })
}

test "a machine that has passed since its failure no longer comes first" {
  play(() => {
    field = field_open_at("C3")
    field.settle(1, 1, refused_contract)
    field.settle(2, 3, clean_pass)
    field.settle(1, 2, clean_pass)
    expect round(field) == ["V3 C3: untried"]
    expect described(field.cast.organizer.send(Server.rounds.propose([], [])).others)
      == ["V1 C3: untried"]
  })
}

test "a failure after a pass is cross-checked, until its partner has two recent failures" {
  play(() => {
    field = field_open_at("C3")
    field.settle(1, 2, clean_pass)
    field.settle(2, 3, clean_pass)
    field.settle(1, 1, refused_contract)
    expect round(field) == ["V1 C3: V1 failed to authorize with C1"]
    field.settle(2, 1, tripped)
    expect round(field) == ["V3 C3: untried"]
  })
}

test "a cross-check goes by the result that scores now, and names its first failed step" {
  play(() => {
    field = field_open_at("C3")
    field.settle(1, 1, refused_contract)
    field.settle(2, 3, clean_pass)
    field.settle(1, 2, clean_pass)
    yard.sign(field.drivers[0], :asked_for_retest("New contract"))
    expect round(field) == ["V3 C3: untried"]
    field.settle(1, 1, Sheet { ..tripped, released: :failed })
    expect round(field) == ["V1 C3: V1 failed to deliver power with C1"]
  })
}

test "the sample has two cross-checks on offer" {
  play(() => {
    office = signed_in("admin")
    office.send(Server.sample.load())
    proposal = office.send(Server.rounds.propose([], []))
    offered = (proposal.chosen + proposal.others).filter(it => it.reason is :cross_check(_))
    expect described(offered).sorted()
      == ["V2 C6: V2 failed to stop cleanly with C3", "V7 C5: C5 failed to deliver power with V6"]
  })
}

fn others(field: Field) -> List<Text> {
  described(field.cast.organizer.send(Server.rounds.propose([], [])).others)
}

test "a fixed failure comes before untried pairs, and a retest of an outdated pass after them" {
  play(() => {
    field = yard.troubled_field()
    yard.fix(field.cast.ann)
    open_only(field, "C1")
    expect round(field) == ["V1 C1: fix check of V1 Build 2: Firmware 2.4"]

    yard.sign(field.cast.ann, :asked_for_retest("To be sure"), pair: yard.v1_with("C3"))
    open_only(field, "C3")
    expect round(field) is (["V2 C3: untried"] | ["V3 C3: untried"])  // Those two tie.
    expect others(field).has("V1 C3: retest")
  })
}

test "a fix check needs a later build and a request, whichever side each comes from"
    with test_tabs {
  play(() => {
    field = field_open_at("C1")
    (ann, cy) = (field.cast.ann, field.cast.cy)
    yard.fix(ann, "Firmware 2.3")
    field.settle(1, 1, yard.on_builds(refused_contract, 2))
    yard.sign(ann, :asked_for_retest("Try again"))
    expect others(field).has("V1 C1: retest")

    yard.fix(cy, "New roots")
    expect round(field) == ["V1 C1: fix check of C1 Build 2: New roots"]
    yard.sign(ann, :canceled_retest)
    expect not (round(field) + others(field)).any(it => it.starts_with("V1 C1"))

    yard.fix(ann)
    yard.fix(ann, "Firmware 2.5")
    expect field.cast.referee.open_tab("/rounds/next").texts(css(".why > *")) == [
      "Fix check",
      "V1 is now on build 4, “Firmware 2.5”. C1 is now on build 2, “New roots”. This tests whether that mends their No pass.",
    ]
  })
}

test "a pair that has been in three rounds is no longer a fix check" {
  play(() => {
    field = field_open_at("C1")
    (office, ann) = (field.cast.organizer, field.cast.ann)
    office.send(Server.machines.set_ready("V3", false))
    for number in 1..=3 {
      if number > 1 {
        expect round(field) == ["V1 C1: fix check of V1 Build {number}: Firmware 2.4"]
      }

      yard.publish(office, [(1, 1)])
      field.settle(1, 1, yard.on_builds(refused_contract, number))
      yard.fix(ann)
    }

    expect round(field) == ["V2 C1: untried"] and others(field) == ["V1 C1: retest"]
  })
}

test "only the pair's own rounds count toward that limit, whether or not they were run" {
  play(() => {
    field = yard.troubled_field()
    yard.fix(field.cast.ann)
    for index, charger in ["C2", "C1", "C2", "C1", "C2"] {
      field.cast.organizer.send(publishing(index + 1, [yard.v1_with(charger)]))
    }

    field.cast.organizer.send(publishing(6, [Pair { vehicle: "V2", charger: "C1" }]))
    expect (round(field) + others(field)).filter(it => it.starts_with("V1")).sorted()
      == ["V1 C1: fix check of V1 Build 2: Firmware 2.4", "V1 C2: retest"]
  })
}

test "a search for retests finds a fix check that's on offer" with test_tabs {
  play(() => {
    cast = yard.troubled_field().cast
    yard.fix(cast.ann)
    office = cast.organizer.open_tab("/rounds/next")
    office.type("Include another pairing", "retest")
    expect office.texts(test_tabs.role(:option)).map(it => it.ends_with("· Fix check")) == [true]
  })
}
