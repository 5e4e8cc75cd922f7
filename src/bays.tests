// Sending a vehicle by calling the server directly. bays_page.tests uses the form.
import tasks
import server/scenarios { TestClient, wait }
import ../share/sheets { clean_pass }
import ./account { signed_in }
import ./main { play }
import ./yard { Field, publish, published, publishing, tripped, v1_c1 }
import ./scoreboard
import ./teams
import ./rounds

with scenarios

// The call that a form would make which shows this bay with `shown` in it.
fn sending(
  vehicle: Str,
  charger: Str,
  shown: Text? = none,
  round: Int = 1,
) -> calls.ExportCall<()> {
  Server.bays.send(Seen.of(Bay { round, charger, vehicle: shown }), vehicle)
}

// Returns why the call was refused, having checked that it changed no round.
fn refusal(field: Field, call: calls.ExportCall<()>) -> Text {
  before = field.cast.observer.send(Server.rounds.list())
  field.cast.organizer.send(call) catch e {
    expect field.cast.observer.send(Server.rounds.list()) == before
    return e.message
  }

  panic("it was saved")
}

fn offered(office: TestClient, charger: Str) -> List<Text> {
  office.send(Server.bays.offer(1, charger)).vehicles.map(it => it.code)
}

fn set_ready(office: TestClient, codes: [Str], is_ready: Bool) {
  for code in codes { office.send(Server.machines.set_ready(code, is_ready)) }
}

test "the next round is planned as if the new pair had been published, and not the old" {
  play(() => {
    office = yard.field_in_round_one().cast.organizer
    set_ready(office, ["V1"], false)
    office.send(sending("V3", "C1", shown: "V1"))
    set_ready(office, ["V1"], true)
    set_ready(office, ["V2", "V4", "C2", "C3"], false)
    proposal = office.send(Server.rounds.propose([], []))
    expect proposal.plan == rounds.Plan { number: 2, pairs: [v1_c1] }
    expect proposal.chosen[0].reason is :untried and proposal.others.is_empty()

    set_ready(office, ["V4", "C3"], true)
    office.send(sending("V4", "C3"))
    expect published(office) == ["V3-C1 V2-C2 V4-C3"]
  })
}

test "a vehicle has to be ready, and untried or due a retest, and it keeps its point" {
  play(() => {
    field = yard.four_by_three()
    office = field.cast.organizer
    field.settle(4, 1, clean_pass)
    publish(office, [(1, 1), (2, 2)])
    set_ready(office, ["V3"], false)
    expect offered(office, "C1").is_empty()
    expect refusal(field, sending("V3", "C1", shown: "V1")) == "V3 isn't ready."
    expect refusal(field, sending("V4", "C1", shown: "V1")) == "V4 and C1 already have a result."

    v4_c1 = Pair { vehicle: "V4", charger: "C1" }
    yard.sign(field.drivers[3], :asked_for_retest("New cable"), pair: v4_c1)
    before = office.send(Server.pairings.get(v4_c1))
    expect offered(office, "C1") == ["V4"]
    office.send(sending("V4", "C1", shown: "V1"))
    expect published(office) == ["V4-C1 V2-C2"]
      and office.send(Server.pairings.get(v4_c1)) == before
    best = office.send(Server.scoreboard.board()).standings[0]
    expect best.machine.code == "V4" and best.passed == 1
  })
}

test "a pairing isn't sent while it's being signed, or once it has been settled in this round" {
  play(() => {
    field = yard.field_in_round_one()
    (office, v3_c3) = (field.cast.organizer, Pair { vehicle: "V3", charger: "C3" })
    expect offered(office, "C3") == ["V3", "V4"]
    yard.sign(field.drivers[2], :submitted(tripped), pair: v3_c3)
    expect refusal(field, sending("V3", "C3")) == "A result of V3 with C3 is being signed."
    yard.sign(field.operators[2], :confirmed(0), pair: v3_c3)
    yard.sign(field.drivers[2], :asked_for_retest("New fuse"), pair: v3_c3)
    expect offered(office, "C3") == ["V4"]
    expect refusal(field, sending("V3", "C3"))
      == "V3 and C3 have settled a result since this round was published."

    publish(office, [(4, 1)])
    office.send(sending("V3", "C3", round: 2))
    expect published(office) == ["V4-C1 V3-C3", "V1-C1 V2-C2"]
  })
}

test "publishing and sending each name their own first obstacle" {
  play(() => {
    field = yard.four_by_three()
    (office, v3_c3) = (field.cast.organizer, Pair { vehicle: "V3", charger: "C3" })
    publish(office, [(1, 1)])
    yard.sign(field.drivers[2], :submitted(clean_pass), pair: v3_c3)
    set_ready(office, ["V3"], false)
    expect refusal(field, publishing(2, [v3_c3])) == "V3 isn't ready."
    expect refusal(field, sending("V3", "C3")) == "A result of V3 with C3 is being signed."

    set_ready(office, ["V3"], true)
    expect refusal(field, publishing(2, [v3_c3])) == "V3 and C3 already have a result."
    expect refusal(field, publishing(2, [v1_c1])) == "V1 and C1 are in the current round."
  })
}

test "a vehicle that has a bay in the round isn't sent to any, even once it has finished" {
  play(() => {
    field = yard.field_in_round_one()
    if each(false, true) { field.settle(2, 2, clean_pass) }
    taken = "V2 is already paired with C2 in this round."
    expect refusal(field, sending("V2", "C3")) == taken
    expect refusal(field, sending("V2", "C1", shown: "V1")) == taken
    expect refusal(field, sending("V1", "C1", shown: "V1")).starts_with("V1 is already paired")
    expect offered(field.cast.organizer, "C1") == ["V3", "V4"]
  })
}

test "a bay isn't given away once its pair has a result, even if a retest is then due" {
  play(() => {
    field = yard.field_in_round_one()
    (call, why) = (sending("V3", "C1", shown: "V1"), "V1 and C1 are no longer waiting to test")
    yard.sign(field.cast.ann, :submitted(tripped))
    expect refusal(field, call).starts_with(why)
    yard.sign(field.cast.cy, :confirmed(0))
    expect refusal(field, call).starts_with(why)
    yard.sign(field.cast.ann, :asked_for_retest("New fuse"))
    expect refusal(field, call).starts_with(why)
    expect offered(field.cast.organizer, "C1") fails e and e.message.starts_with(why)
  })
}

test "a change to the bay's own pair stops a save, and a change to another bay doesn't" {
  play(() => {
    field = yard.field_in_round_one()
    office = field.cast.organizer
    office.send(sending("V3", "C2", shown: "V2"))
    expect refusal(field, sending("V4", "C2", shown: "V2")).starts_with("C2's pair has just been")
    office.send(sending("V2", "C3"))
    expect refusal(field, sending("V4", "C3")).starts_with("C3's pair has just been changed.")
    office.send(sending("V4", "C1", shown: "V1"))
    expect published(office) == ["V4-C1 V3-C2 V2-C3"]
  })
}

test "a pair that was replaced and then put back doesn't stop a save" {
  play(() => {
    office = yard.four_by_three().cast.organizer
    publish(office, [(1, 1)])
    shown = office.send(Server.bays.offer(1, "C1")).bay
    office.send(sending("V2", "C1", shown: "V1"))
    office.send(sending("V1", "C1", shown: "V2"))
    office.send(Server.bays.send(Seen.of(shown), "V4"))
    expect published(office) == ["V4-C1"]
  })
}

test "only an organizer sends a vehicle, in the current round of an open event" {
  play(() => {
    field = yard.field_in_round_one()
    (office, call) = (field.cast.organizer, sending("V3", "C3"))
    for other in [field.cast.referee, field.drivers[2], field.operators[2], field.cast.observer] {
      expect other.send(call) fails e and e.kind is :forbidden
    }

    office.send(Server.event.set_closed(true))
    expect refusal(field, call).starts_with("The event has closed")
    office.send(Server.event.set_closed(false))
    publish(office, [(4, 1)])
    expect refusal(field, call) == "A later round has been published, so round 1 can't be changed."
    expect published(office) == ["V4-C1", "V1-C1 V2-C2"]
  })
}

test "the round, the charger and the vehicle have to exist, and the charger has to be ready" {
  play(() => {
    field = yard.field_in_round_one()
    for round in [-1, 0, 2] {
      expect refusal(field, sending("V3", "C3", round: round)) == "That round isn't in the event."
    }

    expect refusal(field, sending("V3", "C9")) == "That machine isn't in the event."
    expect refusal(field, sending("V3", "V4")) == "Only a charger has a bay."
    for code in ["V9", "C1", ""] {
      expect refusal(field, sending(code, "C3")) == "That pairing isn't in the event."
    }

    set_ready(field.cast.organizer, ["C3"], false)
    expect refusal(field, sending("V3", "C3")).starts_with("C3 isn't ready")
  })
}

test "a pair that was replaced doesn't use up one of a fix check's three rounds" {
  play(() => {
    field = yard.four_by_three()
    office = field.cast.organizer
    for build in [1, 2] {
      publish(office, [(1, 1)])
      field.settle(1, 1, yard.on_builds(yard.refused_contract, build))
      yard.fix(field.cast.ann)
    }

    publish(office, [(1, 1)])
    office.send(sending("V3", "C1", shown: "V1", round: 3))
    expect published(office) == ["V3-C1", "V1-C1", "V1-C1"]
    proposal = office.send(Server.rounds.propose([], []))
    expect proposal.plan.number == 4
    expect proposal.chosen.first_where(it => it.fixture.pair == v1_c1)?.reason
      is some(:fix_check(_))
  })
}

test "a vehicle that was sent can't be removed, and the one that it replaced can" {
  play(() => {
    office = yard.field_in_round_one().cast.organizer
    office.send(sending("V3", "C1", shown: "V1"))
    removals = Map.of(office.send(Server.machines.list()), it => (it.code, Seen.of(it)))
    office.send(Server.machines.remove(removals.get("V1") else never))
    expect office.send(Server.machines.remove(removals.get("V3") else never)) fails e
      and e.message.contains("part of the event's record")
  })
}

// Enters this many machines of each side, in an event that has nobody but its organizer.
fn bare_yard(size: Int) -> TestClient {
  office = signed_in("admin")
  for side in sides.Side.all {
    team_id = office.send(Server.teams.add(side, side.plural))
    for _ in 0..size {
      _ = office.send(Server.machines.add(team_id, machines.Nameplate { name: "Mule" }))
    }
  }

  office
}

test "the vehicles on offer and the bays are in the order of their codes, with 10 after 9" {
  play(() => {
    office = bare_yard(11)
    publish(office, [(1, 2), (2, 11)])
    expect offered(office, "C10") == List.filled_by(9, i => Text("V{i + 3}"))
    for (vehicle, charger) in [("V3", "C10"), ("V4", "C9"), ("V10", "C1")] {
      office.send(sending(vehicle, charger))
    }

    expect published(office) == ["V10-C1 V1-C2 V4-C9 V3-C10 V2-C11"]
  })
}

test "of two vehicles that are sent at once, both are saved only if they share no machine" {
  play(() => {
    office = bare_yard(3)
    publish(office, [(1, 1)])
    (vehicle, charger) = each(("V3", "C2"), ("V2", "C3"), ("V3", "C3"))
    racing = [sending("V2", "C2"), sending(vehicle, charger)]
    simulate(only: [], () => {
      won = tasks.map_index(2, i => office.post_call(racing[i]).status() == 200)
      expect won.count(it => it) == if (vehicle, charger) == ("V3", "C3") { 2 } else { 1 }
      first = if won[0] { " V2-C2" } else { "" }
      second: Text = if won[1] { " {vehicle}-{charger}" } else { "" }
      expect published(office) == ["V1-C1{first}{second}"]
    })
  })
}
