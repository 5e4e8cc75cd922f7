// Logging a fix by calling the server directly, as anyone could. fixes_page.tests uses the form.
import calls { ExportCall }
import tasks
import server/scenarios { TestClient, anonymous }
import ../share/sheets { clean_pass }
import ./account { signed_in }
import ./main { play }
import ./people { id_of }
import ./yard { v1_with }
import ./crew
import ./pairings
import ./scoreboard

with scenarios

fn labels(person: TestClient, code: Str = "V1") -> List<Text> {
  (person.send(Server.fixes.builds()).get(code) else never).map(it => it.label())
}

fn on_build(build: Int, name: Name = "Firmware 2.4") -> ExportCall<()> {
  Server.fixes.log(Seen.of(Basis { code: "V1", build }), name, "Added the roots")
}

test "each fix adds the next build, which everyone sees, and leaves readiness as it was" {
  play(() => {
    cast = yard.set_up()
    is_ready = each(true, false)
    cast.ann.send(Server.machines.set_ready("V1", is_ready))
    expect labels(cast.observer) == ["Build 1: As entered"]
    cast.ann.send(on_build(1))
    cast.ann.send(on_build(2, "New lock"))
    expect labels(cast.observer)
      == ["Build 1: As entered", "Build 2: Firmware 2.4", "Build 3: New lock"]
    expect labels(cast.observer, "V2") == ["Build 1: As entered"]
    expect cast.ann.send(Server.pairings.get(yard.v1_c1)).vehicle.is_ready == is_ready
  })
}

test "only someone on the machine's team logs a fix, and only while the event is open" {
  play(() => {
    cast = yard.set_up()
    expect anonymous().send(on_build(1)) fails e and e.kind is :signed_out
    for other in [cast.cy, cast.bo, cast.organizer, cast.referee, cast.observer] {
      expect other.send(on_build(1)) fails e and e.kind is :forbidden
    }

    cast.organizer.send(Server.event.set_closed(true))
    expect cast.ann.send(on_build(1)) fails e and e.message.contains("has closed")
    expect labels(cast.ann).size == 1
  })
}

// The types rule most of these out, so this edits a request as a caller could.
test "a fix needs a name of up to 40 characters, and notes of up to 2,000" {
  play(() => {
    ann = yard.set_up().ann
    for (name, notes, status) in [
      (Text(" "), Text("Roots"), 400),
      ("é".repeat(41), "Roots", 400),
      ("Firmware", " ", 400),
      ("Firmware", "é".repeat(2_001), 400),
      ("é".repeat(40), "é".repeat(2_000), 200),
    ] {
      expect labels(ann).size == 1
      var call = ann.new_call(on_build(1))
      call.body = call.body.replace("Firmware 2.4", name).replace("Added the roots", notes)
      expect call.send().status() == status
    }
  })
}

test "build 100 is the last" {
  play(() => {
    ann = yard.set_up().ann
    for build in 1..100 { ann.send(on_build(build)) }
    expect ann.send(on_build(100)) fails e
      and e.message == "V1 is on build 100, and can't have any more."
    expect labels(ann).size == 100
  })
}

test "a machine that has a fix isn't removed, though it has no results and no round" {
  play(() => {
    cast = yard.set_up()
    cast.ann.send(on_build(1))
    v1 = cast.organizer.send(Server.pairings.get(yard.v1_c1)).vehicle
    expect cast.organizer.send(Server.machines.remove(Seen.of(v1))) fails e
      and e.message.contains("part of the event's record")
  })
}

test "of two fixes that are sent at once from the same build, just one is saved" {
  play(() => {
    ann = yard.engineer(signed_in("admin"), "ann", :vehicle, "Alder", "Arrow")
    names: List<Name> = ["Firmware 2.4", "New lock"]
    simulate(only: [], () => {
      won = tasks.map_index(2, i => ann.post_call(on_build(1, names[i])).status() == 200)
      expect won[0] != won[1]
      expect labels(ann)[1..] == ["Build 2: {names[won.find(true) else never]}"]
    })
  })
}

fn due(person: TestClient) -> List<Text> {
  cells = person.send(Server.scoreboard.board()).rows.flat_map(it => it.cells)
  cells.filter(it => it.progress.is_retest_due).map(it => "{it.pair.vehicle} {it.pair.charger}")
}

fn offered(person: TestClient, code: Str = "V1") -> List<Text> {
  person.send(Server.fixes.offer(code)).choices
    .map(it => "{it.partner.code} {it.outcome.name}: {it.obstacle else "free"}")
}

test "a fix asks for a retest of each ticked pairing, giving just the build's number and name" {
  play(() => {
    cast = yard.troubled_field().cast
    expect offered(cast.ann) == ["C1 no_pass: free", "C2 no_pass: free", "C3 passed: free"]
    yard.fix(cast.ann)
    expect labels(cast.ann).size == 2 and due(cast.observer) == ["V1 C1", "V1 C2"]
    expect cast.ann.send(Server.scoreboard.board()).standings.first()?.passed == 1

    request = cast.cy.send(Server.pairings.get(yard.v1_c1)).details?.lines.last() else never
    expect request.name == "ann" and request.side == :vehicle
    expect request.act == :asked_for_retest("Build 2: Firmware 2.4")
    yard.sign(cast.ann, :canceled_retest)
    expect due(cast.observer) == ["V1 C2"]
  })
}

test "a pairing is offered once it has a score, with the reason if this person can't retest it" {
  play(() => {
    cast = yard.troubled_field().cast
    yard.sign(cast.bo, :submitted(clean_pass), pair: Pair { vehicle: "V2", charger: "C1" })
    expect offered(cast.bo, "V2").is_empty()
    yard.sign(cast.di, :asked_for_retest("New roots"), pair: v1_with("C2"))
    yard.sign(cast.ann, :asked_for_retest("New roots"), pair: v1_with("C3"))
    yard.sign(cast.ann, :submitted(clean_pass), pair: v1_with("C3"))
    expect offered(cast.cy, "C1") == ["V1 no_pass: free"]
    expect offered(cast.cy) fails e and e.kind is :forbidden

    cast.organizer.send(Server.crew.assign(id_of(cast.organizer, "cy"), yard.team_id(cast.ann)))
    expect offered(cast.cy) == [
      "C1 no_pass: You've taken part in this pairing in another role, so someone else has to do this.",
      "C2 no_pass: A retest has already been asked for.",
      "C3 passed: A result has to be settled before it's retested.",
    ]

    for choice in cast.cy.send(Server.fixes.offer("V1")).choices {
      expect cast.cy.send(ticking([choice.place])) fails e and e.message == choice.obstacle
    }

    expect labels(cast.ann).size == 1
  })
}

fn ticking(ticked: List<Place>) -> ExportCall<()> {
  Server.fixes.log(Seen.of(Basis { code: "V1", build: 1, ticked }), "Firmware 2.4", "Roots")
}

test "nothing is saved if a ticked pairing has changed, even if it has changed back" {
  play(() => {
    cast = yard.troubled_field().cast
    stale = yard.fixing(cast.ann)
    yard.sign(cast.di, :asked_for_retest("New roots"), pair: v1_with("C2"))
    expect cast.ann.send(stale) fails e and e.message.contains("just added to V1 with C2.")
    yard.sign(cast.di, :canceled_retest, pair: v1_with("C2"))
    expect cast.ann.send(stale) fails e and e.message.contains("Look at it again")
    expect labels(cast.ann).size == 1 and due(cast.ann).is_empty()
  })
}

test "a fix asks for no retest of another machine, even its own team's, and for none twice" {
  play(() => {
    cast = yard.set_up()
    _ = cast.organizer.send(Server.machines.add(yard.team_id(cast.ann), machines.Nameplate {
      name: "Mule",
    }))

    v3_c1 = Pair { vehicle: "V3", charger: "C1" }
    for pair in [yard.v1_c1, v3_c1] { yard.agree(cast.ann, cast.cy, clean_pass, pair: pair) }

    own = Place { pair: yard.v1_c1, entry_count: 2 }
    for second in [
      Place { pair: v3_c1, entry_count: 2 },
      Place { pair: Pair { vehicle: "V2", charger: "V1" }, entry_count: 0 },
      Place { ..own, entry_count: 3 },
      own,
    ] {
      expect cast.ann.send(ticking([own, second])) fails _
      expect labels(cast.ann).size == 1 and due(cast.ann).is_empty()
    }
  })
}

test "if both sides of a failure log a fix at once, one is saved whole and the other not at all" {
  play(() => {
    (office, ann, cy) = yard.one_bay()
    yard.agree(ann, cy, yard.refused_contract)
    racing = [(ann, yard.fixing(ann), "V1"), (cy, yard.fixing(cy), "C1")]
    simulate(only: [], () => {
      won = tasks.map_index(2, i => racing[i].0.post_call(racing[i].1).status() == 200)
      expect won[0] != won[1]
      expect racing.map(it => labels(office, it.2).size == 2) == won
      expect ann.send(Server.pairings.get(yard.v1_c1)).details?.lines.size == 3
    })
  })
}
