// These call the server directly, as anyone could.
import calls { ExportCall }
import tasks
import server/scenarios { TestClient, anonymous }
import ./account { signed_in }
import ./main { play }
import ./yard
import ./pairings

with scenarios

fn labels(person: TestClient, code: Str = "V1") -> List<Text> {
  (person.send(Server.fixes.builds()).get(code) else never).map(it => it.label())
}

fn on_build(build: Int, name: Name = "Firmware 2.4") -> ExportCall<()> {
  Server.fixes.log(Seen.of(Basis { code: "V1", build }), name, "Added the roots")
}

test "each fix adds the next build, which everyone sees, and leaves readiness as it was" {
  play(() => {
    cast = yard.set_up()
    is_ready = each(true, false)
    cast.ann.send(Server.machines.set_ready("V1", is_ready))
    expect labels(cast.observer) == ["Build 1: As entered"]
    cast.ann.send(on_build(1))
    cast.ann.send(on_build(2, "New lock"))
    expect labels(cast.observer)
      == ["Build 1: As entered", "Build 2: Firmware 2.4", "Build 3: New lock"]
    expect labels(cast.observer, "V2") == ["Build 1: As entered"]
    expect cast.ann.send(Server.pairings.get(yard.v1_c1)).vehicle.is_ready == is_ready
  })
}

test "only someone on the machine's team logs a fix, and only while the event is open" {
  play(() => {
    cast = yard.set_up()
    expect anonymous().send(on_build(1)) fails e and e.kind is :signed_out
    for other in [cast.cy, cast.bo, cast.organizer, cast.referee, cast.observer] {
      expect other.send(on_build(1)) fails e and e.kind is :forbidden
    }

    cast.organizer.send(Server.event.set_closed(true))
    expect cast.ann.send(on_build(1)) fails e and e.message.contains("has closed")
    expect labels(cast.ann).size == 1
  })
}

// The types rule most of these out, so this edits a request as a caller could.
test "a fix needs a name of up to 40 characters, and notes of up to 2,000" {
  play(() => {
    ann = yard.set_up().ann
    for (name, notes, status) in [
      (Text(" "), Text("Roots"), 400),
      ("é".repeat(41), "Roots", 400),
      ("Firmware", " ", 400),
      ("Firmware", "é".repeat(2_001), 400),
      ("é".repeat(40), "é".repeat(2_000), 200),
    ] {
      expect labels(ann).size == 1
      var call = ann.new_call(on_build(1))
      call.body = call.body.replace("Firmware 2.4", name).replace("Added the roots", notes)
      expect call.send().status() == status
    }
  })
}

test "build 100 is the last" {
  play(() => {
    ann = yard.set_up().ann
    for build in 1..100 { ann.send(on_build(build)) }
    expect ann.send(on_build(100)) fails e
      and e.message == "V1 is on build 100, and can't have any more."
    expect labels(ann).size == 100
  })
}

test "a machine that has a fix isn't removed, though it has no results and no round" {
  play(() => {
    cast = yard.set_up()
    cast.ann.send(on_build(1))
    v1 = cast.organizer.send(Server.pairings.get(yard.v1_c1)).vehicle
    expect cast.organizer.send(Server.machines.remove(Seen.of(v1))) fails e
      and e.message.contains("part of the event's record")
  })
}

test "of two fixes that are sent at once from the same build, just one is saved" {
  play(() => {
    ann = yard.engineer(signed_in("admin"), "ann", :vehicle, "Alder", "Arrow")
    names: List<Name> = ["Firmware 2.4", "New lock"]
    simulate(only: [], () => {
      won = tasks.map_index(2, i => ann.post_call(on_build(1, names[i])).status() == 200)
      expect won[0] != won[1]
      expect labels(ann)[1..] == ["Build 2: {names[won.find(true) else never]}"]
    })
  })
}
