import calls
import server/access_test { Customer }
import server/scenarios { Reply, TestClient, anonymous, wait }
import server/two_worlds
import ../share/sheets { clean_pass }
import ../share/sides { Pair }
import ./account { joined, signed_in }
import ./crew
import ./fixes
import ./machines
import ./main { play }
import ./pairings
import ./people { invited }
import ./sample
import ./teams
import ./yard { lock_stuck, no_signal, tripped, v1_with }
import ./bays

// This fails if a user can see or change what's another's, or use what's only for staff. It finds
// each export by itself, and what everyone is meant to see is listed here.
test "each route keeps users apart" with scenarios {
  set_time_limit(5m)
  access_test.run(play, set_up_users, [
    :shared("/_calls/account/join"),
    :shared("/_calls/reset/*"),
    :shared("/_calls/teams/list"),
    :shared("/_calls/crew/apply"),
    :shared("/_calls/machines/list"),
    :shared("/_calls/fixes/builds"),
    :shared("/_calls/event/about"),
    :shared("/_calls/pairings/get"),
    :shared_input("POST /_calls/pairings/sign", "charger"),  // A vehicle may try any charger.
    :shared("/_calls/scoreboard/board"),
    :shared("/_calls/rounds/list"),
  ])
}

// The test above lets a `:shared` route send anything. This one plays a scene twice, changing only
// a secret, and fails if any route then sends an outsider something different.
test "only staff can tell what a member's email address is" with scenarios {
  set_time_limit(5m)
  two_worlds.run(play, worlds => {
    (admin, (bo, _)) = (signed_in("admin"), invited("bo"))
    _ = worlds.secretly_either(
      owner: admin,
      outsiders: [bo, anonymous()],
      () => admin.post_call(Server.people.invite("Ann", "ann@example.com", :participant)),
      () => admin.post_call(Server.people.invite("Ann", "amy@example.com", :participant)),
    )
    try_to_clear([bo, anonymous()])
  })
}

// Di's own charger has seen V1 fail to draw power, so in one world a fault follows V1, and in the
// other it doesn't. She mustn't be able to tell which.
test "no outsider can tell how a test failed, or what was said about it" with scenarios {
  set_time_limit(5m)
  two_worlds.run(play, worlds => {
    cast = yard.set_up()
    yard.agree(cast.ann, cast.di, tripped)
    _ = worlds.secretly_either(
      owner: cast.ann,
      outsiders: [cast.bo, cast.di, cast.observer, anonymous()],
      () => quarrel(cast, tripped, :disputed(sheets.ended_at(:stopped, "It was the stop"))),
      () => quarrel(cast, no_signal, :called_referee),
    )
    try_to_clear([cast.bo, cast.di, cast.observer, anonymous()])
  })
}

// The fix asks for retests with Cy's and Di's chargers, and they're outsiders to it all the same.
test "not even a partner can tell what a fix's notes say" with scenarios {
  set_time_limit(5m)
  two_worlds.run(play, worlds => {
    cast = yard.set_up()
    for operator in [cast.cy, cast.di] { yard.agree(cast.ann, operator, tripped) }
    outsiders = [cast.bo, cast.cy, cast.di, cast.observer, anonymous()]
    _ = worlds.secretly_either(
      owner: cast.ann,
      outsiders: outsiders,
      () => cast.ann.post_call(yard.fixing(cast.ann, notes: "C1 and C2 both tripped us")),
      () => cast.ann.post_call(yard.fixing(cast.ann, notes: "Only a loose wire")),
    )
    try_to_clear(outsiders)
  })
}

// Takes V1 and C1 through a ruling and a retest, and leaves that with the referee too.
fn quarrel(cast: yard.Cast, sheet: sheets.Sheet, objection: history.Act) -> Reply {
  objector = if objection is :disputed(_) { cast.cy } else { cast.ann }
  yard.sign(cast.ann, :submitted(sheet))
  yard.sign(objector, objection)
  yard.sign(cast.referee, :ruled(sheet))
  yard.sign(cast.ann, :asked_for_retest("Fixed: {sheet.notes}"))
  yard.sign(cast.ann, :submitted(sheet))
  objector.post_call(yard.signing(objector, objection))
}

// Each of V1's pairings with Cobalt's four chargers ends with the same progress in both worlds. In
// one it goes straight there, and in the other every kind of entry is signed on the way.
test "no outsider can tell what was withdrawn, disputed, voided or ruled, or how much was signed"
    with scenarios {
  set_time_limit(5m)
  two_worlds.run(play, worlds => {
    cast = yard.set_up()
    for bay in ["Bay 3", "Bay 4", "Bay 5"] {
      _ = cast.organizer.send(Server.machines.add(yard.team_id(cast.cy), machines.Nameplate {
        name: "Cube",
        bay,
      }))
    }

    outsiders = [cast.bo, cast.di, cast.observer, anonymous()]
    _ = worlds.secretly_either(
      owner: cast.ann,
      outsiders: outsiders,
      () => stormy_day(cast),
      () => calm_day(cast),
    )
    try_to_clear(outsiders)

    // These replies are compared too, and two_worlds might not try each of the four pairings.
    for outsider in outsiders {
      for pair in ["C1", "C3", "C4", "C5"].map(v1_with) {
        _ = outsider.post_call(Server.pairings.get(pair))
        seen = calls.Seen.of(pairings.Place { pair, entry_count: 0 })
        _ = outsider.post_call(Server.pairings.sign(seen, :submitted(clean_pass)))
        for code in ["V1", "V2", "C2"] {
          basis = calls.Seen.of(fixes.Basis { code, build: 1, ticked: [seen.value] })
          _ = outsider.post_call(Server.fixes.log(basis, "Firmware 2.4", "A guess"))
        }
      }
    }
  })
}

// C1 isn't tried, C3 is being signed, C4 passes, and C5 doesn't and is due a retest.
fn calm_day(cast: yard.Cast) -> Reply {
  noon = Clock.now() + 1m
  yard.sign(cast.ann, :submitted(clean_pass), pair: v1_with("C3"))
  yard.sign(cast.ann, :submitted(clean_pass), pair: v1_with("C4"))
  yard.sign(cast.ann, :submitted(tripped), pair: v1_with("C5"))
  sign_at(noon, cast.cy, :confirmed(0), v1_with("C4"))
  sign_at(noon + 1m, cast.cy, :confirmed(0), v1_with("C5"))
  cast.ann.post_call(yard.signing(cast.ann, :asked_for_retest("New fuse"), pair: v1_with("C5")))
}

fn stormy_day(cast: yard.Cast) -> Reply {
  noon = Clock.now() + 1m
  for charger in ["C1", "C3", "C4", "C5"] {
    pair = v1_with(charger)
    yard.sign(cast.cy, :submitted(lock_stuck), pair: pair)
    yard.sign(cast.cy, :withdrew, pair: pair)
    yard.sign(cast.cy, :submitted(clean_pass), pair: pair)
    yard.sign(cast.cy, :called_referee, pair: pair)
    yard.sign(cast.referee, :voided("Wrong bay"), pair: pair)
    if charger == "C1" { continue }
    yard.sign(cast.cy, :submitted(clean_pass), pair: pair)
    yard.sign(cast.ann, :disputed(lock_stuck), pair: pair)
  }

  sign_at(
    noon,
    cast.referee,
    :ruled(sheets.Sheet { ..clean_pass, notes: "It opened" }),
    v1_with("C4"),
  )
  yard.sign(cast.ann, :asked_for_retest("New lock"), pair: v1_with("C4"))
  yard.sign(cast.ann, :canceled_retest, pair: v1_with("C4"))
  sign_at(noon + 1m, cast.referee, :ruled(lock_stuck), v1_with("C5"))
  cast.cy.post_call(yard.signing(cast.cy, :asked_for_retest("New lock"), pair: v1_with("C5")))
}

// Everyone may see when a result was settled, so that has to be the same in both worlds.
fn sign_at(moment: Moment, person: TestClient, act: history.Act, pair: Pair) {
  signing = yard.signing(person, act, pair: pair)
  wait(moment - Clock.now())
  person.send(signing)
}

// two_worlds can't find a call of this that works, since none does in a real event.
fn try_to_clear(outsiders: [TestClient]) {
  for outsider in outsiders {
    expect outsider.send(Server.sample.clear()) fails e and e.kind is (:forbidden | :signed_out)
  }
}

// List what a lower role may use after `except`, so that a route that's added later is refused too.
const only_for_admins = """
  /_calls/people/* except /_calls/people/list /_calls/people/invite /_calls/people/withdraw
  /_calls/people/set_disabled
  """

// This is called for each of two users, on one server. If the test can't make an export work, it
// prints a line to add here, and a release waits for that.
fn set_up_users(name: Str) -> Customer {
  (signed_out, admin) = (joined("old-{name}"), signed_in("admin"))
  user = yard.engineer(admin, name, :vehicle, "{name} motors", "{name} mule")
  vehicle = yard.machine_of(user)
  user.send(Server.machines.set_ready(vehicle, true))
  fail_twice(admin, user, name)
  expect signed_out.post("/_calls/sign_out", "").status() == 204
  ((clerk, clerk_id), (leaver, leaver_id)) =
    (invited("clerk-{name}", :referee), invited("left-{name}", :referee))
  partner = admin.send(Server.teams.add(:charger, "{name} grid"))
  _ = admin.send(Server.machines.add(partner, machines.Nameplate { name: "{name} dock" }))
  admin.send(Server.crew.assign(clerk_id, partner))
  sign_every_way(admin, user, clerk, name)
  log_fixes(user, name)
  send_spare(admin, name)
  Customer {
    people: [user],
    staff: [copy admin, copy clerk],  // They may see every user's data.
    staff_only: [
      "/_calls/people/*",
      "/_calls/rounds/* except /_calls/rounds/list",
      "/_calls/bays/*",
      "/_calls/sample/*",
      "/_calls/event/* except /_calls/event/about",
      "/_calls/crew/* except /_calls/crew/apply",
      "/_calls/teams/* except /_calls/teams/list",
      "/_calls/machines/* except /_calls/machines/list /_calls/machines/set_ready",
    ],
    refused: [(signed_out, "/_calls/account/me"), (clerk, only_for_admins)],
    leavers: [(leaver, admin.new_call(Server.people.set_disabled(leaver_id, true)))],
  }
}

// Gives a user's vehicle a fault, so that there's something of theirs to leak.
fn fail_twice(admin: TestClient, user: TestClient, name: Str) {
  partner = admin.send(Server.teams.add(:charger, "{name} power"))
  sheet = sheets.ended_at(:powered, "{name} tripped")
  for bay in ["Bay 1", "Bay 2"] {
    charger =
      admin.send(Server.machines.add(partner, machines.Nameplate { name: "{name} post", bay }))
    pair = Pair { vehicle: yard.machine_of(user), charger }
    yard.sign(user, :submitted(sheet), pair: pair)
    yard.sign(user, :called_referee, pair: pair)
    yard.sign(admin, :ruled(sheet), pair: pair)
    yard.sign(user, :asked_for_retest("{name} fixed it"), pair: pair)
  }
}

// The access test can't work out whose turn it is, so this shows it each kind of signature working.
// It still notes that it can't make up a dispute or a ruling, so pairings.tests has everyone try
// those. Its other note is of a first step that's not reached, which is never allowed.
fn sign_every_way(admin: TestClient, user: TestClient, operator: TestClient, name: Str) {
  pair = Pair { vehicle: yard.machine_of(user), charger: yard.machine_of(operator) }
  for step in sheets.Step.all {
    yard.sign(user, :submitted(sheets.ended_at(step, "{name} gave up")), pair: pair)
  }

  yard.sign(user, :withdrew, pair: pair)
  yard.sign(operator, :submitted(clean_pass), pair: pair)
  yard.sign(user, :disputed(sheets.ended_at(:stopped, "{name} saw sparks")), pair: pair)
  yard.sign(admin, :voided("{name} was in the wrong bay"), pair: pair)
  yard.sign(operator, :submitted(clean_pass), pair: pair)
  yard.sign(user, :confirmed(9), pair: pair)
  yard.sign(user, :asked_for_retest("{name} has new firmware"), pair: pair)
  yard.sign(user, :canceled_retest, pair: pair)
}

// Shows the access test a fix working, both with a retest and without, and gives it notes to find.
fn log_fixes(user: TestClient, name: Str) {
  (code, notes) = (yard.machine_of(user), Text("{name} changed the fuse"))
  free = user.send(Server.fixes.offer(code)).choices.filter(it => it.obstacle is none)
  basis = fixes.Basis { code, build: 1, ticked: free.map(it => it.place) }
  user.send(Server.fixes.log(calls.Seen.of(basis), "Firmware 2.4", notes))
  user.send(yard.fixing(user, notes: notes))
}

// Shows the access test a vehicle being sent. Everyone shares the rounds, so the machines aren't
// the user's, whose to-do list would then change with the other user's round.
fn send_spare(admin: TestClient, name: Str) {
  [first, spare, charger] = [sides.Side.vehicle, :vehicle, :charger].map(side => {
    team_id = admin.send(Server.teams.add(side, "{name} {admin.send(Server.teams.list()).size}"))
    admin.send(Server.machines.add(team_id, machines.Nameplate { name: "{name} spare" }))
  }) else never

  number = yard.published(admin).size + 1
  admin.send(yard.publishing(number, [Pair { vehicle: first, charger }]))
  bay = admin.send(Server.bays.offer(number, charger)).bay
  admin.send(Server.bays.send(calls.Seen.of(bay), spare))
}
