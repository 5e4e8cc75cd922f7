import server/access_test { Customer }
import server/scenarios { Reply, anonymous }
import server/two_worlds
import ../share/sheets
import ../share/sides { Pair }
import ./account { joined, signed_in }
import ./history { tripped }
import ./main { play }
import ./people { invited }
import ./yard
import ./machines
import ./teams

// This fails if a user can see or change what's another's, or use what's only for staff. It finds
// each export by itself, and what everyone is meant to see is listed here.
test "each route keeps users apart" with scenarios {
  set_time_limit(5m)
  access_test.run(play, set_up_users, [
    :shared("/_calls/account/join"),
    :shared("/_calls/reset/*"),
    :shared("/_calls/teams/list"),
    :shared("/_calls/crew/apply"),
    :shared("/_calls/machines/list"),
    :shared("/_calls/event/about"),
    :shared("/_calls/pairings/get"),
    :shared_input("POST /_calls/pairings/sign", "charger"),  // A vehicle may try any charger.
    :shared("/_calls/scoreboard/board"),
    :shared("/_calls/rounds/list"),
  ])
}

// The test above lets a `:shared` route send anything. This one plays a scene twice, changing only
// a secret, and fails if any route then sends an outsider something different.
test "only staff can tell what a member's email address is" with scenarios {
  set_time_limit(5m)
  two_worlds.run(play, worlds => {
    (admin, (bo, _)) = (signed_in("admin"), invited("bo"))
    _ = worlds.secretly_either(
      owner: admin,
      outsiders: [bo, anonymous()],
      () => admin.post_call(Server.people.invite("Ann", "ann@example.com", :participant)),
      () => admin.post_call(Server.people.invite("Ann", "amy@example.com", :participant)),
    )
  })
}

// Di's own charger has seen V1 fail to draw power, so in one world a fault follows V1, and in the
// other it doesn't. She mustn't be able to tell which.
test "no outsider can tell how a test failed, or what was said about it" with scenarios {
  set_time_limit(5m)
  two_worlds.run(play, worlds => {
    cast = yard.set_up()
    yard.agree(cast.ann, cast.di, tripped)
    _ = worlds.secretly_either(
      owner: cast.ann,
      outsiders: [cast.bo, cast.di, cast.observer, anonymous()],
      () => quarrel(cast, tripped, :disputed(sheets.ended_at(:stopped, "It was the stop"))),
      () => quarrel(cast, sheets.ended_at(:connected, "No pilot signal"), :called_referee),
    )
  })
}

// Takes V1 and C1 through a ruling and a retest, and leaves that with the referee too.
fn quarrel(cast: yard.Cast, sheet: sheets.Sheet, objection: history.Act) -> Reply {
  objector = if objection is :disputed(_) { cast.cy } else { cast.ann }
  yard.sign(cast.ann, :submitted(sheet))
  yard.sign(objector, objection)
  yard.sign(cast.referee, :ruled(sheet))
  yard.sign(cast.ann, :asked_for_retest("Fixed: {sheet.notes}"))
  yard.sign(cast.ann, :submitted(sheet))
  objector.post_call(yard.signing(objector, objection))
}

// List what a lower role may use after `except`, so that a route that's added later is refused too.
const only_for_admins = """
  /_calls/people/* except /_calls/people/list /_calls/people/invite /_calls/people/withdraw
  /_calls/people/set_disabled
  """

// This is called for each of two users, on one server. If the test can't make an export work, it
// prints a line to add here, and a release waits for that.
fn set_up_users(name: Str) -> Customer {
  (signed_out, admin) = (joined("old-{name}"), signed_in("admin"))
  user = yard.engineer(admin, name, :vehicle, "{name} motors", "{name} mule")
  vehicle = yard.machine_of(user)
  user.send(Server.machines.set_ready(vehicle, true))
  fail_twice(admin, user, name)
  expect signed_out.post("/_calls/sign_out", "").status() == 204
  ((clerk, _), (leaver, leaver_id)) =
    (invited("clerk-{name}", :referee), invited("left-{name}", :referee))
  Customer {
    people: [user],
    staff: [copy admin, copy clerk],  // They may see every user's data.
    staff_only: [
      "/_calls/people/*",
      "/_calls/rounds/* except /_calls/rounds/list",
      "/_calls/sample/*",
      "/_calls/event/* except /_calls/event/about",
      "/_calls/crew/* except /_calls/crew/apply",
      "/_calls/teams/* except /_calls/teams/list",
      "/_calls/machines/* except /_calls/machines/list /_calls/machines/set_ready",
    ],
    refused: [(signed_out, "/_calls/account/me"), (clerk, only_for_admins)],
    leavers: [(leaver, admin.new_call(Server.people.set_disabled(leaver_id, true)))],
  }
}

// Gives a user's vehicle a fault, so that there's something of theirs to leak.
fn fail_twice(admin: scenarios.TestClient, user: scenarios.TestClient, name: Str) {
  partner = admin.send(Server.teams.add(:charger, "{name} power"))
  sheet = sheets.ended_at(:powered, "{name} tripped")
  for bay in ["Bay 1", "Bay 2"] {
    charger =
      admin.send(Server.machines.add(partner, machines.Nameplate { name: "{name} post", bay }))
    pair = Pair { vehicle: yard.machine_of(user), charger }
    yard.sign(user, :submitted(sheet), pair: pair)
    yard.sign(user, :called_referee, pair: pair)
    yard.sign(admin, :ruled(sheet), pair: pair)
    yard.sign(user, :asked_for_retest("{name} fixed it"), pair: pair)
  }
}
