// These tests break each rule in rules.stet and `State.invariants` on purpose. The mutations never
// do, so nothing else would notice if a rule were weakened or removed.

import ../share/sheets { clean_pass }
import ./history { by_charger, by_referee, by_vehicle }
import ./yard { tripped, v1_c1 }

fn small_event() -> State {
  var db = State {}
  db.teams.insert("alder", Team { name: "Alder", side: :vehicle })
  db.teams.insert("cobalt", Team { name: "Cobalt", side: :charger })
  db.machines.insert("V1", machine_of("alder"))
  db.machines.insert("C1", machine_of("cobalt"))
  for (person, team_id) in [("ann", "alder"), ("cy", "cobalt")] {
    db.names.insert(person, person)
    db.crew.insert(person, team_id)
  }

  db
}

fn machine_of(team_id: Str, is_ready: Bool = true) -> Machine {
  Machine { team_id, plate: Nameplate { name: "Mule" }, is_ready }
}

fn is_allowed(
  user_id: Str,
  role: Role = :participant,
  before: State = small_event(),
  make_edit: fn(edit State),
) -> Bool {
  var after = copy before, tx = saved_state.fake_tx(user_id, Moment.epoch(), role.rank())
  make_edit(edit after)
  saved_state.run_rules(before, after, edit tx)
  tx.broken_rule is none
}

fn is_only_for_organizers(make_edit: fn(edit State)) -> Bool {
  is_allowed("olga", :organizer, make_edit: make_edit)
    and not is_allowed("rita", :referee, make_edit: make_edit)
    and not is_allowed("ann", make_edit: make_edit)
}

test "only an official can set someone else's name" {
  expect is_allowed("ann", db => db.names.put("ann", "Ann"))
  expect not is_allowed("bo", db => db.names.put("ann", "Ann"))
  expect is_allowed("rita", :referee, db => db.names.put("ann", "Ann"))
}

test "only an organizer changes the teams" {
  expect is_only_for_organizers(db => db.teams.put("birch", Team { name: "Birch", side: :vehicle }))
  expect is_only_for_organizers(db => db.teams.put("alder", Team { name: "Elder", side: :vehicle }))
}

test "a team never changes sides" {
  turned = Team { name: "Alder", side: :charger }
  expect not is_allowed("olga", :organizer, db => db.teams.put("alder", turned))
}

test "only an organizer changes the machines" {
  expect is_only_for_organizers(db => db.machines.put("V2", machine_of("alder")))
  renamed = Machine { team_id: "alder", plate: Nameplate { name: "Pony" } }
  expect is_only_for_organizers(db => db.machines.put("V1", renamed))
}

test "a machine always has the team that it was entered with" {
  expect not is_allowed("olga", :organizer, db => db.machines.put("V1", machine_of("cobalt")))
  expect not is_allowed("olga", :organizer, db => db.machines.put("V2", machine_of("nobody")))
  expect not is_allowed("olga", :organizer, db => db.teams.remove("alder"))
}

test "a team changes only whether its own machines are ready" {
  stood_down = machine_of("alder", is_ready: false)
  expect is_allowed("ann", db => db.machines.put("V1", stood_down))
  expect not is_allowed("cy", db => db.machines.put("V1", stood_down))
}

test "only an organizer decides who is on a team" {
  expect is_only_for_organizers(db => db.crew.put("ann", "cobalt"))
  expect is_only_for_organizers(db => db.crew.remove("cy"))
}

test "nobody applies for someone else" {
  expect is_allowed("obi", db => db.applications.put("obi", "alder"))
  expect not is_allowed("ann", db => db.applications.put("obi", "alder"))
}

fn event_with(entries: List<Entry>) -> State {
  var db = small_event()
  db.put_history(v1_c1, entries)
  db
}

const dispute: List<Entry> = [by_vehicle(:submitted(clean_pass)), by_charger(:disputed(tripped))]

fn may_add(user_id: Str, role: Role, entry: Entry) -> Bool {
  is_allowed(user_id, role, event_with(dispute), db => db.put_history(v1_c1, dispute + [entry]))
}

test "people sign only as themselves, for their own team, and at the real time" {
  expect may_add("cy", :participant, by_charger(:confirmed(0)))
  expect not may_add("olga", :organizer, by_charger(:confirmed(0)))
  expect not may_add("cy", :participant, by_charger(:confirmed(0), person: "cat"))
  expect not may_add("obi", :participant, by_charger(:confirmed(0), person: "obi"))
  expect not may_add("cy", :participant, Entry {
    ..by_charger(:confirmed(0)),
    at: Moment.epoch() + 1h,
  })

  expect may_add("rita", :referee, by_referee(:ruled(tripped)))
  expect not may_add("rita", :participant, by_referee(:ruled(tripped)))
}

test "an official who is on either team doesn't rule" {
  var before = event_with(dispute)
  before.crew.insert("rita", each("alder", "cobalt"))
  ruled = dispute + [by_referee(:ruled(tripped))]
  expect not is_allowed("rita", :referee, before, db => db.put_history(v1_c1, ruled))
}

test "a change can't slip in a second signature" {
  agreed: List<Entry> = [by_vehicle(:submitted(clean_pass)), by_charger(:confirmed(0))]
  expect is_allowed("ann", db => db.put_history(v1_c1, [agreed[0]]))
  expect not is_allowed(each("ann", "cy"), db => db.put_history(v1_c1, agreed))
}

test "nobody signs out of turn" {
  expect not may_add("cy", :participant, by_charger(:asked_for_retest("Fixed")))
}

test "nothing in a history is changed or removed" {
  rewritten: List<Entry> = [by_vehicle(:submitted(tripped)), dispute[1], by_charger(:confirmed(0))]
  before = event_with(dispute)
  expect not is_allowed("cy", :participant, before, db => db.put_history(v1_c1, rewritten))
  expect not is_allowed("olga", :organizer, before, db => db.histories.remove(v1_c1))
  expect not is_allowed("olga", :organizer, before, db => db.machines.remove("V1"))
}

test "only an organizer closes the event, and then nothing is signed" {
  expect is_only_for_organizers(db => { db.is_closed = true })
  expect is_only_for_organizers(db => { db.billing.venue = "Elsewhere" })

  closed = State { ..event_with(dispute), is_closed: true }
  expect not is_allowed(
    "cy",
    :participant,
    closed,
    db => db.put_history(v1_c1, dispute + [by_charger(:confirmed(0))]),
  )
}

fn needs_an_open_event(before: State, make_edit: fn(edit State)) -> Bool {
  var closed = copy before
  closed.is_closed = true
  is_allowed("olga", :organizer, before, make_edit)
    and not is_allowed("olga", :organizer, closed, make_edit)
}

test "nothing that a record prints changes while the event is closed" {
  var before = event_with(dispute)
  before.teams.insert("elm", Team { name: "Elm", side: :vehicle })
  before.machines.insert("V2", machine_of("alder"))
  renamed = Machine { team_id: "alder", plate: Nameplate { name: "Pony" } }
  expect needs_an_open_event(before, db => { db.billing.dates = "May 1" })
  expect needs_an_open_event(before, db => db.teams.put(each("alder", "birch"), Team {
    name: "Birch",
    side: :vehicle,
  }))

  expect needs_an_open_event(before, db => db.teams.remove("elm"))
  expect needs_an_open_event(before, db => db.machines.put(each("V1", "V3"), renamed))
  expect needs_an_open_event(before, db => db.machines.remove("V2"))
  expect needs_an_open_event(before, db => db.names.put("ann", "Annie"))
  expect needs_an_open_event(before, db => db.names.remove("cy"))
  expect needs_an_open_event(State {}, db => { db.is_sample = true })
}

test "accounts, who is on which team and readiness can change while the event is closed" {
  var closed = State { ..event_with(dispute), is_closed: true }
  closed.names.insert("obi", "obi")
  expect is_allowed("olga", :organizer, closed, db => {
    db.names.put("obi", "Obi")
    db.names.put("pat", "Pat")
    db.crew.put("obi", "alder")
    db.machines.put("V1", machine_of("alder", is_ready: false))
  })
}

test "only an organizer publishes a round" {
  round = Round { published: Moment.epoch(), pairs: [v1_c1] }
  expect is_only_for_organizers(db => db.rounds.put(1, round))
}

test "only an organizer changes a round's pairs" {
  var before = small_event()
  before.machines.insert("V2", machine_of("alder"))
  before.rounds.insert(1, Round { published: Moment.epoch(), pairs: [v1_c1] })
  changed = Round { published: Moment.epoch(), pairs: [Pair { vehicle: "V2", charger: "C1" }] }
  role = each(Role.all)
  expect is_allowed("ann", role, before, db => db.rounds.put(1, changed)) == (role is :organizer)
}

test "a round and a history each pair a vehicle with a charger" {
  turned = Pair { vehicle: "C1", charger: "V1" }
  round = Round { published: Moment.epoch(), pairs: [v1_c1, turned] }
  expect not is_allowed("olga", :organizer, db => db.rounds.put(1, round))
  submitted = by_vehicle(:submitted(clean_pass), person: "cy")
  expect not is_allowed("cy", db => db.put_history(turned, [submitted]))
}

test "a real event can't be turned into the sample, nor the sample into a real one" {
  expect not is_allowed("olga", :organizer, db => { db.is_sample = true })
  sample = State { ..event_with(dispute), is_sample: true }
  expect not is_allowed("olga", :organizer, sample, db => { db.is_sample = false })
}

test "the sample's teams and machines can be changed, but not added to" {
  sample = State { ..small_event(), is_sample: true }
  birch = Team { name: "Birch", side: :vehicle }
  expect not is_allowed("olga", :organizer, sample, db => db.teams.put("birch", birch))
  expect not is_allowed(
    "olga",
    :organizer,
    sample,
    db => db.machines.put("V2", machine_of("alder")),
  )
  expect is_allowed("olga", :organizer, sample, db => db.teams.put("alder", birch))
  expect is_allowed("olga", :organizer, sample, db => db.machines.remove("V1"))
}

fn log_fix(edit db: State, person: Str = "ann", at: Moment = Moment.epoch()) {
  db.add_fix("V1", "alder", "Firmware 2.4", Fix { person, at, notes: "Added the roots" })
}

fn fixed_event() -> State {
  var db = small_event()
  log_fix(edit db)
  db
}

test "people log fixes only as themselves, for their own team, and at the real time" {
  expect is_allowed("ann", db => log_fix(edit db))
  expect not is_allowed("cy", db => log_fix(edit db, "cy"))
  expect not is_allowed("olga", :organizer, db => log_fix(edit db, "olga"))
  expect not is_allowed("ann", db => log_fix(edit db, "amy"))
  expect not is_allowed("ann", db => log_fix(edit db, at: Moment.epoch() + 1h))
}

test "a build and its fix come together, and neither is changed or removed, nor is its machine" {
  other = Private("alder", Fix { person: "ann", at: Moment.epoch(), notes: "Something else" })
  expect not is_allowed("ann", db => db.fix_names.put("V1", ["Firmware 2.4"]))
  expect not is_allowed("ann", db => db.fixes.put(("V1", 2), other))

  before = fixed_event()
  expect is_allowed("ann", :organizer, before, db => log_fix(edit db))
  expect not is_allowed("ann", :organizer, before, db => db.fix_names.put("V1", ["Renamed"]))
  expect not is_allowed("ann", :organizer, before, db => {
    db.fix_names.put("V1", ["Renamed"])
    log_fix(edit db)
  })

  expect not is_allowed("ann", :organizer, before, db => db.fix_names.remove("V1"))
  expect not is_allowed("ann", :organizer, before, db => db.fixes.put(("V1", 2), other))
  expect not is_allowed("ann", :organizer, before, db => db.fixes.remove(("V1", 2)))
  expect not is_allowed("ann", :organizer, before, db => db.machines.remove("V1"))
}

test "while the event is closed, no fix is logged, and nobody who has logged one is renamed" {
  expect not is_allowed(
    "ann",
    before: State { ..small_event(), is_closed: true },
    db => log_fix(edit db),
  )
  expect needs_an_open_event(fixed_event(), db => db.names.put("ann", "Annie"))
}

test "a version or a ruling names only builds that exist" {
  var before = event_with(dispute)
  log_fix(edit before)
  (vehicle, charger) = (each(0..=3), each(0..=2))
  sheet = yard.on_builds(tripped, vehicle, charger)
  entry = each(by_vehicle(:submitted(sheet)), by_referee(:ruled(sheet)))
  expect is_allowed(entry.person, :referee, before, db => db.put_history(v1_c1, dispute + [entry]))
    == (vehicle is (1 | 2) and charger == 1)
}
