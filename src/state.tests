// These tests break each rule in `State.rules` on purpose. The mutations never do, so nothing else
// would notice if a rule were weakened or removed.

fn small_event() -> State {
  var db = State {}
  db.teams.insert("alder", Team { name: "Alder", side: :vehicle })
  db.teams.insert("cobalt", Team { name: "Cobalt", side: :charger })
  db.machines.insert("V1", machine_of("alder"))
  db.machines.insert("C1", machine_of("cobalt"))
  db
}

fn machine_of(team_id: Str, is_ready: Bool = true) -> Machine {
  Machine { team_id, plate: Nameplate { name: "Mule" }, is_ready }
}

fn is_allowed(
  user_id: Str,
  role: Role = :participant,
  before: State = small_event(),
  make_edit: fn(edit State),
) -> Bool {
  var after = copy before, tx = saved_state.fake_tx(user_id, Moment.epoch(), role.rank())
  make_edit(edit after)
  saved_state.run_rules(before, after, edit tx)
  tx.broken_rule is none
}

fn is_only_for_organizers(make_edit: fn(edit State)) -> Bool {
  is_allowed("olga", :organizer, make_edit: make_edit)
    and not is_allowed("rita", :referee, make_edit: make_edit)
    and not is_allowed("ann", make_edit: make_edit)
}

test "only an official can set someone else's name" {
  expect is_allowed("ann", db => db.names.put("ann", "Ann"))
  expect not is_allowed("bo", db => db.names.put("ann", "Ann"))
  expect is_allowed("rita", :referee, db => db.names.put("ann", "Ann"))
}

test "only an organizer changes the teams" {
  expect is_only_for_organizers(db => db.teams.put("birch", Team { name: "Birch", side: :vehicle }))
  expect is_only_for_organizers(db => db.teams.put("alder", Team { name: "Elder", side: :vehicle }))
}

test "a team never changes sides" {
  turned = Team { name: "Alder", side: :charger }
  expect not is_allowed("olga", :organizer, db => db.teams.put("alder", turned))
}

test "only an organizer changes the machines" {
  expect is_only_for_organizers(db => db.machines.put("V2", machine_of("alder")))
  renamed = Machine { team_id: "alder", plate: Nameplate { name: "Pony" } }
  expect is_only_for_organizers(db => db.machines.put("V1", renamed))
}

test "a machine always has the team that it was entered with" {
  expect not is_allowed("olga", :organizer, db => db.machines.put("V1", machine_of("cobalt")))
  expect not is_allowed("olga", :organizer, db => db.machines.put("V2", machine_of("nobody")))
  expect not is_allowed("olga", :organizer, db => db.teams.remove("alder"))
}
