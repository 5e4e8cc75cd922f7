// The helpers that test files share, and the small events that scenes begin with.
import calls { ExportCall, Seen }
import server/scenarios { TestClient, wait }
import ../share/builds { Builds }
import ../share/progress { Outcome }
import ../share/sheets { Sheet, clean_pass }
import ../share/sides { Pair, Side }
import ./account { joined, signed_in }
import ./crew
import ./fixes
import ./machines { Nameplate }
import ./pairings { Act, Details }
import ./people { id_of, invited }
import ./rounds
import ./teams

// ## People

pub data Cast {
  organizer: TestClient,
  referee: TestClient,
  observer: TestClient,
  ann: TestClient,  // of Alder, which has V1
  bo: TestClient,   // of Birch, which has V2
  cy: TestClient,   // of Cobalt, which has C1
  di: TestClient,   // of Dynamo, which has C2
}

pub fn set_up() -> Cast {
  organizer = signed_in("admin")
  Cast {
    referee: invited("rita", :referee).0,
    observer: joined("obi"),
    ann: engineer(organizer, "ann", :vehicle, "Alder", "Arrow"),
    bo: engineer(organizer, "bo", :vehicle, "Birch", "Bus"),
    cy: engineer(organizer, "cy", :charger, "Cobalt", "Cube"),
    di: engineer(organizer, "di", :charger, "Dynamo", "Dock"),
    organizer,
  }
}

// Enters a team that has one machine, and returns its engineer.
pub fn engineer(organizer: TestClient, name: Str, side: Side, team: Str, model: Str) -> TestClient {
  (person, id) = (joined(name), organizer.send(Server.teams.add(side, team)))
  _ = organizer.send(Server.machines.add(id, Nameplate { name: model }))
  organizer.send(Server.crew.assign(id_of(organizer, name), id))
  person
}

// The organizer, and the engineers of V1 and C1. A shorter set-up leaves a simulation time to
// try more orders.
pub fn one_bay() -> (TestClient, TestClient, TestClient) {
  office = signed_in("admin")
  ann = engineer(office, "ann", :vehicle, "Alder", "Arrow")
  cy = engineer(office, "cy", :charger, "Cobalt", "Cube")
  (office, ann, cy)
}

pub fn team_id(person: TestClient) -> Text {
  person.send(Server.account.me()).team?.id else panic("they're on no team")
}

pub fn machine_of(person: TestClient) -> Text {
  (id, listed) = (team_id(person), person.send(Server.machines.list()))
  listed.first_where(it => it.team_id == id)?.code else panic("their team has no machine")
}

// ## Sheets and pairs

pub const no_signal = sheets.ended_at(:connected, "No pilot signal")
pub const refused_contract = sheets.ended_at(:authorized, "No contract")
pub const tripped = sheets.ended_at(:powered, "Tripped at 90 kW")
pub const lock_stuck = sheets.ended_at(:released, "The lock stuck")

pub fn on_builds(sheet: Sheet, vehicle: Int, charger: Int = 1) -> Sheet {
  Sheet { ..sheet, builds: Builds { vehicle, charger } }
}

pub const v1_c1 = Pair { vehicle: "V1", charger: "C1" }

pub fn v1_with(charger: Str) -> Pair { Pair { vehicle: "V1", charger } }

// ## Signing

pub fn details_for(person: TestClient, pair: Pair = v1_c1) -> Details {
  person.send(Server.pairings.get(pair)).details else panic("they're an outsider")
}

// The call that this person's screen would make now.
pub fn signing(person: TestClient, act: Act, pair: Pair = v1_c1) -> ExportCall<()> {
  Server.pairings.sign(Seen.of(details_for(person, pair).place), act)
}

pub fn sign(person: TestClient, act: Act, pair: Pair = v1_c1) {
  person.send(signing(person, act, pair: pair))
}

pub fn outcome(person: TestClient) -> Outcome {
  person.send(Server.pairings.get(v1_c1)).progress.outcome
}

// Confirms the latest entry, which has to be the other side's version.
pub fn confirm(person: TestClient, pair: Pair) {
  sign(person, :confirmed(details_for(person, pair).lines.size - 1), pair: pair)
}

// Has a vehicle's engineer submit a result, and a charger's confirm it. It's for their teams' first
// machines, unless a pair is given.
pub fn agree(driver: TestClient, operator: TestClient, sheet: Sheet, pair: Pair? = none) {
  tested = pair else Pair { vehicle: machine_of(driver), charger: machine_of(operator) }
  sign(driver, :submitted(sheet), pair: tested)
  confirm(operator, tested)
}

// ## Fixes

// The call that this person's form for a fix would make now, with the ticks as they're offered.
pub fn fixing(
  person: TestClient,
  name: Str = "Firmware 2.4",
  notes: Str = fix_notes,
) -> ExportCall<()> {
  code = machine_of(person)
  offer = person.send(Server.fixes.offer(code))
  ticked = offer.choices.filter(it => it.outcome is :no_pass and it.obstacle is none)
  basis = fixes.Basis { code, build: offer.latest.number, ticked: ticked.map(it => it.place) }
  Server.fixes.log(Seen.of(basis), name, notes)
}

pub fn fix(person: TestClient, name: Str = "Firmware 2.4") { person.send(fixing(person, name)) }

pub const fix_notes = "Added the roots that C1 and C2 use"

// ## Rounds

// The call that a proposal's screen would make for this plan.
pub fn publishing(number: Int, pairs: List<Pair>) -> ExportCall<()> {
  Server.rounds.publish(Seen.of(rounds.Plan { number, pairs }))
}

// Publishes the next round, whose pairs are given by their machines' numbers. It's a minute later
// than anything before it.
pub fn publish(organizer: TestClient, numbers: [(Int, Int)]) {
  wait(1m)
  pairs = numbers.map(it => Pair { vehicle: "V{it.0}", charger: "C{it.1}" })
  organizer.send(publishing(published(organizer).size + 1, pairs))
}

// Each round's pairs, as in "V1-C1 V2-C2". The newest comes first.
pub fn published(person: TestClient) -> List<Text> {
  person.send(Server.rounds.list()).map(round => {
    round.bookings.map(it => "{it.pair.vehicle}-{it.pair.charger}").join(" ")
  })
}

// ## Larger events

// V1 to V3 and C1 to C3, each on its own team.
pub data Field { cast: Cast, drivers: List<TestClient>, operators: List<TestClient> }

pub fn three_by_three() -> Field {
  cast = set_up()
  Field {
    drivers: [cast.ann, cast.bo, engineer(cast.organizer, "ed", :vehicle, "Elm", "Estate")],
    operators: [cast.cy, cast.di, engineer(cast.organizer, "flo", :charger, "Flint", "Flash")],
    cast,
  }
}

// The same, with V4 too.
pub fn four_by_three() -> Field {
  var field = three_by_three()
  field.drivers.push(engineer(field.cast.organizer, "gus", :vehicle, "Gorse", "Glider"))
  field
}

pub fn Field.settle(self, vehicle: Int, charger: Int, sheet: Sheet) {
  wait(1m)
  agree(@drivers[vehicle - 1], @operators[charger - 1], sheet)
}

// V1 has failed to authorize with C1 and with C2, and then passed with C3.
pub fn troubled_field() -> Field {
  field = three_by_three()
  field.settle(1, 1, refused_contract)
  field.settle(1, 2, refused_contract)
  field.settle(1, 3, clean_pass)
  field
}

// V1 has failed both to deliver power and to release the plug with C1 and with C2, and has failed
// to connect with C3.
pub fn field_with_two_faults() -> Field {
  field = three_by_three()
  both = Sheet { ..clean_pass, powered: :failed, released: :failed, notes: "Dead, and locked in" }
  for charger in [1, 2] { field.settle(1, charger, both) }
  field.settle(1, 3, no_signal)
  field
}

// Round 1 has been published as V1 with C1 and V2 with C2, and there are no results.
pub fn field_in_round_one() -> Field {
  field = four_by_three()
  publish(field.cast.organizer, [(1, 1), (2, 2)])
  field
}
