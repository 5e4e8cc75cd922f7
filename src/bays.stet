// Sending a vehicle to an idle bay, in the round that's being run.
import calls { Seen }
import server/backend { Tx, User }
import ../share/sides { Pair }
import ./access
import ./event
import ./fixtures { Fixture }
import ./machines { ListedMachine }
import ./pairings
import ./rounds
import ./state { Round, State }

// A charger's bay in a round. `vehicle` is none if it has no pair.
pub data Bay { round: Int, charger: Text, vehicle: Text? }

// What the form shows. `vehicles` are those that could be sent, in the order of their codes.
pub data Offer { bay: Bay, vehicles: List<ListedMachine> }

export query offer(user: User, db: State, number: Int, charger: Text) -> Offer {
  _ = access.official(user)
  round = current_round(db, number)
  bay = bay_in(number, round, charger)
  check_idle(db, bay)
  choices =
    machines.on_side(db, :vehicle).map(it => fixtures.of(db, Pair { vehicle: it.code, charger }))
  Offer {
    bay,
    vehicles: choices.filter(it => obstacle(db, round, it) is none).map(it => it.vehicle),
  }
}

export mutation send(edit db: State, edit tx: Tx, seen: Seen<Bay>, vehicle: Text) {
  access.check_organizer(tx)
  (number, charger) = (seen.value.round, seen.value.charger)
  round = current_round(db, number)
  bay = bay_in(number, round, charger)
  seen.check_unchanged(
    bay,
    message: "{charger}'s pair has just been changed. Look at it again before you save.",
  )

  check_idle(db, bay)
  pair = Pair { vehicle, charger }
  pairings.check_exists(db, pair)
  if obstacle(db, round, fixtures.of(db, pair)) is some(reason) { fail calls.invalid(reason) }

  // Shorter codes come first, so that C10 follows C9.
  pairs = round.pairs.filter(it => it.charger != charger) + [pair]
  in_order = pairs.sorted_by(it => (it.charger.size, it.charger[..]))
  db.rounds.put(number, Round { published: round.published, pairs: in_order })
}

// Refuses any round but the one that's being run.
fn current_round(db: State, number: Int) -> Round {
  event.check_open(db)
  round = db.rounds.get(number) else fail calls.not_found("That round isn't in the event.")
  if number != db.rounds.size() {
    fail calls.invalid("A later round has been published, so round {number} can't be changed.")
  }

  round
}

fn bay_in(number: Int, round: Round, charger: Str) -> Bay {
  Bay {
    round: number,
    charger,
    vehicle: round.pairs.first_where(it => it.charger == charger)?.vehicle,
  }
}

// Refuses a bay that can't take any vehicle.
fn check_idle(db: State, bay: Bay) {
  charger = machines.listed(db, bay.charger)
  if charger.side is :vehicle { fail calls.not_found("Only a charger has a bay.") }
  if bay.vehicle is some(vehicle) {
    pair = Pair { vehicle, charger: bay.charger }
    if not fixtures.is_booked(db, pair, access.progress_of(db, pair)) {
      fail calls.invalid(
        "{vehicle} and {bay.charger} are no longer waiting to test, so their bay can't be changed."
      )
    }
  }

  if not charger.is_ready {
    fail calls.invalid("{bay.charger} isn't ready, so no vehicle can be sent there.")
  }
}

// Returns why this pair can't join the round, if it can't.
fn obstacle(db: State, round: Round, fixture: Fixture) -> Text? {
  Pair { vehicle, charger } = fixture.pair

  // Even one that has finished would be listed in two places.
  if round.pairs.first_where(it => it.vehicle == vehicle) is some(taken) {
    return "{vehicle} is already paired with {taken.charger} in this round."
  }

  if fixture.progress.is_unsettled {
    return "A result of {vehicle} with {charger} is being signed."
  }

  if fixture.progress.is_settled_since(round.published) {
    return "{vehicle} and {charger} have settled a result since this round was published."
  }

  rounds.obstacle(db, fixture)
}
