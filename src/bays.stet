// Sending a vehicle to an idle bay, in the round that's being run.
import calls { Seen }
import server/backend { Tx, User }
import ../share/sides { Pair }
import ./access
import ./event
import ./fixtures
import ./machines { ListedMachine }
import ./obstacles
import ./pairings
import ./roles
import ./state { Round, State }

// A charger's bay in a round. `vehicle` is none if it has no pair.
pub data Bay { round: Int, charger: Text, vehicle: Text? }

// What the form shows. `vehicles` are those that could be sent, in the order of their codes.
pub data Offer { bay: Bay, vehicles: List<ListedMachine> }

export query offer(user: User, db: State, number: Int, charger: Text) -> Offer {
  claim if succeeds { roles.is_official(user.role) }

  _ = access.official(user)
  round = current_round(db, number)
  bay = bay_in(number, round, charger)
  check_idle(db, bay)
  choices = fixtures.at(db, charger).filter(it => obstacles.to_sending(it, round) is none)
  Offer { bay, vehicles: choices.map(it => it.vehicle) }
}

export mutation send(edit db: State, edit tx: Tx, seen: Seen<Bay>, vehicle: Text) {
  // Only an organizer sends a vehicle, in the current round of an open event.
  spec shown = seen.value
  claim if succeeds {
    roles.is_organizer(tx.role) and not (old db).is_closed and shown.round == (old db).rounds.size()
  }

  // Nothing else changes, such as a result or an earlier round.
  claim identical(db, State { ..old db, rounds: db.rounds })
    and db.rounds.differs_only_at((old db).rounds, shown.round)

  // The round keeps its time and its other bays, and this bay has just the new pair.
  spec sent = Pair { vehicle, charger: shown.charger }
  claim if succeeds {
    (old db).rounds.row(shown.round) is some(before)
      and db.rounds.row(shown.round) is some(after)
      and after.published == before.published
      and every other: Pair {
        after.pairs.has(other)
          == if other.charger == sent.charger { other == sent } else { before.pairs.has(other) }
      }
  }

  // Nobody is called away from another bay, and a pair only loses this one if the organizer was
  // shown it, and it has nothing to show for this round.
  claim if succeeds {
    (old db).rounds.row(shown.round) is some(before) and every other in before.pairs {
      other.vehicle != vehicle
        and if other.charger == shown.charger {
          shown.vehicle == other.vehicle and is_still_to_run(old db, other, before.published)
        }
    }
  }

  // The new pair can be run.
  claim if succeeds {
    (old db).machines.row(vehicle)?.is_ready == true
      and (old db).machines.row(shown.charger)?.is_ready == true
      and (old db).rounds.row(shown.round) is some(before)
      and is_still_to_run(old db, sent, before.published)
  }

  access.check_organizer(tx)
  (number, charger) = (seen.value.round, seen.value.charger)
  round = current_round(db, number)
  bay = bay_in(number, round, charger)
  seen.check_unchanged(
    bay,
    message: "{charger}'s pair has just been changed. Look at it again before you save.",
  )

  check_idle(db, bay)
  pair = Pair { vehicle, charger }
  pairings.check_exists(db, pair)
  if obstacles.to_sending(fixtures.of(db, pair), round) is some(reason) {
    fail calls.invalid(reason)
  }

  pairs = round.pairs.filter(it => it.charger != charger) + [pair]
  in_order = pairs.sorted_by(it => machines.code_order(it.charger))
  db.rounds.put(number, Round { published: round.published, pairs: in_order })
}

spec fn is_still_to_run(db: State, pair: Pair, published: Moment) -> Bool {
  progress = access.progress_of(db, pair)
  (progress.outcome is :untried or progress.is_retest_due)
    and not progress.is_unsettled
    and if progress.settled_at is some(at) { at < published }
}

// Refuses any round but the one that's being run.
fn current_round(db: State, number: Int) -> Round {
  event.check_open(db)
  round = db.rounds.get(number) else fail calls.not_found("That round isn't in the event.")
  if number != db.rounds.size() {
    fail calls.invalid("A later round has been published, so round {number} can't be changed.")
  }

  round
}

fn bay_in(number: Int, round: Round, charger: Str) -> Bay {
  Bay {
    round: number,
    charger,
    vehicle: round.pairs.first_where(it => it.charger == charger)?.vehicle,
  }
}

// Refuses a bay that can't take any vehicle.
fn check_idle(db: State, bay: Bay) {
  charger = machines.listed(db, bay.charger)
  if charger.side is :vehicle { fail calls.not_found("Only a charger has a bay.") }
  if bay.vehicle is some(vehicle) {
    pair = Pair { vehicle, charger: bay.charger }
    if not fixtures.is_booked(db, pair, access.progress_of(db, pair)) {
      fail calls.invalid(
        "{vehicle} and {bay.charger} are no longer waiting to test, so their bay can't be changed."
      )
    }
  }

  if not charger.is_ready {
    fail calls.invalid("{bay.charger} isn't ready, so no vehicle can be sent there.")
  }
}
