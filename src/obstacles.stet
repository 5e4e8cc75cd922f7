// Why a pair can't run. Planning, publishing, sending a vehicle and explaining an empty proposal
// all ask here. They agree on what's an obstacle, and differ in which they name first.
import ../share/sides { Pair }
import ./fixtures { Fixture }
import ./state { Round }

// A pair that has none of these can be in the next round.
pub type Obstacle = vehicle_not_ready | charger_not_ready | being_signed | settled | awaited

// `current` is the round that's being run, if any has been published.
pub fn Obstacle.stops(self, fixture: Fixture, current: read Round?) -> Bool {
  Fixture { pair, vehicle, charger, progress } = fixture
  match self {
    :vehicle_not_ready => not vehicle.is_ready
    :charger_not_ready => not charger.is_ready
    :being_signed => progress.is_unsettled
    :settled => not progress.awaits_test() and not progress.is_unsettled
    :awaited => current is some(round) and round.awaits(pair, progress)
  }
}

pub fn can_run(fixture: Fixture, current: read Round?) -> Bool {
  not Obstacle.all.any(it => it.stops(fixture, current))
}

// Returns why this pair can't be in the next round, if it can't. It names the first Obstacle.
pub fn to_publishing(fixture: Fixture, current: read Round?) -> Text? {
  Pair { vehicle, charger } = fixture.pair
  match try Obstacle.all.first_where(it => it.stops(fixture, current)) {
    :vehicle_not_ready => "{vehicle} isn't ready."
    :charger_not_ready => "{charger} isn't ready."
    :being_signed | :settled => "{vehicle} and {charger} already have a result."
    :awaited => "{vehicle} and {charger} are in the current round."
  }
}

// Returns why this pair can't join the current round, if it can't. Whatever has happened in that
// round is named first, and then whatever would keep the pair out of the next one too.
pub fn to_sending(fixture: Fixture, current: Round) -> Text? {
  Pair { vehicle, charger } = fixture.pair

  // Even a vehicle that has finished would be listed in two places.
  if current.pairs.first_where(it => it.vehicle == vehicle) is some(taken) {
    return "{vehicle} is already paired with {taken.charger} in this round."
  }

  if Obstacle.being_signed.stops(fixture, current) {
    return "A result of {vehicle} with {charger} is being signed."
  }

  // Such a pair may be due a retest, but this round would take it to have reported already.
  if fixture.progress.is_settled_since(current.published) {
    return "{vehicle} and {charger} have settled a result since this round was published."
  }

  to_publishing(fixture, current)
}

// How an empty proposal counts a pairing, which is under the first that applies. Being signed comes
// before readiness here, since that test has been run, and doesn't need its machines.
pub type Holdup = being_signed | not_ready | awaited | left_out

// Returns none if the pairing has no test to come, whatever else is in its way.
pub fn holdup(fixture: Fixture, current: read Round?) -> Holdup? {
  if Obstacle.settled.stops(fixture, current) { return none }
  first = Holdup.all.first_where(kind => {
    Obstacle.all.any(it => counted_as(it) == kind and it.stops(fixture, current))
  })

  // A pair that could run is only missing from an empty proposal if the organizer left it out.
  first else :left_out
}

table counted_as(obstacle: Obstacle) -> Holdup? {
  :being_signed                            => :being_signed
  :vehicle_not_ready or :charger_not_ready => :not_ready
  :awaited                                 => :awaited
  :settled                                 => none
}
