// A pairing as a row in a list, such as a round's. It has only what outsiders may know.
import fields
import ../share/builds { Builds }
import ../share/progress { Progress }
import ../share/sides { Pair }
import ./access
import ./machines { ListedMachine }
import ./state { State }

pub data Fixture { pair: Pair, vehicle: ListedMachine, charger: ListedMachine, progress: Progress }

pub Fixture is fields.Fields

pub fn Fixture.is_outdated(self) -> Bool {
  @progress.is_outdated(Builds { vehicle: @vehicle.latest_build, charger: @charger.latest_build })
}

pub fn Fixture.partner_of(self, code: Str) -> ListedMachine {
  if @pair.vehicle == code { @charger } else { @vehicle }
}

pub fn of(db: State, pair: Pair) -> Fixture {
  Fixture {
    pair,
    vehicle: machines.listed(db, pair.vehicle),
    charger: machines.listed(db, pair.charger),
    progress: access.progress_of(db, pair),
  }
}

// Every possible pairing, in the order of the chargers.
pub fn pairs(db: State) -> List<Pair> {
  claim if succeeds {
    every pair: Pair {
      if db.has_pair(pair) { result.has(pair) }
    }
  }

  vehicles = machines.on_side(db, :vehicle)
  machines.on_side(db, :charger).flat_map(charger => {
    vehicles.map(vehicle => Pair { vehicle: vehicle.code, charger: charger.code })
  })
}

pub fn all(db: State) -> List<Fixture> {
  // No pairing is missed, so what's true of these is true of the event.
  claim if succeeds {
    every pair: Pair {
      if db.has_pair(pair) {
        any one in result { one.progress == access.progress_of(db, pair) }
      }
    }
  }

  pairs(db).map(pair => of(db, pair))
}

// One charger's pairings, in the order of the vehicles.
pub fn at(db: State, charger: Str) -> List<Fixture> {
  own = machines.on_side(db, :vehicle).map(vehicle => Pair { vehicle: vehicle.code, charger })
  own.map(pair => of(db, pair))
}

// Whether the current round has this pair, and it has yet to report.
pub fn is_booked(db: State, pair: Pair, progress: Progress) -> Bool {
  // This is asked for every square of the grid, and `current_round` would copy the round each time.
  db.rounds.read(db.rounds.size(), round => round.awaits(pair, progress)) else false
}
