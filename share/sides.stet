// The two sides of every test.
import json { Json }

pub table Side | label: Str | plural: Str {
  vehicle      | "Vehicle"  | "Vehicles"
  charger      | "Charger"  | "Chargers"
}

pub table Side.other(self) -> Side {
  :vehicle => :charger
  :charger => :vehicle
}

claim every side: Side { side.other() != side }

// The codes of two machines that meet in a test.
pub data Pair { vehicle: Text, charger: Text }

pub Pair is Ordered
pub Pair is Json

pub fn Pair.has(self, code: Str) -> Bool { @vehicle == code or @charger == code }

pub fn Pair.machine(self, side: Side) -> Text {
  if side is :vehicle { @vehicle } else { @charger }
}

pub fn Pair.partner_of(self, code: Str) -> Text {
  if @vehicle == code { @charger } else { @vehicle }
}

pub fn Pair.clashes_with(self, other: Pair) -> Bool {
  @vehicle == other.vehicle or @charger == other.charger
}

pub fn can_run_together(pairs: [Pair]) -> Bool {
  // `Round` and `rounds.publish` both call this, so neither would notice a mistake in it.
  claim result == every second in 0..pairs.size {
    every first in 0..second {
      pairs[first].vehicle != pairs[second].vehicle
        and pairs[first].charger != pairs[second].charger
    }
  }

  pairs.all(pair => pairs.count(other => other.clashes_with(pair)) == 1)
}
