// The two sides of every test.

pub table Side | label: Str | plural: Str {
  vehicle      | "Vehicle"  | "Vehicles"
  charger      | "Charger"  | "Chargers"
}

pub table Side.other(self) -> Side {
  :vehicle => :charger
  :charger => :vehicle
}
