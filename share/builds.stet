// A machine's builds. It starts on the first, and each fix that its team logs adds the next.
import ./sides { Pair, Side }

pub const most_builds = 100

pub data Build { key number: Int, name: Text }

pub const as_entered = Build { number: 1, name: "As entered" }

pub fn Build.label(self) -> Text { "Build {@number}: {@name}" }

// The number of a build of each machine in a pair.
pub data Builds { vehicle: Int, charger: Int }

pub const first_builds = Builds { vehicle: 1, charger: 1 }

pub fn Builds.of(self, side: Side) -> Int {
  if side is :vehicle { @vehicle } else { @charger }
}

// Every build of each machine in a pair, oldest first.
pub data Catalog { pair: Pair, vehicle: List<Build>, charger: List<Build> }

pub fn Catalog.of(self, side: Side) -> [Build] {
  if side is :vehicle { @vehicle } else { @charger }
}

pub fn Catalog.latest(self) -> Builds { Builds { vehicle: @vehicle.size, charger: @charger.size } }
pub fn Catalog.named(self, builds: Builds, side: Side) -> Build { @of(side)[builds.of(side) - 1] }
