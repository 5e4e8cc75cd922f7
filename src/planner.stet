// Choosing a round from the pairings that are still to be run. It's an assignment problem, so no
// bay is left empty because an easier choice was made first.
import graph
import ../share/sides { Pair }
import ./diagnosis { CrossCheck }

pub type Reason = cross_check(CrossCheck) | untried | retest

// `turns` is how many pairings the two machines have had between them.
pub data Candidate { pair: Pair, reason: Reason, turns: Size }

// Fills as many bays as it can, round any of `kept` that are candidates. Among the ways to do that,
// it favors cross-checks, then other untried pairs, then retests, and last the machines that have
// had the fewest turns.
pub fn choose(candidates: [Candidate], kept: [Pair]) -> List<Candidate> {
  var chosen = List<Candidate>(), left: List<Candidate> = copy candidates
  for pair in kept {
    chosen.push(left.first_where(it => it.pair == pair) else continue)
    left.retain(it => not it.pair.clashes_with(pair))
  }

  chosen + cheapest_matching(left)
}

const reason_weight = 1_000

fn cost(candidate: Candidate) -> Int {
  place = match candidate.reason {
    :cross_check(_) => 0
    :untried => 1
    :retest => 2
  }

  place * reason_weight + min(candidate.turns, reason_weight - 1)
}

fn cheapest_matching(candidates: [Candidate]) -> List<Candidate> {
  vehicles = Map.of(candidates, it => (it.pair.vehicle, true)).keys()
  chargers = Map.of(candidates, it => (it.pair.charger, true)).keys()
  by_pair = Map.of(candidates, it => (it.pair, it))

  // A pair that isn't a candidate stands for an empty bay, which costs more than any whole round.
  empty_bay = 3 * reason_weight * chargers.size
  costs = vehicles.flat_map(vehicle => chargers.map(charger => {
    u32(by_pair.get(Pair { vehicle, charger }).map(it => cost(it)) else empty_bay)
  }))

  var chosen = List<Candidate>()
  for row, column in graph.min_cost_assignment(vehicles.size, chargers.size, costs) {
    pair = Pair { vehicle: vehicles[row], charger: chargers[column else continue] }
    chosen.push(by_pair.get(pair) else continue)
  }

  chosen
}
