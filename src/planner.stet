// Choosing a round from the pairings that are still to be run. It's an assignment problem, so no
// bay is left empty because an easier choice was made first.
import graph
import ../share/sides { Pair }
import ./cross_checks { Doubt }

pub type Reason = fix_check | cross_check(Doubt) | untried | retest

// `turns` is how many pairings the two machines have had between them.
pub data Candidate { pair: Pair, reason: Reason, turns: Size }

// Fills as many bays as it can, round any of `kept` that are candidates. Among the ways to do that,
// it favors fix checks and cross-checks alike, then other untried pairs, then other retests, and
// last the machines that have had the fewest turns.
pub fn choose(candidates: [Candidate], kept: [Pair]) -> List<Candidate> {
  var chosen = List<Candidate>(), left: List<Candidate> = copy candidates
  for pair in kept {
    chosen.push(left.first_where(it => it.pair == pair) else continue)
    left.retain(it => not it.pair.clashes_with(pair))
  }

  chosen + cheapest_matching(left)
}

// A round's cost is the sum of its bays'. So each preference costs more in one bay than all the
// lesser ones can in every bay together.
data Prices { most_turns: Int, untried: Int, retest: Int, empty_bay: Int }

// The solver's costs are u32s, which leaves room to count every turn in a yard of 200 by 200.
fn prices_for(bays: Int) -> Prices {
  base = bays + 1
  unit = Int(u32.max_value()) / (base * base)
  Prices {
    most_turns: (unit - 1) / bays,
    untried: unit * base,
    retest: unit * base + unit,
    empty_bay: unit * base * base,
  }
}

fn Prices.cost(self, candidate: Candidate) -> Int {
  for_reason = match candidate.reason {
    :fix_check | :cross_check(_) => 0
    :untried => @untried
    :retest => @retest
  }

  for_reason + min(candidate.turns, @most_turns)
}

fn cheapest_matching(candidates: [Candidate]) -> List<Candidate> {
  if candidates.is_empty() { return [] }
  vehicles = Map.of(candidates, it => (it.pair.vehicle, true)).keys()
  chargers = Map.of(candidates, it => (it.pair.charger, true)).keys()
  by_pair = Map.of(candidates, it => (it.pair, it))

  // A pair that isn't a candidate stands for an empty bay.
  prices = prices_for(min(vehicles.size, chargers.size))
  costs = vehicles.flat_map(vehicle => chargers.map(charger => {
    u32(by_pair.get(Pair { vehicle, charger }).map(it => prices.cost(it)) else prices.empty_bay)
  }))

  var chosen = List<Candidate>()
  for row, column in graph.min_cost_assignment(vehicles.size, chargers.size, costs) {
    pair = Pair { vehicle: vehicles[row], charger: chargers[column else continue] }
    chosen.push(by_pair.get(pair) else continue)
  }

  chosen
}
