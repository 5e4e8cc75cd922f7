fn candidate(vehicle: Int, charger: Int, reason: Reason = :untried, turns: Size = 0) -> Candidate {
  Candidate { pair: Pair { vehicle: "V{vehicle}", charger: "C{charger}" }, reason, turns }
}

const revealing = Reason.cross_check(CrossCheck { suspect: "C1", step: :powered, rival: "V9" })

test "a bay goes to a cross-check, then to the untried pair with the fewest turns, then a retest" {
  queue = [
    candidate(1, 1, :retest),
    candidate(2, 1, turns: 5),
    candidate(3, 1, turns: 4),
    candidate(4, 1, revealing, 9),
  ]
  for size in 1..=4 { expect choose(queue[..size], []) == [queue[size - 1]] }
}

test "two busy bays beat one cross-check, unless the organizer insists" {
  offered = [candidate(1, 1, revealing), candidate(1, 2, :retest), candidate(2, 1, :retest)]
  expect choose(offered, []) == offered[1..]
  expect choose(offered, [offered[0].pair, offered[1].pair, candidate(7, 7).pair]) == offered[..1]
}

expect choose([], []).is_empty()

// Tries every round.
fn most_bays(pairs: [Pair]) -> Int {
  first = pairs.first() else return 0
  apart = pairs.filter(it => it.vehicle != first.vehicle and it.charger != first.charger)
  max(1 + most_bays(apart), most_bays(pairs[1..]))
}

type Number = Int where 1 <= it <= 4

test "no machine is booked twice, and no round would fill more bays" (
  drawn: Map<(Number, Number), (Reason, u16)>,
) {
  offered = drawn.map((pair, why) => candidate(pair.0, pair.1, why.0, why.1))
  round = choose(offered, [])
  expect round.all(it => offered.has(it))
  expect Set.of(round.flat_map(it => [it.pair.vehicle, it.pair.charger])).size == 2 * round.size
  expect round.size == most_bays(offered.map(it => it.pair))
}
