import random

fn candidate(vehicle: Int, charger: Int, reason: Reason = :untried, turns: Size = 0) -> Candidate {
  Candidate { pair: Pair { vehicle: "V{vehicle}", charger: "C{charger}" }, reason, turns }
}

const revealing =
  Reason.cross_check(Doubt { suspect: "C1", failure: Pair { vehicle: "V9", charger: "C1" } })

test "a bay goes to a cross-check, then to the untried pair with the fewest turns, then a retest" {
  queue = [
    candidate(1, 1, :retest),
    candidate(2, 1, turns: 5),
    candidate(3, 1, turns: 4),
    candidate(4, 1, revealing, 9),
  ]
  for size in 1..=4 { expect choose(queue[..size], []) == [queue[size - 1]] }
}

test "a fix check and a cross-check count alike, so the fewest turns decides between them" {
  (first, second) = each((Reason.fix_check, revealing), (revealing, Reason.fix_check))
  offered = [candidate(1, 1, second, 5), candidate(2, 1, first, 4), candidate(3, 1)]
  expect choose(offered, []) == [offered[1]]
}

test "two busy bays beat one cross-check, unless the organizer insists" {
  offered = [candidate(1, 1, revealing), candidate(1, 2, :retest), candidate(2, 1, :retest)]
  expect choose(offered, []) == offered[1..]
  expect choose(offered, [offered[0].pair, offered[1].pair, candidate(7, 7).pair]) == offered[..1]
}

expect choose([], []).is_empty()

test "a cross-check and a retest beat two untried pairs, whoever has had more turns" {
  offered = [
    candidate(1, 1, revealing, 5),
    candidate(2, 2, :retest, 5),
    candidate(1, 2),
    candidate(2, 1),
  ]
  expect choose(offered, []) == offered[..2]
}

// Every vehicle can meet its own charger, or else they all move along by one.
test "one cross-check outweighs everything below it, in a large yard too" {
  bays = each(3, 32, 200)
  straight =
    List.filled_by(bays, i => candidate(i, i, if i == 0 { revealing } else { :retest }, 400))
  shifted = List.filled_by(bays, i => candidate(i, (i + 1) % bays))
  expect choose(straight + shifted, []) == straight
}

// README.md's order of preference. Of two rounds, the better has the greater merit.
fn merit(round: [Candidate]) -> (Int, Int, Int, Int) {
  (
    round.size,
    round.count(it => it.reason is (:fix_check | :cross_check(_))),
    round.count(it => it.reason is :untried),
    -round.sum(it => Int(it.turns)),
  )
}

fn are_apart(one: Candidate, other: Candidate) -> Bool {
  one.pair.vehicle != other.pair.vehicle and one.pair.charger != other.pair.charger
}

// Tries every way of adding to `round`.
fn best_merit(round: [Candidate], offered: [Candidate]) -> (Int, Int, Int, Int) {
  first = offered.first() else return merit(round)
  without = best_merit(round, offered[1..])
  if not round.all(it => are_apart(it, first)) { return without }
  max(without, best_merit(round + [first], offered[1..]))
}

type Number = Int where 1 <= it <= 4

test "no machine is booked twice, and no round would be better" (
  drawn: Map<(Number, Number), (Reason, u16)>,
) {
  offered = drawn.map((pair, why) => candidate(pair.0, pair.1, why.0, why.1))
  round = choose(offered, [])
  expect round.all(it => offered.has(it))
  expect Set.of(round.flat_map(it => [it.pair.vehicle, it.pair.charger])).size == 2 * round.size
  expect merit(round) == best_merit([], offered)
}

// Most squares are on offer here, so that pairs compete for their machines in several bays at once.
test "a crowded round keeps what the organizer chose, and is the best that does" (seed: u32) {
  var rng = random.new(seed), offered = List<Candidate>()
  reasons = [revealing, :fix_check, :untried, :untried, :retest, :retest]
  (vehicles, chargers) = (2 + rng.below(4), 2 + rng.below(4))
  for vehicle in 0..vehicles {
    for charger in 0..chargers {
      reason = reasons.get(rng.below(reasons.size + 1)) else continue
      offered.push(candidate(vehicle, charger, reason, rng.below(10)))
    }
  }

  rng.shuffle(edit offered)
  wished = offered[..min(rng.below(3), offered.size)]
  kept = wished.filter(it => it == wished[0] or are_apart(it, wished[0]))
  round = choose(offered, wished.map(it => it.pair))
  expect kept.all(it => round.has(it)) and round.all(it => offered.has(it))
  expect round.all(one => round.count(other => not are_apart(one, other)) == 1)
  expect merit(round) == best_merit(kept, offered)
}
