// Reading a pairing, and signing the next entry in its history.
import calls { Seen }
import server/backend { Tx, User }
import ../share/builds { Catalog }
import ../share/progress { Progress }
import ../share/sheets { Sheet }
import ../share/sides { Pair, Side }
import ./access { Viewer }
import ./account
import ./event
import ./fixtures { Fixture }
import ./history { Entry }
import ./machines { ListedMachine }
import ./moves
import ./state { State }

pub type Act = history.Act
pub type Move = moves.Move

// A history only grows, so its length says exactly what a person had seen when they signed.
pub data Place { pair: Pair, entry_count: Int }

// An entry as it's shown. `side` is none for a referee.
pub data Line { key position: Int, name: Text, side: Side?, at: Moment, act: Act }

// A result that scores, with the two signatures or the one ruling behind it.
pub data Settled { sheet: Sheet, signatures: List<Line> }

pub data Offered { sheet: Sheet, signature: Line }

pub data Details {
  place: Place,
  settled: Settled?,
  offered: List<Offered>,  // The versions of the open test, oldest first.
  needs_referee: Bool,
  lines: List<Line>,
  own_side: Side?,
  moves: List<Move>,
}

// `details` is none for anyone but the two teams and the officials.
pub data Pairing {
  vehicle: ListedMachine,
  charger: ListedMachine,
  catalog: Catalog,
  progress: Progress,
  details: Details?,
}

// allow(mass-assignment): A Pair is only a key, which the caller is meant to choose.
export query get(user: User, db: State, pair: Pair) -> Pairing {
  check_exists(db, pair)
  shown(db, access.viewer(user), fixtures.of(db, pair))
}

// allow(mass-assignment): A Pair is only a key, which the caller is meant to choose.
export mutation sign(edit db: State, edit tx: Tx, seen: Seen<Place>, act: Act) {
  // What's saved is just what was sent, and it follows the entries that its signer had seen.
  spec place = seen.value
  claim if succeeds {
    access.saved_history(old db, place.pair).size == place.entry_count
      and access.saved_history(db, place.pair).get(place.entry_count)?.act == act
  }

  // Those entries stay as they were.
  claim if succeeds {
    identical(
      access.saved_history(db, place.pair)[..place.entry_count],
      access.saved_history(old db, place.pair),
    )
  }

  entries = signed(db, tx, seen, act, "this pairing")
  db.put_history(seen.value.pair, entries)
}

// Signs the same act in several pairings, or in none if any of them refuses it.
pub fn sign_each(edit db: State, tx: Tx, places: [Place], act: Act) {
  claim identical(db, State { ..old db, histories: db.histories })
  claim if succeeds {
    every place in places {
      access.saved_history(old db, place.pair).size == place.entry_count
    }
  }

  claim if succeeds {
    every pair: Pair {
      if any i in 0..places.size { places[i].pair == pair } {
        is_signed(old db, tx, pair, act, access.saved_history(db, pair))
      } else {
        identical(db.histories.row(pair), (old db).histories.row(pair))
      }
    }
  }

  // Otherwise one request could have a long history copied thousands of times.
  if Set.of(places.map(it => it.pair)).size < places.size {
    fail calls.invalid("A pairing can only be listed once.")
  }

  histories = places.map(
    place => signed(db, tx, Seen.of(place), act, "{place.pair.vehicle} with {place.pair.charger}")
  )
  prove every i in 0..places.size { is_signed(old db, tx, places[i].pair, act, histories[i]) }
  for done, entries in histories {
    invariant identical(db, State { ..old db, histories: db.histories })
    invariant every pair: Pair {
      if any i in 0..done { places[i].pair == pair } {
        is_signed(old db, tx, pair, act, access.saved_history(db, pair))
      } else {
        identical(db.histories.row(pair), (old db).histories.row(pair))
      }
    }

    spec before = db
    db.put_history(places[done].pair, entries)
    prove identical(access.saved_history(db, places[done].pair), entries[..])
    prove is_signed(old db, tx, places[done].pair, act, access.saved_history(db, places[done].pair))
    prove every pair: Pair {
      pair == places[done].pair
        or identical(access.saved_history(db, pair), access.saved_history(before, pair))
    }
  }
}

// Returns the pairing's history with this entry added, or refuses the entry. It saves nothing.
// `called` is how a refusal speaks of the pairing.
fn signed(db: State, tx: Tx, seen: Seen<Place>, act: Act, called: Str) -> List<Entry> {
  claim if succeeds {
    access.saved_history(db, seen.value.pair).size == seen.value.entry_count
      and is_signed(db, tx, seen.value.pair, act, result)
  }

  pair = seen.value.pair
  check_exists(db, pair)
  var entries = access.history_of(db, access.signer(tx), pair)
    else fail calls.forbidden("Only the two teams and the referees can sign for a pairing.")

  event.check_open(db)
  seen.check_unchanged(
    Place { pair, entry_count: entries.size },
    message: "Someone has just added to {called}. Look at it again before you sign.",
  )

  entry = Entry { person: tx.user_id, side: db.side_of(tx.user_id, pair), at: tx.now, act }
  if moves.refusal(entries, entry) is some(reason) { fail calls.invalid(reason) }
  if act.sheet() is some(sheet) {
    check_build(db, pair.vehicle, sheet.builds.vehicle)
    check_build(db, pair.charger, sheet.builds.charger)
  }

  entries.push(entry)
  entries
}

// `entries` is the pairing's history, and then this act, which it's the caller's turn to sign.
pub spec fn is_signed(db: State, tx: Tx, pair: Pair, act: Act, entries: [Entry]) -> Bool {
  earlier = access.saved_history(db, pair)
  entries.size == earlier.size + 1
    and identical(entries[..earlier.size], earlier)
    and entries[earlier.size].act == act
    and db.may_sign(tx, pair, entries[earlier.size])
    and moves.refusal(earlier, entries[earlier.size]) is none
}

fn check_build(db: State, code: Str, number: Int) {
  if not (1 <= number <= db.latest_build(code)) {
    fail calls.invalid("{code} has no build {number}.")
  }
}

pub fn check_exists(db: State, pair: Pair) {
  if not db.has_pair(pair) { fail calls.not_found("That pairing isn't in the event.") }
}

fn shown(db: State, viewer: Viewer, fixture: Fixture) -> Pairing {
  Fixture { pair, vehicle, charger, progress } = fixture
  Pairing {
    vehicle,
    charger,
    catalog: Catalog {
      pair,
      vehicle: db.builds_of(pair.vehicle),
      charger: db.builds_of(pair.charger),
    },
    progress,
    details: details_for(db, viewer, pair),
  }
}

pub fn details_for(db: State, viewer: Viewer, pair: Pair) -> Details? {
  access.history_of(db, viewer, pair).map(entries => details(db, viewer, pair, entries))
}

fn details(db: State, viewer: Viewer, pair: Pair, entries: [Entry]) -> Details {
  (status, lines) = (history.status_of(entries), lines_of(db, entries))
  own_side = db.side_of(viewer.id, pair)
  versions = Side.all.filter_map(side => status.open.version(side)).sorted_by(it => it.position)
  Details {
    place: Place { pair, entry_count: entries.size },
    settled: status.score.map(score => settled(lines, score)),
    offered: versions.map(it => Offered { sheet: it.sheet, signature: lines[it.position] }),
    needs_referee: status.open.needs_referee(),
    lines,
    own_side,
    moves: if db.is_closed { [] } else { moves.open_to(entries, viewer.id, own_side) },
  }
}

fn lines_of(db: State, entries: [Entry]) -> List<Line> {
  List.filled_by(entries.size, position => {
    Entry { person, side, at, act } = entries[position]
    Line { position, name: account.name_of(db, person), side, at, act }
  })
}

fn settled(lines: [Line], score: history.Score) -> Settled {
  last = lines[score.position]
  Settled {
    sheet: score.sheet,
    signatures: if last.act is :confirmed(version) { [lines[version], last] } else { [last] },
  }
}
