// Reading a pairing, and signing the next entry in its history.
import calls { Seen }
import server/backend { Tx, User }
import ../share/builds { Builds, Catalog }
import ../share/progress { Progress }
import ../share/sheets { Sheet }
import ../share/sides { Pair, Side }
import ./access { Viewer }
import ./account
import ./event
import ./history { Entry }
import ./machines { ListedMachine }
import ./moves
import ./state { State }

pub type Act = history.Act
pub type Move = moves.Move

// A history only grows, so its length says exactly what a person had seen when they signed.
pub data Place { pair: Pair, entry_count: Int }

// An entry as it's shown. `side` is none for a referee.
pub data Line { key position: Int, name: Text, side: Side?, at: Moment, act: Act }

// A result that scores, with the two signatures or the one ruling behind it.
pub data Settled { sheet: Sheet, signatures: List<Line> }

pub data Offered { sheet: Sheet, signature: Line }

pub data Details {
  place: Place,
  settled: Settled?,
  offered: List<Offered>,  // The versions of the open test, oldest first.
  needs_referee: Bool,
  lines: List<Line>,
  own_side: Side?,
  moves: List<Move>,
}

// `details` is none for anyone but the two teams and the officials.
pub data Pairing {
  vehicle: ListedMachine,
  charger: ListedMachine,
  catalog: Catalog,
  progress: Progress,
  details: Details?,
}

// allow(mass-assignment): A Pair is only a key, which the caller is meant to choose.
export query get(user: User, db: State, pair: Pair) -> Pairing {
  check_exists(db, pair)
  shown(db, access.viewer(user), pair)
}

// allow(mass-assignment): A Pair is only a key, which the caller is meant to choose.
export mutation sign(edit db: State, edit tx: Tx, seen: Seen<Place>, act: Act) {
  // What's saved is just what was sent, and it follows the entries that its signer had seen.
  spec place = seen.value
  claim if succeeds {
    access.saved_history(old db, place.pair).size == place.entry_count
      and access.saved_history(db, place.pair).get(place.entry_count)?.act == act
  }

  // Those entries stay as they were.
  claim if succeeds {
    identical(
      access.saved_history(db, place.pair)[..place.entry_count],
      access.saved_history(old db, place.pair),
    )
  }

  pair = seen.value.pair
  check_exists(db, pair)
  var entries = access.history_of(db, access.signer(tx), pair)
    else fail calls.forbidden("Only the two teams and the referees can sign for a pairing.")

  event.check_open(db)
  seen.check_unchanged(
    Place { pair, entry_count: entries.size },
    message: "Someone has just added to this pairing. Look at it again before you sign.",
  )

  entry = Entry { person: tx.user_id, side: db.side_of(tx.user_id, pair), at: tx.now, act }
  if moves.refusal(entries, entry) is some(reason) { fail calls.invalid(reason) }
  if act.sheet() is some(sheet) { check_builds(db, pair, sheet.builds) }
  entries.push(entry)
  db.put_history(pair, entries)
}

fn check_builds(db: State, pair: Pair, builds: Builds) {
  for side in Side.all {
    (code, number) = (pair.machine(side), builds.of(side))
    if not (1 <= number <= db.latest_build(code)) {
      fail calls.invalid("{code} has no build {number}.")
    }
  }
}

pub fn check_exists(db: State, pair: Pair) {
  if not db.has_pair(pair) { fail calls.not_found("That pairing isn't in the event.") }
}

pub fn shown(db: State, viewer: Viewer, pair: Pair) -> Pairing {
  Pairing {
    vehicle: machines.listed(db, pair.vehicle),
    charger: machines.listed(db, pair.charger),
    catalog: Catalog {
      pair,
      vehicle: db.builds_of(pair.vehicle),
      charger: db.builds_of(pair.charger),
    },
    progress: access.progress_of(db, pair),
    details: access.history_of(db, viewer, pair).map(entries => details(db, viewer, pair, entries)),
  }
}

fn details(db: State, viewer: Viewer, pair: Pair, entries: [Entry]) -> Details {
  (status, lines) = (history.status_of(entries), lines_of(db, entries))
  own_side = db.side_of(viewer.id, pair)
  versions = Side.all.filter_map(side => status.open.version(side)).sorted_by(it => it.position)
  Details {
    place: Place { pair, entry_count: entries.size },
    settled: status.score.map(score => settled(lines, score)),
    offered: versions.map(it => Offered { sheet: it.sheet, signature: lines[it.position] }),
    needs_referee: status.open.needs_referee(),
    lines,
    own_side,
    moves: if db.is_closed { [] } else { moves.open_to(entries, viewer.id, own_side) },
  }
}

fn lines_of(db: State, entries: [Entry]) -> List<Line> {
  List.filled_by(entries.size, position => {
    Entry { person, side, at, act } = entries[position]
    Line { position, name: account.name_of(db, person), side, at, act }
  })
}

fn settled(lines: [Line], score: history.Score) -> Settled {
  last = lines[score.position]
  Settled {
    sheet: score.sheet,
    signatures: if last.act is :confirmed(version) { [lines[version], last] } else { [last] },
  }
}
