// The grid of vehicles against chargers, with the counts and the standings.
import fields
import server/backend { User }
import ../share/progress { Outcome, Progress }
import ../share/sheets { Step }
import ../share/sides { Pair, Side }
import ./access { Viewer }
import ./fixtures
import ./history
import ./machines { ListedMachine }
import ./standings
import ./state { State }

// For an outsider, `failed_steps` is always empty and `needs_referee` is always false.
pub data Cell {
  pair: Pair,
  progress: Progress,
  is_booked: Bool,
  failed_steps: List<Step> = [],
  needs_referee: Bool = false,
}

// It has a cell for each charger, in order.
pub data GridRow { vehicle: ListedMachine, cells: List<Cell> }
pub data Standing { rank: Int, machine: ListedMachine, passed: Int, tested: Int }

pub GridRow is fields.Fields
pub Standing is fields.Fields

pub data Counts { possible: Int, tested: Int, passed: Int, unsettled: Int, retests_due: Int }

pub data Board {
  chargers: List<ListedMachine>,
  rows: List<GridRow>,
  counts: Counts,
  standings: List<Standing>,
}

export query board(user: User, db: State) -> Board {
  viewer = access.viewer(user)
  (vehicles, chargers) = (machines.on_side(db, :vehicle), machines.on_side(db, :charger))
  rows = vehicles.map(vehicle => GridRow {
    vehicle,
    cells: chargers.map(charger => cell(db, viewer, Pair {
      vehicle: vehicle.code,
      charger: charger.code,
    })),
  })

  cells = rows.flat_map(row => row.cells)
  Board {
    counts: count(cells),
    standings: ranked(vehicles, cells) + ranked(chargers, cells),
    chargers,
    rows,
  }
}

fn cell(db: State, viewer: Viewer, pair: Pair) -> Cell {
  progress = access.progress_of(db, pair)
  is_booked = fixtures.is_booked(db, pair, progress)
  entries = access.history_of(db, viewer, pair) else return Cell { pair, progress, is_booked }
  status = history.status_of(entries)
  Cell {
    pair,
    progress,
    is_booked,
    failed_steps: status.score?.sheet.failed_steps() else [],
    needs_referee: status.open.needs_referee(),
  }
}

fn count(cells: [Cell]) -> Counts {
  total = standings.tally(cells.map(it => it.progress.outcome))
  Counts {
    possible: cells.size,
    tested: total.tested,
    passed: total.passed,
    unsettled: cells.count(it => it.progress.is_unsettled),
    retests_due: cells.count(it => it.progress.is_retest_due),
  }
}

fn ranked(entrants: [ListedMachine], cells: [Cell]) -> List<Standing> {
  field = entrants.map(machine => standings.tally(outcomes_of(machine.code, cells)))
  listed = List.filled_by(entrants.size, i => Standing {
    rank: standings.rank(field[i], field),
    machine: entrants[i],
    passed: field[i].passed,
    tested: field[i].tested,
  })

  listed.sorted_by(it => it.rank)
}

fn outcomes_of(code: Str, cells: [Cell]) -> List<Outcome> {
  cells.filter(it => it.pair.has(code)).map(it => it.progress.outcome)
}
