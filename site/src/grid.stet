// The official grid, with a row for each vehicle and a column for each charger.
import icons { Icon }
import extra/data_table
import ../../src/machines { ListedMachine }
import ../../src/scoreboard { Board, Cell }
import ./status_view { MachineName }

pub view Grid(board: Board, own_team: Text?) {
  live columns = [data_table.column("vehicle", "Vehicle", width: 192, has_data: false)]
    + board.chargers.map(it => data_table.column(it.code, it.code, width: 112, has_data: false))
  live table = data_table.table(board.rows, row => row.vehicle.code, @columns, is_paged: false)

  <data_table.Table
    table={@table}
    label="Vehicles against chargers"
    cards={false}
    class="pin-first matrix"
  >
    view header(_index, column) {
      if board.chargers.first_where(it => it.code == column.field) is some(charger) {
        <ChargerHeading charger={charger} is_ours={own_team == charger.team_id}/>
      } else {
        <th scope="col" class="corner"><span>"Vehicles ↓ Chargers →"</span></th>
      }
    }
    view cell(row, field) {
      if row.cells.first_where(it => it.pair.charger == field) is some(found) {
        <Square cell={found}/>
      } else {
        <MachineName machine={row.vehicle} is_ours={own_team == row.vehicle.team_id}/>
      }
    }
  </data_table.Table>
  if board.chargers.size > 8 {
    <small class="muted">"Scroll sideways for all {board.chargers.size} chargers."</small>
  }
}

view ChargerHeading(charger: ListedMachine, is_ours: Bool) {
  <th scope="col"><MachineName machine={charger} is_ours={is_ours}/></th>
}

// The first line is what scores, and the second is what's under way.
view Square(cell: Cell) {
  live pair = cell.pair
  live words = [verdict(cell), activity(cell)].filter(it => not it.is_empty()).join(", ")

  <a
    href="/pairings/{@pair.vehicle}/{@pair.charger}"
    class="square outcome-{cell.progress.outcome.name}"
    class.booked={cell.is_booked}
    class.unsettled={cell.progress.is_unsettled}
    aria-label="{@pair.vehicle} with {@pair.charger}: {if @words.is_empty() { "Not tried" } else { @words }}"
  >
    match cell.progress.outcome {
      :passed => <b><Icon name={icons.check}/>{verdict(cell)}</b>
      :no_pass => <b><Icon name={icons.x}/>{verdict(cell)}</b>
      :untried => {}
    }
    if not activity(cell).is_empty() { <small>{activity(cell)}</small> }
  </a>
}

fn verdict(cell: Cell) -> Text {
  match (cell.progress.outcome, cell.failed_steps) {
    (:untried, _) => ""
    (:passed, _) => "Passed"
    (:no_pass, []) => "No pass"
    (:no_pass, [step]) => step.noun
    (:no_pass, [step, ..]) => "{step.noun} +{cell.failed_steps.size - 1}"
  }
}

fn activity(cell: Cell) -> Text {
  if cell.needs_referee { return "With referee" }
  if cell.progress.is_unsettled { return "Being signed" }
  if cell.is_booked { return "This round" }
  if cell.progress.is_retest_due { "Retest due" } else { "" }
}
