// A list of pairings by bay. The screen that shows it draws the last column.
import extra/data_table
import ../../src/fixtures { Fixture }
import ./status_view { MachineName }

pub view FixtureTable(
  rows: List<Fixture>,
  label: Str,
  last_label: Str,
  own_team: Text? = none,
  last: view(Fixture),
) {
  live columns = [
    data_table.column("charger.plate.bay", "Bay", sortable: false, width: 90),
    data_table.column("vehicle.code", "Vehicle", sortable: false, width: 210),
    data_table.column("charger.code", "Charger", sortable: false, width: 210),
    data_table.column("last", last_label, cell_class: "wrap", has_data: false),
  ]
  live table = data_table.table(
    rows,
    row => "{row.pair.vehicle} {row.pair.charger}",
    @columns,
    is_paged: false,
  )

  <data_table.Table table={@table} label={label} class="fixtures">
    view cell(row, field) {
      match field {
        "vehicle.code" => <MachineName
          machine={row.vehicle}
          is_ours={own_team == row.vehicle.team_id}
        />
        "charger.code" => <MachineName
          machine={row.charger}
          is_ours={own_team == row.charger.team_id}
        />
        "last" => <div class="row last">last(row)</div>
        else => <b>
          {
            if row.charger.plate.bay.is_blank() {
              "At {row.charger.code}"
            } else {
              row.charger.plate.bay
            }
          }
        </b>
      }
    }
  </data_table.Table>
}

pub view OpenLink(fixture: Fixture, verb: Str = "Open") {
  live pair = fixture.pair

  <a
    class="button small end"
    href="/pairings/{@pair.vehicle}/{@pair.charger}"
    aria-label="{verb} {@pair.vehicle} with {@pair.charger}"
  >
    {verb}
  </a>
}
