// The parts of a table of pairings by bay. The screen that shows one draws its last column.
import extra/data_table
import ../../src/fixtures { Fixture }
import ../../src/machines { ListedMachine }
import ./status_view { MachineName }

pub fn columns(last_label: Str) -> List<data_table.Column> {
  [
    data_table.column("charger.plate.bay", "Bay", sortable: false, width: 130),
    data_table.column("vehicle.code", "Vehicle", sortable: false, width: 190),
    data_table.column("charger.code", "Charger", sortable: false, width: 190),
    data_table.column("last", last_label, cell_class: "wrap", has_data: false),
  ]
}

pub fn id_of(row: Fixture) -> Text { "{row.pair.vehicle} {row.pair.charger}" }

pub fn bay_of(charger: ListedMachine) -> Text {
  if charger.plate.bay.is_blank() { "At {charger.code}" } else { charger.plate.bay }
}

pub view FixtureCell(
  row: Fixture,
  field: Str,
  own_team: Text?,
  children: view(),
  marks_unready: Bool = false,
) {
  match field {
    "vehicle.code" | "charger.code" => {
      machine = if field == "vehicle.code" { row.vehicle } else { row.charger }
      <MachineName
        machine={machine}
        is_ours={own_team == machine.team_id}
        marks_unready={marks_unready}
      />
    }
    "last" => <div class="row last">children()</div>
    else => <b class="whole">{bay_of(row.charger)}</b>
  }
}

pub view OpenLink(fixture: Fixture, verb: Str = "Open") {
  live pair = fixture.pair

  <a
    class="button small end"
    href="/pairings/{@pair.vehicle}/{@pair.charger}"
    aria-label="{verb} {@pair.vehicle} with {@pair.charger}"
  >
    {verb}
  </a>
}
