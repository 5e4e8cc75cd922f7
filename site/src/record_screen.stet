// A team's record, laid out for paper.
import fields
import icons { Icon }
import locale
import extra/data_table
import ../../share/builds { Build, Catalog }
import ../../share/progress { Progress }
import ../../share/sides { Side }
import ../../src/event
import ../../src/machines { ListedMachine }
import ../../src/records { LoggedFix, MachineRecord, RecordedPairing }
import ./layout { Shell }
import ./sheet_view { History, Marks, Signature }
import ./status_view { MachineName, OutcomeBadge, ProgressBadges }

view RecordScreen(id: Text) at "/teams/{id}/record" in Shell {
  live record = await Server.records.of_team(id)
  live about = await Server.event.about()
  live billing = @about.billing

  <title>"Test record for {@record.team}"</title>
  <div class="stack reading record">
    <header class="row masthead">
      <hgroup>
        <h1>"Test record for {@record.team}"</h1>
        <p>{status_view.dotted([@billing.name, @billing.venue, @billing.dates])}</p>
      </hgroup>
      <button class="primary end" on.click={Window.print()}>
        <Icon name={icons.printer}/>"Print"
      </button>
    </header>
    <p>
      <b>
        if @about.is_closed { "Final." } else { "Provisional: the event is still open." }
      </b>
      " This has your partners' failure details too, so keep it within your team."
    </p>
    if @record.machines.is_empty() { <p class="empty">"This team has no machines."</p> }
    for entry in @record.machines key entry.standing.machine.code {
      <MachineResults entry={entry} builds={@record.builds}/>
    }
  </div>
}

view MachineResults(entry: MachineRecord, builds: Map<Text, List<Build>>) {
  live standing = entry.standing
  live machine = @standing.machine

  <hgroup class="record-machine">
    <h2>"{@machine.code} {@machine.plate.name}"</h2>
    <p>
      "Passed with {@standing.passed} of {@standing.tested.with_noun("partner", "partners")} tested. Rank {@standing.rank} among {@machine.side.name}s."
    </p>
  </hgroup>
  if @standing.tested > 0 {
    <Scores
      machine={@machine}
      rows={entry.pairings.filter_map(it => score_row(it, catalog_of(it, builds), @machine.side))}
    />
  }
  if not entry.fixes.is_empty() { <Fixes logged={entry.fixes}/> }
  for pairing in entry.pairings key pairing.partner.code {
    <PartnerResult pairing={pairing} catalog={catalog_of(pairing, builds)}/>
  }
}

fn catalog_of(pairing: RecordedPairing, builds: Map<Text, List<Build>>) -> Catalog {
  pair = pairing.pair
  Catalog {
    pair,
    vehicle: builds.get(pair.vehicle) else never,
    charger: builds.get(pair.charger) else never,
  }
}

data ScoreRow {
  partner: ListedMachine,
  progress: Progress,
  ours: Build,
  theirs: Build,
  is_outdated: Bool,
}

ScoreRow is fields.Fields

fn score_row(pairing: RecordedPairing, catalog: Catalog, own_side: Side) -> ScoreRow? {
  progress = pairing.progress
  tested = try progress.builds
  ScoreRow {
    partner: pairing.partner,
    progress,
    ours: catalog.named(tested, own_side),
    theirs: catalog.named(tested, own_side.other()),
    is_outdated: progress.is_outdated(catalog.latest()),
  }
}

view Scores(machine: ListedMachine, rows: List<ScoreRow>) {
  live columns = [
    data_table.column("partner", "Partner", has_data: false),
    data_table.column("outcome", "Result", has_data: false),
    data_table.column("ours", "{machine.code}'s build", cell_class: "wrap", has_data: false),
    data_table.column("theirs", "Partner's build", cell_class: "wrap", has_data: false),
    data_table.column("status", "Status", cell_class: "wrap", has_data: false),
  ]
  live table = data_table.table(rows, row => row.partner.code, @columns, is_paged: false)

  <data_table.Table table={@table} label="{machine.code}'s scores" class="scores whole">
    view cell(row, field) {
      match field {
        "partner" => <MachineName machine={row.partner}/>
        "outcome" => <OutcomeBadge outcome={row.progress.outcome}/>
        "ours" => "{row.ours.label()}"
        "theirs" => "{row.theirs.label()}"
        else => "{status(row.is_outdated, row.progress.is_retest_due)}"
      }
    }
  </data_table.Table>
}

table status(is_outdated: Bool, is_retest_due: Bool) -> Str {
  true  | true  => "Outdated, retest due"
  true  | false => "Outdated"
  false | true  => "Retest due"
  false | false => "Current"
}

view Fixes(logged: List<LoggedFix>) {
  <h3>"Fixes"</h3>
  for fix in logged key fix.build.number {
    <article class="stack fix whole">
      <div class="named">
        <b>{fix.build.label()}</b>
        <small>"Logged by {fix.logged_by}, {locale.date_time(fix.at)}"</small>
      </div>
      <p class="notes">{fix.notes}</p>
    </article>
  }
}

view PartnerResult(pairing: RecordedPairing, catalog: Catalog) {
  partner = pairing.partner
  details = pairing.details else return

  <article class="stack">
    <div class="row">
      <h3>"With {partner.code} {partner.plate.name}, {partner.team}"</h3>
      <ProgressBadges
        progress={pairing.progress}
        is_outdated={pairing.progress.is_outdated(catalog.latest())}
      />
    </div>
    if details.settled is some(settled) {
      <Marks sheet={settled.sheet} catalog={catalog}/>
      <div class="signatures">
        for line in settled.signatures { <Signature line={line}/> }
      </div>
    } else {
      <p class="muted">"Nothing has been settled, so this doesn't score."</p>
    }

    // The history is left out when the signatures above are all that it has.
    if details.lines.size > (details.settled?.signatures.size else 0) {
      <History lines={details.lines} catalog={catalog}/>
    }
  </article>
}
