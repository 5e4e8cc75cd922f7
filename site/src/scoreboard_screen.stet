// The first screen: the counts, the grid and the standings.
import extra/data_table
import ../../share/sides { Side }
import ../../src/account
import ../../src/event
import ../../src/faults
import ../../src/sample
import ../../src/scoreboard { Counts, Standing }
import ./faults_screen { FaultAlert }
import ./forms { ReopenFirst }
import ./grid { Grid }
import ./layout { Shell }
import ./status_view { MachineName }

view ScoreboardScreen() at "/" in Shell {
  live board = await Server.scoreboard.board()
  live found = await Server.faults.list()
  live about = await Server.event.about()
  live me = await Server.account.me()

  <title>{@about.billing.name}</title>
  <hgroup class="masthead">
    <h1>{@about.billing.name}</h1>
    <p>{status_view.dotted(["Official scoreboard", @about.billing.venue, @about.billing.dates])}</p>
  </hgroup>
  if @board.counts.possible == 0 {
    <EmptyYard is_organizer={@me.is_organizer} is_closed={@about.is_closed}/>
  } else {
    <Totals counts={@board.counts}/>
    <FaultAlert found={@found}/>
    <Grid board={@board} own_team={@me.team?.id}/>
    <small class="muted">
      "Open a square to record or read its result. It scores once both sides have signed it, or a referee has ruled. Only the two teams and the officials see which step failed."
    </small>
    <div class="columns halves">
      for side in Side.all {
        partners = if side is :vehicle { @board.chargers.size } else { @board.rows.size }
        <Standings
          side={side}
          rows={@board.standings.filter(it => it.machine.side == side)}
          partners={partners}
          own_team={@me.team?.id}
        />
      }
    </div>
    <small class="muted">
      "A machine gets a point for each partner with which it passed all five steps. A tie goes to the one that has tested with more."
    </small>
  }
}

view EmptyYard(is_organizer: Bool, is_closed: Bool) {
  <div class="empty">
    <p>"The grid appears once a vehicle and a charger have been entered."</p>
    if is_organizer and is_closed {
      <ReopenFirst what="No teams can be entered, and no sample loaded,"/>
    } else if is_organizer {
      <div class="row">
        <a class="button primary" href="/teams">"Enter the teams"</a>
        <button on.click={await Server.sample.load()}>"Load a sample event"</button>
      </div>
    }
  </div>
}

view Totals(counts: Counts) {
  <dl class="stats">
    <div><dt>"Pairings tested"</dt><dd>"{counts.tested} of {counts.possible}"</dd></div>
    <div><dt>"Passed"</dt><dd>"{counts.passed}"</dd></div>
    <div><dt>"Being signed"</dt><dd>"{counts.unsettled}"</dd></div>
    <div><dt>"Retests due"</dt><dd>"{counts.retests_due}"</dd></div>
  </dl>
}

view Standings(side: Side, rows: List<Standing>, partners: Int, own_team: Text?) {
  live columns = [
    data_table.column("rank", "Rank", sortable: false, width: 48),
    data_table.column("machine.code", side.label, sortable: false),
    data_table.column("tested", "Tested", sortable: false, width: 80),
    data_table.column("passed", "Points", sortable: false, width: 64),
  ]
  live table = data_table.table(rows, row => row.machine.code, @columns, is_paged: false)

  <section id="standings-{side.name}" class="standings">
    <h2>"{side.label} standings"</h2>
    <data_table.Table table={@table} label="{side.label} standings" cards={false}>
      view cell(row, field) {
        match field {
          "machine.code" => <MachineName
            machine={row.machine}
            is_ours={own_team == row.machine.team_id}
          />
          "tested" => "{row.tested} of {partners}"
          "passed" => <b class="points">"{row.passed}"</b>
          else => "{row.rank}"
        }
      }
    </data_table.Table>
  </section>
}
