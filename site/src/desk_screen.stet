// One person's to-do list, which is where an engineer or a referee spends the day.
import extra/data_table
import ../../share/chores { Chore }
import ../../src/account
import ../../src/desk
import ../../src/fixtures { Fixture }
import ../../src/people
import ./applications { Applications }
import ./fixture_table { FixtureCell, OpenLink }
import ./layout { Shell }

view DeskScreen() at "/to-do" in Shell {
  live jobs = await Server.desk.jobs()
  live me = await Server.account.me()

  <title>"To do"</title>
  <header>
    <h1>
      if @me.team is some(team) { "To do for {team.name}" } else { "To do" }
    </h1>
    if @me.team is some(team) {
      <a class="button" href="/teams/{team.id}/record">"Our printable record"</a>
    }
  </header>
  if @me.is_organizer { <Applicants/> }
  if @me.team is none and not @me.is_official {
    <div class="empty">
      if @me.applied_to is none {
        <p>"You're an observer. To record and sign results, ask to join your team."</p>
        <a class="button primary" href="/teams">"Find your team"</a>
      } else {
        <p>"You've asked to join a team. An organizer has to accept you."</p>
      }
    </div>
  } else if @jobs.is_empty() {
    <p class="empty">"No pairing is waiting for you."</p>
  }
  for chore in Chore.all {
    rows = @jobs.filter(job => job.chore == chore).map(job => job.fixture)
    if rows.is_empty() { continue }
    <section>
      <h2>{chore.heading}</h2>
      <Jobs chore={chore} rows={rows} own_team={@me.team?.id}/>
    </section>
  }
}

view Applicants() {
  live everyone = Server.people.list()

  <Applications everyone={@everyone else []}/>
}

view Jobs(chore: Chore, rows: List<Fixture>, own_team: Text?) {
  live columns = fixture_table.columns("")
  live table = data_table.table(rows, fixture_table.id_of, @columns, is_paged: false)

  <data_table.Table table={@table} label={chore.heading} class="fixtures">
    view cell(row, field) {
      <FixtureCell row={row} field={field} own_team={own_team}>
        <OpenLink fixture={row} verb={chore.verb}/>
      </FixtureCell>
    }
  </data_table.Table>
}
