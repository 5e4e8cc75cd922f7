// The published rounds: who goes to which bay.
import locale
import extra/data_table
import widgets/tabs
import ../../src/account
import ../../src/event
import ../../src/rounds
import ./fixture_table { FixtureCell, OpenLink }
import ./layout { Shell }
import ./send_form { EmptyBays, SendButton, SendDialog }
import ./status_view { ProgressBadges }

view RoundsScreen() at "/rounds" in Shell {
  live published = await Server.rounds.list()
  live me = await Server.account.me()
  live about = await Server.event.about()
  live latest: Int = @published.size

  // Unless someone is looking back, the screen moves on to each new round.
  var earlier: Int? = none
  live selected = @earlier else @latest
  live may_send = @me.is_organizer and not @about.is_closed and @selected == @latest
  var sending: (Int, Text)? = none  // A round's number, and a charger's code.

  <title>"Rounds"</title>
  <header>
    <h1>"Rounds"</h1>
    if @me.is_official and not @about.is_closed {
      <a class="button primary" href="/rounds/next">"Plan round {@latest + 1}"</a>
    }
  </header>
  if @published.first_where(it => it.number == @selected) is some(round) {
    <tabs.Tabs
      id="rounds"
      aria-label="Rounds"
      items={@published.map(it => it.number)}
      selected={@selected}
      on.select={@earlier = if value == @latest { none } else { value }}
    >
      view label(number) {
        if number == @latest { "Round {number} (current)" } else { "Round {number}" }
      }
    </tabs.Tabs>
    <tabs.Panel id="rounds" class="stack">
      <Bookings
        round={round}
        is_current={round.number == @latest}
        own_team={@me.team?.id}
        may_send={@may_send}
        on.send={@sending = (round.number, value)}
      />
      <small class="muted">
        "Published {locale.date_time(round.published)}. If you finish early, try any free partner and record it from the grid."
      </small>
      if @may_send {
        <EmptyBays round={round} on.choose={@sending = (round.number, value)}/>
      }
    </tabs.Panel>
  } else {
    <p class="empty">"No round has been published yet."</p>
  }
  if @sending is some((number, charger)) {
    <SendDialog number={number} charger={charger} on.close={@sending = none}/>
  }
}

view Bookings(
  round: rounds.ListedRound,
  is_current: Bool,
  own_team: Text?,
  may_send: Bool,
  on.send: Text,
) {
  live columns = fixture_table.columns("Status now")
  live table = data_table.table(round.bookings, fixture_table.id_of, @columns, is_paged: false)

  <data_table.Table table={@table} label="Round {round.number}" class="fixtures">
    view cell(row, field) {
      <FixtureCell row={row} field={field} own_team={own_team} marks_unready={is_current}>
        <ProgressBadges progress={row.progress}/>
        if may_send and row.progress.is_awaited(round.published) {
          <SendButton charger={row.pair.charger} on.click={on.send(row.pair.charger)}/>
        }
        <OpenLink fixture={row}/>
      </FixtureCell>
    }
  </data_table.Table>
}
