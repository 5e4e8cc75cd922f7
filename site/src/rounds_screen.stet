// The published rounds: who goes to which bay.
import locale
import widgets/tabs
import ../../src/account
import ../../src/event
import ../../src/rounds
import ./fixture_table { FixtureTable, OpenLink }
import ./layout { Shell }
import ./status_view { ProgressBadges }

view RoundsScreen() at "/rounds" in Shell {
  live published = await Server.rounds.list()
  live me = await Server.account.me()
  live about = await Server.event.about()
  live latest: Int = @published.size

  // Unless someone is looking back, the screen moves on to each new round.
  var earlier: Int? = none
  live selected = @earlier else @latest

  <title>"Rounds"</title>
  <header>
    <h1>"Rounds"</h1>
    if @me.is_official and not @about.is_closed {
      <a class="button primary" href="/rounds/next">"Plan round {@latest + 1}"</a>
    }
  </header>
  if @published.first_where(it => it.number == @selected) is some(round) {
    <tabs.Tabs
      id="rounds"
      aria-label="Rounds"
      items={@published.map(it => it.number)}
      selected={@selected}
      on.select={@earlier = if value == @latest { none } else { value }}
    >
      view label(number) {
        if number == @latest { "Round {number} (current)" } else { "Round {number}" }
      }
    </tabs.Tabs>
    <tabs.Panel id="rounds" class="stack">
      <FixtureTable
        rows={round.bookings}
        label="Round {round.number}"
        last_label="Status now"
        own_team={@me.team?.id}
      >
        view last(row) {
          <ProgressBadges progress={row.progress}/>
          <OpenLink fixture={row}/>
        }
      </FixtureTable>
      <small class="muted">
        "Published {locale.date_time(round.published)}. If you finish early, try any free partner and record it from the grid."
      </small>
    </tabs.Panel>
  } else {
    <p class="empty">"No round has been published yet."</p>
  }
}
