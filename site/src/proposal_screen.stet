// The proposal for the next round, which an organizer adjusts and publishes.
import calls
import router
import text_search
import extra/data_table
import widgets/combobox
import ../../share/sides { Pair }
import ../../src/account
import ../../src/remaining { HoldupCount }
import ../../src/rounds { Plan, Proposal, Suggestion }
import ./fixture_table { FixtureCell }
import ./layout { Shell }

view ProposalScreen() at "/rounds/next" in Shell {
  live me = await Server.account.me()
  var kept: List<Pair> = []
  var left_out: List<Pair> = []
  live latest = Server.rounds.propose(@kept, @left_out)
  live shown = calls.keep_previous(@latest)

  fn keep(pair: Pair) {
    @left_out.retain(it => it != pair)
    @kept.retain(it => not it.clashes_with(pair))
    @kept.push(pair)
  }

  <title>"The next round"</title>
  if @latest.failure is some(refusal) {
    <p class="empty">{refusal.message}</p>
  } else if @shown.value is some(proposal) {
    <header>
      <hgroup>
        <h1>"Proposal for round {proposal.plan.number}"</h1>
        <p>
          "It fills as many bays as it can, and favors pairs that would check a fix or show which side has a fault, then other untried pairs, then other retests. The reasons aren't published."
        </p>
      </hgroup>
      if not (@kept.is_empty() and @left_out.is_empty()) {
        <button
          class="ghost"
          on.click={
            @kept.clear()
            @left_out.clear()
          }
        >
          "Undo my changes"
        </button>
      }
      if @me.is_organizer and not proposal.chosen.is_empty() and not @shown.is_stale {
        <PublishButton plan={proposal.plan}/>
      }
    </header>
    <Chosen proposal={proposal} on.leave_out={@left_out.push(value)}/>
    if not proposal.others.is_empty() {
      <PairPicker others={proposal.others} on.pick={keep(value)}/>
    }
  }
}

view Chosen(proposal: Proposal, on.leave_out: Pair) {
  live rows = proposal.chosen.map(it => it.fixture)
  live columns = fixture_table.columns("Why")
  live table = data_table.table(@rows, fixture_table.id_of, @columns, is_paged: false)

  if proposal.chosen.is_empty() {
    <NothingToPair held_up={proposal.held_up}/>
    return
  }
  <data_table.Table table={@table} label="Proposed pairings" class="fixtures">
    view cell(row, field) {
      <FixtureCell row={row} field={field} own_team={none}>
        if proposal.chosen.first_where(it => it.fixture.pair == row.pair) is some(suggestion) {
          <span class="named why">
            <b>{kind(suggestion)}</b><small>{explanation(suggestion)}</small>
          </span>
        }
        <button
          class="small ghost"
          aria-label="Leave out {row.pair.vehicle} with {row.pair.charger}"
          on.click={on.leave_out(row.pair)}
        >
          "Leave out"
        </button>
      </FixtureCell>
    }
  </data_table.Table>
  if not proposal.idle.is_empty() {
    <p class="muted">"Sitting out: {proposal.idle.join(", ")}"</p>
  }
}

view NothingToPair(held_up: List<HoldupCount>) {
  if held_up.is_empty() {
    <p class="empty">"There's nothing to pair, and no test remains."</p>
    return
  }
  <div class="empty">
    <p>"There's nothing to pair now, but there are tests that remain:"</p>
    <ul class="holdups">
      for tally in held_up { <li>{why_it_remains(tally)}</li> }
    </ul>
  </div>
}

fn why_it_remains(tally: HoldupCount) -> Text {
  HoldupCount { holdup, count } = tally
  have = count.with_noun("pairing has", "pairings have")
  match holdup {
    :being_signed => "{have} a result that's being signed."
    :not_ready => "{have} a machine that isn't ready."
    :awaited => "The current round is still waiting for {count.with_noun("pairing", "pairings")}."
    :left_out => "{count.with_noun("pairing was", "pairings were")} left out of this proposal."
  }
}

view PairPicker(others: List<Suggestion>, on.pick: Pair) {
  var typed = ""
  live matches =
    others.filter(it => @typed.words().list().all(word => text_search.contains(searched(it), word)))

  <label class="short-form">
    "Include another pairing"
    <combobox.Combobox
      aria-label="Include another pairing"
      placeholder="A code, a model, or “retest”"
      text={@typed}
      options={@matches[..min(@matches.size, 30)]}
      on.input={@typed = value}
      on.pick={
        @typed = ""
        on.pick(value.fixture.pair)
      }
    >
      view row(suggestion) { {described(suggestion)} }
    </combobox.Combobox>
  </label>
}

// If new results change the plan while it's showing, the next press is stopped to say so.
view PublishButton(plan: Plan) {
  live decision = calls.deciding_on(plan)

  <button
    class="primary"
    on.click={
      await Server.rounds.publish(@decision.seen)
      router.push("/rounds")
    }
  >
    "Publish round {plan.number}"
  </button>
}

fn described(suggestion: Suggestion) -> Text {
  (vehicle, charger) = (suggestion.fixture.vehicle, suggestion.fixture.charger)
  "{vehicle.code} {vehicle.plate.name} with {charger.code} {charger.plate.name} · {kind(suggestion)}"
}

// A fix check is a retest too.
fn searched(suggestion: Suggestion) -> Text {
  described(suggestion) + if suggestion.reason is :fix_check(_) { " retest" } else { "" }
}

fn kind(suggestion: Suggestion) -> Text {
  match suggestion.reason {
    :fix_check(_) => "Fix check"
    :cross_check(_) => "Cross-check"
    :untried => "Untried"
    :retest => "Retest"
  }
}

fn explanation(suggestion: Suggestion) -> Text {
  if suggestion.reason is :fix_check(mended) {
    changes = mended.map(it => "{it.code} is now on build {it.latest.number}, “{it.latest.name}”.")
    return "{changes.join(" ")} This tests whether that mends their No pass."
  }

  :cross_check(question) = suggestion.reason else return ""
  reference = suggestion.fixture.pair.partner_of(question.suspect)
  "{question.suspect} failed to {question.step.verb} with {question.rival}. {reference} has passed a test and not failed since, so this tests whether the fault is {question.suspect}'s."
}
