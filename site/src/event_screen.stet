// Where an organizer names the event, and closes it.
import editing { Draft }
import widgets/dialog
import widgets/toasts
import ../../src/account
import ../../src/event { Billing }
import ./forms { Field }
import ./layout { Shell }

view EventScreen() at "/event" in Shell {
  live about = await Server.event.about()
  live me = await Server.account.me()

  <title>"Event settings"</title>
  <div class="stack reading">
    <h1>"Event settings"</h1>
    if @me.is_organizer {
      <BillingForm billing={@about.billing} is_closed={@about.is_closed}/>
      <Closing is_closed={@about.is_closed}/>
    } else {
      <p class="empty">"Only an organizer can change these."</p>
    }
  </div>
}

view BillingForm(billing: Billing, is_closed: Bool) {
  var draft = Draft.of(billing)

  <form
    class="card"
    edits={edit @draft}
    key={1}
    on.submit={
      await Server.event.describe(form)
      toasts.show("Saved.", kind: :success)
    }
  >
    <hgroup>
      <h2>"Heading"</h2><p>"This is on the scoreboard and on every team's record."</p>
    </hgroup>
    if is_closed {
      <p class="alert">
        "The heading can't be changed while the event is closed. Reopen the event first, below."
      </p>
    }
    <Field label="Event name" value={edit @draft.name} required disabled={is_closed}/>
    <Field label="Venue" value={edit @draft.venue} disabled={is_closed}/>
    <Field label="Dates" value={edit @draft.dates} placeholder="March 1–2" disabled={is_closed}/>
    <footer><button class="primary" disabled={is_closed}>"Save"</button></footer>
  </form>
}

view Closing(is_closed: Bool) {
  fn close() {
    detail = "Results that are still unsigned or disputed won't score. You can reopen it."
    if await dialog.confirm("Close the event?", detail: detail, accept: "Close it") {
      await Server.event.set_closed(true)
    }
  }

  <div class="card stack">
    <hgroup>
      <h2>
        if is_closed { "The event is closed" } else { "The event is open" }
      </h2>
      <p>
        "While it's closed, nothing can be signed, no fix can be logged, the teams, machines and heading can't be changed, and the teams' records are marked final."
      </p>
    </hgroup>
    <div class="row">
      if is_closed {
        <button on.click={await Server.event.set_closed(false)}>"Reopen the event"</button>
      } else {
        <button on.click={await close()}>"Close the event"</button>
      }
    </div>
  </div>
}
