// The dialog in which a team logs a fix, and asks for its retests.
import calls
import icons { Icon }
import widgets/toasts
import ../../share/builds { most_builds }
import ../../share/sides { Pair }
import ../../src/fixes { Basis, Choice, FixNotes, Name, Offer }
import ../../src/machines { ListedMachine }
import ./forms { Field, FormButtons, OfferDialog }
import ./status_view { OutcomeBadge }

// Where the form would be refused, this gives the reason in place of a button.
pub view FixButton(machine: ListedMachine, is_closed: Bool, on.click) {
  if is_closed {
    <small class="muted">"No fix can be logged while the event is closed."</small>
  } else if machine.latest_build >= most_builds {
    <small class="muted">"No fix can be logged after build {most_builds}."</small>
  } else {
    <button class="small" aria-label="Log a fix to {machine.code}" on.click={on.click()}>
      <Icon name={icons.wrench}/>"Log a fix"
    </button>
  }
}

// A screen draws this itself, so that it stays open if the card that opened it goes.
pub view FixDialog(code: Text, on.close) {
  live latest = Server.fixes.offer(code)

  <OfferDialog
    title="Log a fix to {code}"
    latest={@latest}
    refusal={@latest.failure?.message}
    on.close={on.close()}
  >
    view content(offer) {
      <FixForm code={code} offer={offer} on.close={on.close()}/>
    }
  </OfferDialog>
}

view FixForm(code: Text, offer: Offer, on.close) {
  // The ticks that this person has changed.
  var changed = Map<Pair, Bool>()
  live ticked = offer.choices
    .filter(
      it => it.obstacle is none and (@changed.get(it.place.pair) else (it.outcome is :no_pass))
    )
    .map(it => it.place)
  live decision = calls.deciding_on(Basis { code, build: offer.latest.number, ticked: @ticked })

  <form
    class="whole"
    on.submit={
      await Server.fixes.log(@decision.seen, form)
      on.close()
      toasts.show("The fix is logged.", kind: :success)
    }
  >
    <p class="muted">
      "{code} is on build {offer.latest.number}, “{offer.latest.name}”. A fix adds the next, and can't be edited or removed."
    </p>
    <Field
      label="Build name"
      name="name"
      placeholder="Firmware 2.4"
      required
      autofocus
      autocomplete="off"
    />
    <small class="hint">"Everyone sees the build's number and name."</small>
    <div><label>"Notes" <textarea name="notes" rows="3" required></textarea></label></div>
    <small class="hint">"Only your team and the officials see the notes. Partners don't."</small>
    <fieldset class="retests">
      <legend>"Ask for a retest with"</legend>
      if offer.choices.is_empty() { <p class="muted">"{code} has no results to retest."</p> }
      for choice in offer.choices key choice.partner.code {
        <RetestChoice
          choice={choice}
          is_ticked={@ticked.has(choice.place)}
          on.change={@changed[choice.place.pair] = value}
        />
      }
    </fieldset>
    <FormButtons submit="Save the fix" on.cancel={on.close()}/>
  </form>
}

view RetestChoice(choice: Choice, is_ticked: Bool, on.change: Bool) {
  live partner = choice.partner

  <label>
    <input
      type="checkbox"
      aria-label="Retest with {@partner.code}"
      checked={is_ticked}
      disabled={choice.obstacle is not none}
      on.change={on.change(checked)}
    />
    <span class="named">
      "{@partner.code} {@partner.plate.name}"
      if choice.obstacle is some(reason) { <small>{reason}</small> }
    </span>
    <OutcomeBadge outcome={choice.outcome}/>
  </label>
}
