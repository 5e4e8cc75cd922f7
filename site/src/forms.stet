// The pieces that forms share.
import calls
import widgets/dialog

// An input and its label. If what's typed is refused, Stet puts the reason after the label, inside
// the div.
pub view Field(label: Str, ...input) {<div><label>{label} <input .../></label></div>}

// A stray tap outside this dialog doesn't close it, since it holds what someone has typed.
pub view FormDialog(title: Str, on.close, children: view()) {
  <dialog.AlertDialog aria-label={title} on.close={on.close()}>
    <div class="stack">
      <h2>{title}</h2>
      children()
    </div>
  </dialog.AlertDialog>
}

// A dialog for a form that's drawn from a query's result, `latest`. Once that has come, the form
// stays even if the query is then refused, so that it keeps its contents and its save can say why.
pub view OfferDialog<T: Owned + Copy + Equal>(
  title: Str,
  latest: T?,
  refusal: Text?,
  content: view(T),
  on.close,
) {
  live shown = calls.keep_previous(latest)

  <FormDialog title={title} on.close={on.close()}>
    if @shown.value is some(offer) {
      content(offer)
    } else {
      <p class="muted">{refusal else "Loading…"}</p>
      <CancelOnly on.cancel={on.close()}/>
    }
  </FormDialog>
}

pub view CancelOnly(on.cancel) {
  <footer><button type="button" on.click={on.cancel()}>"Cancel"</button></footer>
}

pub view FormButtons(submit: Str, on.cancel) {
  <footer>
    <button type="button" on.click={on.cancel()}>"Cancel"</button>
    <button class="primary">{submit}</button>
  </footer>
}

// Tells an organizer why there's no form to fill in.
pub view ReopenFirst(what: Str) {
  <p class="alert">
    <span>"{what} while the event is closed. " <a href="/event">"Reopen the event first."</a></span>
  </p>
}
