// The pieces that forms share.
import widgets/dialog

// An input and its label. If what's typed is refused, Stet puts the reason after the label, inside
// the div.
pub view Field(label: Str, ...input) {<div><label>{label} <input .../></label></div>}

// A stray tap outside this dialog doesn't close it, since it holds what someone has typed.
pub view FormDialog(title: Str, on.close, children: view()) {
  <dialog.AlertDialog aria-label={title} on.close={on.close()}>
    <div class="stack">
      <h2>{title}</h2>
      children()
    </div>
  </dialog.AlertDialog>
}

pub view FormButtons(submit: Str, on.cancel) {
  <footer>
    <button type="button" on.click={on.cancel()}>"Cancel"</button>
    <button class="primary">{submit}</button>
  </footer>
}

// Tells an organizer why there's no form to fill in.
pub view ReopenFirst(what: Str) {
  <p class="alert">
    <span>"{what} while the event is closed. " <a href="/event">"Reopen the event first."</a></span>
  </p>
}
