// The event as a whole: what it's called, and whether it's still open.
import calls { Edit }
import server/backend { Tx, User }
import ./access
import ./state { State }

pub type Billing = state.Billing

pub data About { billing: Billing, is_closed: Bool, is_sample: Bool }

export query about(_: User, db: State) -> About {
  About { billing: db.billing, is_closed: db.is_closed, is_sample: db.is_sample }
}

// allow(mass-assignment): The organizer is meant to set every part of the billing.
export mutation describe(edit db: State, edit tx: Tx, billing: Edit<Billing>) -> Billing {
  access.check_organizer(tx)
  check_editable(db)
  db.billing = billing.over(db.billing)
  db.billing
}

export mutation set_closed(edit db: State, edit tx: Tx, is_closed: Bool) {
  access.check_organizer(tx)
  db.is_closed = is_closed
}

pub fn check_open(db: State) {
  if db.is_closed {
    fail calls.invalid("The event has closed, so its results are final.")
  }
}

// For an organizer's changes to the teams, the machines and the heading, which records print.
pub fn check_editable(db: State) {
  if db.is_closed {
    fail calls.invalid("The event has closed, so its records are final. Reopen the event first.")
  }
}

// For entering a team or a machine, which would be deleted with the sample.
pub fn check_takes_entries(db: State) {
  if db.is_sample and db.is_closed {
    fail calls.invalid("This sample has closed. Reopen the event first, and clear the sample.")
  }

  check_editable(db)
  if db.is_sample {
    fail calls.invalid("Nothing can be added to the sample event. Clear the sample first.")
  }
}
