// All that outsiders may know about a pairing. Nothing here says how a test failed, or that it was
// disputed.
import ./builds { Builds }

pub type Outcome = untried | passed | no_pass

pub data Progress {
  outcome: Outcome = :untried,
  settled_at: Moment? = none,
  builds: Builds? = none,      // Those of the result that scores.
  is_unsettled: Bool = false,  // A result has been submitted, and doesn't score yet.
  is_retest_due: Bool = false,
}

pub fn Progress.awaits_test(self) -> Bool {
  @is_retest_due or (@outcome is :untried and not @is_unsettled)
}

pub fn Progress.is_settled_since(self, moment: Moment) -> Bool {
  @settled_at is some(at) and at >= moment
}

// Whether a round that has this pair is still waiting for it.
pub fn Progress.is_awaited(self, published: Moment) -> Bool {
  @awaits_test() and not @is_settled_since(published)
}

pub fn Progress.is_outdated(self, latest: Builds) -> Bool {
  @builds is some(tested) and (tested.vehicle < latest.vehicle or tested.charger < latest.charger)
}
