// The words and colors for how far a pairing has got.
import ../../share/progress { Progress }

pub view ProgressBadges(progress: Progress) {
  <span class="row badges">
    match progress.outcome {
      :passed => <span class="badge success">"Passed"</span>
      :no_pass => <span class="badge danger">"No pass"</span>
      :untried => if not progress.is_unsettled { <span class="badge">"Not tried"</span> }
    }
    if progress.is_unsettled { <span class="badge warning">"Being signed"</span> }
    if progress.is_retest_due { <span class="badge primary">"Retest due"</span> }
  </span>
}
