// How a machine and the progress of a pairing are shown, on every screen.
import ../../share/progress { Outcome, Progress }
import ../../src/machines { ListedMachine }

pub view ProgressBadges(progress: Progress, is_outdated: Bool = false) {
  <span class="row badges">
    if progress.outcome is not :untried or not progress.is_unsettled {
      <OutcomeBadge outcome={progress.outcome}/>
    }
    if is_outdated { <span class="badge">"Outdated"</span> }
    if progress.is_unsettled { <span class="badge warning">"Being signed"</span> }
    if progress.is_retest_due { <span class="badge primary">"Retest due"</span> }
  </span>
}

pub view OutcomeBadge(outcome: Outcome) {
  match outcome {
    :passed => <span class="badge success">"Passed"</span>
    :no_pass => <span class="badge danger">"No pass"</span>
    :untried => <span class="badge">"Not tried"</span>
  }
}

pub view MachineName(machine: ListedMachine, is_ours: Bool = false, marks_unready: Bool = false) {
  <span class="machine-name">
    <span class="code" class.ours={is_ours}>{machine.code}</span>
    <span class="named">
      <b>{machine.plate.name}</b><small>{machine.team}</small>
      if marks_unready and not machine.is_ready { <span class="badge warning">"Not ready"</span> }
    </span>
  </span>
}

// Joins the parts that aren't blank.
pub fn dotted(parts: [Str]) -> Text { parts.filter(part => not part.is_blank()).join(" · ") }
