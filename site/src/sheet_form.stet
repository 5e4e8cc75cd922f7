// The forms that people fill in at a bay.
import calls
import ../../share/builds { Builds, Catalog }
import ../../share/sheets { Mark, Notes, Sheet, Step }
import ../../share/sides { Side }
import ./forms { FormButtons }
import ./sheet_view { MarkIcon }

// A new sheet starts blank, so that nobody signs for a pass by default, and on the latest builds.
pub view SheetForm(
  title: Str,
  hint: Str,
  submit: Str,
  start: Sheet?,
  start_builds: Builds?,
  catalog: Catalog,
  on.sign: Sheet,
  on.cancel,
  children: view() = view() {},
) {
  var marks: List<Mark?> = Step.all.map(step => start?.mark(step))
  var notes = start?.notes else ""
  var builds = start_builds else catalog.latest()

  fn filled_in() -> Sheet {
    [some(connected), some(authorized), some(powered), some(stopped), some(released)] =
      @marks else fail calls.invalid("Mark each of the five steps.")
    written = Notes.of(@notes) else fail calls.invalid("Keep the notes to 2,000 characters.")
    Sheet { connected, authorized, powered, stopped, released, notes: written, builds: @builds }
  }

  <form class="card" aria-label={title} on.submit={await on.sign(filled_in())}>
    <header class="row">
      <h2>{title}</h2>
      <button type="button" class="small end" autofocus on.click={@marks.fill(Mark.passed)}>
        "All five passed"
      </button>
    </header>
    <div class="build-choices">
      <BuildChoice catalog={catalog} side={:vehicle} number={edit @builds.vehicle}/>
      <BuildChoice catalog={catalog} side={:charger} number={edit @builds.charger}/>
    </div>
    <div>
      for step in Step.all {
        <StepChoice step={step} chosen={@marks[Int(step)]} on.choose={@marks[Int(step)] = value}/>
      }
    </div>
    <label>"Notes" <textarea value={edit @notes} rows="3" placeholder={hint}></textarea></label>
    <small class="muted">
      "Only the two teams and the officials see these steps and notes. Everyone sees the builds once this scores."
    </small>
    children()
    <FormButtons submit={submit} on.cancel={on.cancel()}/>
  </form>
}

view BuildChoice(catalog: Catalog, side: Side, edit number: Int) {
  <label>
    "{catalog.pair.machine(side)}'s build"
    <select value={edit @number}>
      for build in catalog.of(side).reversed() {
        <option value={build.number}>{build.label()}</option>
      }
    </select>
  </label>
}

view StepChoice(step: Step, chosen: Mark?, on.choose: Mark) {
  <div class="step-choice" role="radiogroup" aria-label={step.label}>
    <span>"{Int(step) + 1}. {step.label}"</span>
    for mark in Mark.all {
      <label class="mark-{mark.name}">
        <input
          type="radio"
          name="step-{step.name}"
          aria-label="{step.label}: {mark.label}"
          checked={chosen == mark}
          on.change={on.choose(mark)}
        />
        <MarkIcon mark={mark}/>
        {mark.label}
      </label>
    }
  </div>
}

pub view ReasonForm(question: Str, submit: Str, on.sign: Notes, on.cancel) {
  fn send(reason: Notes) { await on.sign(reason) }

  <form class="card" on.submit={await send(form)}>
    <label>{question} <textarea name="reason" rows="3" required autofocus></textarea></label>
    <FormButtons submit={submit} on.cancel={on.cancel()}/>
  </form>
}
