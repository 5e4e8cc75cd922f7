// The failures that follow one machine, with the evidence for each.
import icons { Icon }
import ../../src/account
import ../../src/event
import ../../src/faults { Fault }
import ./fix_form { FixButton, FixDialog }
import ./layout { Shell }
import ./status_view { MachineName }

view FaultsScreen() at "/faults" in Shell {
  live found = await Server.faults.list()
  live me = await Server.account.me()
  live about = await Server.event.about()
  var fixing: Text? = none

  <title>"Faults"</title>
  <hgroup>
    <h1>"Faults that follow a machine"</h1>
    <p>
      "A machine is listed when the same step fails with two or more partners. Only its own team and the officials see this."
    </p>
  </hgroup>
  if @found.is_empty() {
    <p class="empty">
      if @me.is_official {
        "No failure follows any machine so far."
      } else if @me.team is none {
        "You aren't on a team, so there's nothing here for you."
      } else {
        "No failure follows any of your machines so far."
      }
    </p>
  }
  <div class="cards">
    for fault in @found key "{fault.machine.code} {fault.step.name}" {
      <FaultCard fault={fault}>
        if fault.machine.team_id == @me.team?.id {
          <div class="row">
            <FixButton
              machine={fault.machine}
              is_closed={@about.is_closed}
              on.click={@fixing = fault.machine.code}
            />
          </div>
        }
      </FaultCard>
    }
  </div>
  if @fixing is some(code) { <FixDialog code={code} on.close={@fixing = none}/> }
}

fn headline(fault: Fault) -> Text {
  tried = fault.witnesses.size + fault.passed_with.size
  "{fault.machine.code} failed to {fault.step.verb} with {fault.witnesses.size} of {tried} {fault.machine.side.other().name}s"
}

// A fault has only the results that score now, and not those that a retest has replaced.
fn reading(fault: Fault) -> Text {
  code = fault.machine.code
  match fault.advice {
    :partners => "{code} passed this step with {fault.passed_with.join(", ")}, so look at what the partners below have in common."
    :change_of_build(change) => "{code} passed this step on {named_builds(change.passed_on)} and failed it on {named_builds(change.failed_on)}, so the change of build may be the cause."
    :machine => "In its latest results, {code} doesn't pass this step even with a partner that works elsewhere. The fault is probably its own."
    :either_side =>
      "None of these partners has a pass on the board, so the fault could still be theirs."
  }
}

fn named_builds(numbers: [Int]) -> Text {
  last = numbers.last() else panic("a change of build has a pass and a failure")
  if numbers.size == 1 { return "build {last}" }
  "builds {numbers[..numbers.size - 1].map(it => Text("{it}")).join(", ")} and {last}"
}

expect named_builds([1, 2, 10]) == "builds 1, 2 and 10"

view FaultCard(fault: Fault, children: view()) {
  <article class="card stack fault" class.awaiting={fault.awaits_retests}>
    <div class="row">
      <MachineName machine={fault.machine}/>
      if fault.awaits_retests { <span class="badge warning end">"Awaiting retests"</span> }
    </div>
    <hgroup><h2>{headline(fault)}</h2><p>{reading(fault)}</p></hgroup>
    <ul class="list">
      for witness in fault.witnesses key witness.partner.code {
        <li>
          <div>
            <a href="/pairings/{witness.pair.vehicle}/{witness.pair.charger}">
              "{witness.partner.code} {witness.partner.plate.name}"
            </a>
            <small>{witness.notes}</small>
          </div>
          if witness.is_outdated { <span class="badge">"Outdated"</span> }
          if witness.passes_elsewhere { <span class="badge">"Works elsewhere"</span> }
        </li>
      }
    </ul>
    children()
  </article>
}

// Points the faults out on another screen, but for those that await retests.
pub view FaultAlert(found: List<Fault>) {
  live pressing = found.filter(it => not it.awaits_retests)

  if @pressing.is_empty() { return }
  <a class="fault-alert" href="/faults">
    <Icon name={icons.triangle_alert}/>
    <span>{@pressing.map(fault => "{headline(fault)}.").join(" ")}</span>
    <b>"See the evidence"</b>
  </a>
}
