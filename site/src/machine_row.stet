// A machine in a list, and the dialogs in which an organizer describes one.
import calls
import editing { Draft }
import icons { Icon }
import widgets/dialog
import widgets/menus
import ../../share/builds { Build }
import ../../share/sides { Side }
import ../../src/machines { ListedMachine, Nameplate }
import ../../src/teams { ListedTeam }
import ./forms { Field, FormButtons, FormDialog }
import ./status_view

// `children` go beside the machine's builds.
pub view MachineRow(
  machine: ListedMachine,
  builds: List<Build>,
  may_set_ready: Bool,
  may_edit: Bool = false,
  children: view(),
) {
  // The switch shows what's being saved until the server replies.
  live is_ready =
    Server.machines.set_ready.pending_for(machine.code)?.is_ready else machine.is_ready

  <li class="machine">
    <span class="code">{machine.code}</span>
    <div>
      {machine.plate.name}
      <small class="whole">{caption(machine.plate)}</small>
    </div>
    if may_set_ready {
      <label>
        <input
          type="checkbox"
          role="switch"
          aria-label="{machine.code} is ready"
          checked={@is_ready}
          on.change={Server.machines.set_ready(machine.code, checked)}
        />
        "Ready"
      </label>
    } else if not machine.is_ready {
      <span class="badge">"Not ready"</span>
    }
    <MachineMenu machine={machine} may_edit={may_edit}/>
    <div class="row machine-builds">
      <BuildList builds={builds}/>
      children()
    </div>
  </li>
}

// Shows the latest, which opens to show the earlier ones.
view BuildList(builds: List<Build>) {
  latest = builds.last() else return

  if builds.size == 1 {
    <span class="whole">{latest.label()}</span>
  } else {
    <details class="whole">
      <summary>{latest.label()}</summary>
      for build in builds[..builds.size - 1].reversed() { <p>{build.label()}</p> }
    </details>
  }
}

pub fn caption(plate: Nameplate) -> Text { status_view.dotted([plate.bay, plate.rating]) }

// As with a team's menu, an open dialog outlasts `may_edit`.
view MachineMenu(machine: ListedMachine, may_edit: Bool) {
  live decision = calls.deciding_on(machine)
  var is_editing = false

  action remove() {
    skip if running

    question: Text = "Remove {machine.code} {machine.plate.name}?"
    if await dialog.confirm(question, accept: "Remove machine", is_destructive: true) {
      await Server.machines.remove(@decision.seen)
    }
  }

  if may_edit {
    <menus.Menu class="ghost icon small" aria-label="Change {machine.code}">
      view label() { <Icon name={icons.ellipsis}/> }
      <menus.MenuItem on.click={@is_editing = true}>"Edit"</menus.MenuItem>
      <menus.MenuItem on.click={remove()}>"Remove"</menus.MenuItem>
    </menus.Menu>
  }
  if @is_editing {
    <EditMachineDialog machine={machine} on.close={@is_editing = false}/>
  }
}

pub view NewMachineDialog(team: ListedTeam, on.close) {
  var draft = Draft<Nameplate>.blank()

  <FormDialog title="New {team.side.name} for {team.name}" on.close={on.close()}>
    <form
      edits={edit @draft}
      key={team.id}
      on.submit={
        _ = await Server.machines.add(team.id, form)
        on.close()
      }
    >
      <PlateFields plate={edit @draft} side={team.side}/>
      <FormButtons submit="Add {team.side.name}" on.cancel={on.close()}/>
    </form>
  </FormDialog>
}

view EditMachineDialog(machine: ListedMachine, on.close) {
  var draft = Draft.of(machine.plate)

  <FormDialog title="Edit {machine.code}" on.close={on.close()}>
    <form
      edits={edit @draft}
      key={machine.code}
      on.submit={
        await Server.machines.describe(machine.code, form)
        on.close()
      }
    >
      <PlateFields plate={edit @draft} side={machine.side}/>
      <FormButtons submit="Save" on.cancel={on.close()}/>
    </form>
  </FormDialog>
}

view PlateFields(edit plate: Draft<Nameplate>, side: Side) {
  <Field label="Model" value={edit @plate.name} required autofocus/>
  <Field label="Rating" value={edit @plate.rating} placeholder="800 V, 250 kW"/>
  if side is :charger {
    <Field label="Bay" value={edit @plate.bay} placeholder="Bay 3"/>
  }
}
