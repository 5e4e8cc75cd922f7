// The entry list: every team, on its side of the yard.
import calls
import icons { Icon }
import widgets/dialog
import widgets/menus
import ../../share/builds { Build }
import ../../share/sides { Side }
import ../../src/account { Me }
import ../../src/crew
import ../../src/event
import ../../src/fixes
import ../../src/machines { ListedMachine }
import ../../src/teams { ListedTeam }
import ./fix_form { FixButton, FixDialog }
import ./forms { ReopenFirst }
import ./layout { Shell }
import ./machine_row { MachineRow, NewMachineDialog }
import ./team_forms { NewTeamDialog, RenameTeamDialog }

view TeamsScreen() at "/teams" in Shell {
  live me = await Server.account.me()
  live entered = await Server.teams.list()
  live yard = await Server.machines.list()
  live builds = await Server.fixes.builds()
  live about = await Server.event.about()
  live may_edit = @me.is_organizer and not @about.is_closed
  live may_add = @may_edit and not @about.is_sample
  var adding: Side? = none
  var fixing: Text? = none

  <title>"Teams"</title>
  <h1>"Teams and machines"</h1>
  if @me.is_organizer and @about.is_closed {
    <ReopenFirst what="Teams and machines can't be added, changed or removed"/>
  } else if @me.is_organizer and @about.is_sample {
    <p class="alert">
      "Teams and machines can't be added to the sample event. Clear the sample first."
    </p>
  }
  <div class="columns halves">
    for side in Side.all {
      on_side = @entered.filter(team => team.side == side)
      <section id="teams-{side.name}" class="stack">
        <header class="row">
          <h2>"{side.label} teams"</h2>
          if @may_add {
            <button class="small end" on.click={@adding = side}>"Add a {side.name} team"</button>
          }
        </header>
        if on_side.is_empty() {
          <p class="empty">"No {side.name} teams have been entered yet."</p>
        }
        for team in on_side {
          <TeamCard
            team={team}
            fleet={@yard.filter(it => it.team_id == team.id)}
            builds={@builds}
            me={@me}
            is_closed={@about.is_closed}
            may_edit={@may_edit}
            may_add={@may_add}
            on.fix={@fixing = value}
          />
        }
      </section>
    }
  </div>
  if @adding is some(side) { <NewTeamDialog side={side} on.close={@adding = none}/> }
  if @fixing is some(code) { <FixDialog code={code} on.close={@fixing = none}/> }
}

view TeamCard(
  team: ListedTeam,
  fleet: List<ListedMachine>,
  builds: Map<Text, List<Build>>,
  me: Me,
  is_closed: Bool,
  may_edit: Bool,
  may_add: Bool,
  on.fix: Text,
) {
  live is_mine = me.team?.id == team.id

  <article class="card team">
    <header class="row">
      <h3>{team.name}</h3>
      if @is_mine {
        <span class="badge primary">"Your team"</span>
      } else if me.applied_to == team.id {
        <span class="badge">"You've asked to join"</span>
      } else if me.team is none and not me.is_official {
        <button
          class="small"
          aria-label="Ask to join {team.name}"
          on.click={await Server.crew.apply(team.id)}
        >
          "Ask to join"
        </button>
      }
      if @is_mine or me.is_official {
        <a
          class="button ghost small"
          href="/teams/{team.id}/record"
          aria-label="Record for {team.name}"
        >
          <Icon name={icons.printer}/>"Record"
        </a>
      }
      <TeamMenu team={team} may_edit={may_edit} may_add={may_add}/>
    </header>
    if fleet.is_empty() { <p class="muted">"No {team.side.name}s yet."</p> }
    <ul class="list">
      for machine in fleet {
        <MachineRow
          machine={machine}
          builds={builds.get(machine.code) else []}
          may_set_ready={me.is_organizer or @is_mine}
          may_edit={may_edit}
        >
          if @is_mine {
            <FixButton machine={machine} is_closed={is_closed} on.click={on.fix(machine.code)}/>
          }
        </MachineRow>
      }
    </ul>
    if not team.engineers.is_empty() {
      <small class="muted">"Signing for it: {team.engineers.join(", ")}"</small>
    }
  </article>
}

// A dialog stays open if `may_edit` is lost meanwhile, so that its writer is told why and keeps
// their typing.
view TeamMenu(team: ListedTeam, may_edit: Bool, may_add: Bool) {
  live decision = calls.deciding_on(team)
  var is_renaming = false
  var is_adding = false

  action remove() {
    skip if running

    if await dialog.confirm("Remove {team.name}?", accept: "Remove team", is_destructive: true) {
      await Server.teams.remove(@decision.seen)
    }
  }

  if may_add {
    <button
      class="ghost small"
      aria-label="Add a {team.side.name} to {team.name}"
      on.click={@is_adding = true}
    >
      <Icon name={icons.plus}/>{team.side.label}
    </button>
  }
  if may_edit {
    <menus.Menu class="ghost icon small" aria-label="Change {team.name}">
      view label() { <Icon name={icons.ellipsis}/> }
      <menus.MenuItem on.click={@is_renaming = true}>"Rename"</menus.MenuItem>
      <menus.MenuItem on.click={remove()}>"Remove"</menus.MenuItem>
    </menus.Menu>
  }
  if @is_adding {
    <NewMachineDialog team={team} on.close={@is_adding = false}/>
  }
  if @is_renaming {
    <RenameTeamDialog team={team} on.close={@is_renaming = false}/>
  }
}
