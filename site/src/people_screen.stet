// The officials' list of accounts. For anyone else the query is refused, and they get the error
// page.
import icons { Icon }
import extra/data_table { DataTable }
import widgets/menus
import ../../src/crew
import ../../src/people { Person }
import ../../src/roles { Role }
import ../../src/teams { ListedTeam }
import ./applications { Applications }
import ./forms { Field, FormButtons, FormDialog }
import ./layout { Shell }
import ../../src/account

view PeopleScreen() at "/people" in Shell {
  live everyone = await Server.people.list()
  live entered = await Server.teams.list()
  live me = await Server.account.me()
  live columns = [
    data_table.column("name", "Name", also_shows: ["email"]),
    data_table.column("team", "Team", filter: true),
    data_table.column("role", "Role", filter: true),
    data_table.actions_column("Change"),
  ]
  live table = data_table.table(@everyone, person => person.id, @columns, default_sort: "name")
  var is_inviting = false

  <title>"People"</title>
  <header>
    <h1>"People"</h1>
    <button class="primary" on.click={@is_inviting = true}>"Invite someone"</button>
  </header>
  if @me.is_organizer { <Applications everyone={@everyone}/> }
  <DataTable table={@table} label="People">
    view cell(person, field) {
      match field {
        "name" => <NameCell person={person}/>
        "actions" => <PersonMenu
          person={person}
          entered={@entered}
          is_organizer={@me.is_organizer}
        />
        else => "{@table.cell_text(person, field)}"
      }
    }
  </DataTable>
  if @is_inviting {
    <InviteDialog is_organizer={@me.is_organizer} on.close={@is_inviting = false}/>
  }
}

view NameCell(person: Person) {
  <div class="named">
    "{person.name} "
    if person.is_invited { <span class="badge">"Invited"</span> }
    if person.is_disabled { <span class="badge danger">"Disabled"</span> }
    <small>{person.email}</small>
  </div>
}

view PersonMenu(person: Person, entered: List<ListedTeam>, is_organizer: Bool) {
  if not (is_organizer or person.may_change) { return }
  <menus.Menu class="ghost icon small" aria-label="Change {person.email}">
    view label() { <Icon name={icons.ellipsis}/> }
    if is_organizer { <TeamChoices person={person} entered={entered}/> }
    if person.may_change {
      for role in Role.all.filter(it => is_organizer and it != person.role) key role {
        <menus.MenuItem on.click={Server.people.set_role(person.id, role)}>
          "Make {role.name}"
        </menus.MenuItem>
      }
      <menus.MenuItem on.click={Server.people.set_disabled(person.id, not person.is_disabled)}>
        if person.is_disabled { "Enable" } else { "Disable" }
      </menus.MenuItem>
      if person.is_invited {
        <menus.MenuItem on.click={Server.people.withdraw(person.id)}>
          "Withdraw invitation"
        </menus.MenuItem>
      }
    }
  </menus.Menu>
}

view TeamChoices(person: Person, entered: List<ListedTeam>) {
  <menus.Submenu>
    view label() { "Put on a team" }
    for team in entered {
      <menus.RadioItem
        checked={person.team == team.name}
        on.click={Server.crew.assign(person.id, team.id)}
      >
        {team.name}
      </menus.RadioItem>
    }
    <menus.RadioItem checked={person.team is none} on.click={Server.crew.assign(person.id, none)}>
      "No team"
    </menus.RadioItem>
  </menus.Submenu>
}

view InviteDialog(is_organizer: Bool, on.close) {
  <FormDialog title="New invitation" on.close={on.close()}>
    <form
      on.submit={
        await Server.people.invite(form)
        on.close()
      }
    >
      <Field label="Their name" name="name" required autofocus autocomplete="off"/>
      <Field label="Their email" name="email" type="email" required autocomplete="off"/>
      <label>
        "Their role"
        <select name="role">
          for role in Role.all.filter(it => is_organizer or it is :participant) key role {
            <option value={role}>{role.name}</option>
          }
        </select>
      </label>
      if is_organizer {
        <p class="muted">"An organizer can demote or disable any other, including you."</p>
      }
      <FormButtons submit="Invite" on.cancel={on.close()}/>
    </form>
  </FormDialog>
}
