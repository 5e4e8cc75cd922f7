// The dialogs in which an organizer enters and renames a team.
import editing { Draft }
import ../../share/sides { Side }
import ../../src/teams { ListedTeam }
import ./forms { Field, FormButtons, FormDialog }

pub view NewTeamDialog(side: Side, on.close) {
  <FormDialog title="New {side.name} team" on.close={on.close()}>
    <form
      on.submit={
        _ = await Server.teams.add(side, form)
        on.close()
      }
    >
      <Field label="Team name" name="name" required autofocus autocomplete="off"/>
      <FormButtons submit="Add team" on.cancel={on.close()}/>
    </form>
  </FormDialog>
}

pub view RenameTeamDialog(team: ListedTeam, on.close) {
  var draft = Draft.of(team.name)

  <FormDialog title="Rename {team.name}" on.close={on.close()}>
    <form
      edits={edit @draft}
      key={team.id}
      on.submit={
        await Server.teams.rename(team.id, form)
        on.close()
      }
    >
      <Field label="Team name" value={edit @draft} required autofocus/>
      <FormButtons submit="Save" on.cancel={on.close()}/>
    </form>
  </FormDialog>
}
