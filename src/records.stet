// The record that a team takes home.
import calls
import server/backend { User }
import ./access
import ./fixtures
import ./pairings { Pairing }
import ./roles
import ./scoreboard { Standing }
import ./state { State }
import ./teams

// `pairings` has those in which anything was recorded, whether or not it scores.
pub data MachineRecord { standing: Standing, pairings: List<Pairing> }

pub data TeamRecord { team: Text, machines: List<MachineRecord> }

export query of_team(user: User, db: State, id: Text) -> TeamRecord {
  // A record goes only to the officials and its own team, and has no other team's machine.
  claim if succeeds { roles.is_official(user.role) or db.crew.row(user.id) == id }
  claim if succeeds {
    every record in result.machines { record.standing.machine.team_id == id }
  }

  (viewer, team) = (access.viewer(user), teams.find(db, id))
  if not access.may_see_team(db, viewer, id) {
    fail calls.forbidden("A team's record is only for that team and the officials.")
  }

  own = scoreboard.board(user, db).standings.filter(it => it.machine.team_id == id)
  TeamRecord { team: team.name, machines: grouped(own, pairings_of(db, viewer, id)) }
}

pub fn pairings_of(db: State, viewer: access.Viewer, team_id: Str) -> List<Pairing> {
  fixtures.all(db)
    .filter(it => it.vehicle.team_id == team_id or it.charger.team_id == team_id)
    .map(it => pairings.shown(db, viewer, it.pair))
}

fn grouped(own: [Standing], shown: [Pairing]) -> List<MachineRecord> {
  own.map(standing => MachineRecord {
    standing,
    pairings: shown.filter(it => {
      it.details is some(details)
        and details.place.pair.has(standing.machine.code)
        and not details.lines.is_empty()
    }),
  })
}
