// The record that a team takes home.
import calls
import server/backend { User }
import ./access
import ./fixtures
import ./pairings { Pairing }
import ./roles
import ./scoreboard { Standing }
import ./state { State }
import ./teams

// `pairings` has those in which anything was recorded, whether or not it scores.
pub data MachineRecord { standing: Standing, pairings: List<Pairing> }

pub data TeamRecord { team: Text, machines: List<MachineRecord> }

export query of_team(user: User, db: State, id: Text) -> TeamRecord {
  // A record goes only to the officials and its own team, and has no other team's machine.
  claim if succeeds { roles.is_official(user.role) or db.crew.row(user.id) == id }
  claim if succeeds {
    every record in result.machines { record.standing.machine.team_id == id }
  }

  (viewer, team) = (access.viewer(user), teams.find(db, id))
  if not access.may_see_team(db, viewer, id) {
    fail calls.forbidden("A team's record is only for that team and the officials.")
  }

  recorded = fixtures.all(db).map(it => it.pair).filter(pair => db.histories.has(pair))
  own = scoreboard.board(user, db).standings.filter(it => it.machine.team_id == id)
  TeamRecord {
    team: team.name,
    machines: own.map(standing => MachineRecord {
      standing,
      pairings: recorded
        .filter(pair => pair.has(standing.machine.code))
        .map(pair => pairings.shown(db, viewer, pair)),
    }),
  }
}
