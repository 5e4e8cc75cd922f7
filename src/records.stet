// The record that a team takes home.
import calls
import server/backend { User }
import ../share/builds { Build }
import ../share/progress { Progress }
import ../share/sides { Pair }
import ./access
import ./account
import ./fixes
import ./fixtures { Fixture }
import ./lists
import ./machines { ListedMachine }
import ./pairings { Details }
import ./roles
import ./scoreboard { Standing }
import ./state { State }
import ./teams

pub data LoggedFix { build: Build, notes: Text, logged_by: Text, at: Moment }

// One of a machine's pairings, as its record has it.
pub data RecordedPairing {
  pair: Pair,
  partner: ListedMachine,
  progress: Progress,
  details: Details?,
}

// `pairings` has those in which anything was recorded, whether or not it scores, in the order of
// the partners' codes. The oldest fix comes first.
pub data MachineRecord {
  standing: Standing,
  pairings: List<RecordedPairing>,
  fixes: List<LoggedFix>,
}

// `builds` has every machine's, by its code, so that no pairing has to repeat them.
pub data TeamRecord { team: Text, machines: List<MachineRecord>, builds: Map<Text, List<Build>> }

export query of_team(user: User, db: State, id: Text) -> TeamRecord {
  // A record goes only to the officials and its own team, and has no other team's machine.
  claim if succeeds { roles.is_official(user.role) or db.crew.row(user.id) == id }
  claim if succeeds {
    every record in result.machines { record.standing.machine.team_id == id }
  }

  (viewer, team) = (access.viewer(user), teams.find(db, id))
  if not access.may_see_team(db, viewer, id) {
    fail calls.forbidden("A team's record is only for that team and the officials.")
  }

  own = scoreboard.board(user, db).standings.filter(it => it.machine.team_id == id)
  grid = fixtures.all(db).filter(it => it.vehicle.team_id == id or it.charger.team_id == id)
  TeamRecord {
    team: team.name,
    machines: own.map(standing => MachineRecord {
      standing,
      pairings: pairings_of(db, viewer, standing.machine.code, grid),
      fixes: fixes_of(db, viewer, standing.machine.code),
    }),
    builds: fixes.builds(user, db),
  }
}

pub fn pairings_of(
  db: State,
  viewer: access.Viewer,
  code: Str,
  grid: [Fixture],
) -> List<RecordedPairing> {
  grid
    .filter(it => it.pair.has(code))
    .map(fixture => RecordedPairing {
      pair: fixture.pair,
      partner: fixture.partner_of(code),
      progress: fixture.progress,
      details: pairings.details_for(db, viewer, fixture.pair),
    })
    .filter(it => it.details is some(details) and not details.lines.is_empty())
}

pub fn fixes_of(db: State, viewer: access.Viewer, code: Str) -> List<LoggedFix> {
  lists.present(db.builds_of(code).map(build => logged(db, viewer, code, build)))
}

fn logged(db: State, viewer: access.Viewer, code: Str, build: Build) -> LoggedFix? {
  fix = try access.fix_of(db, viewer, code, build.number)
  LoggedFix { build, notes: fix.notes, logged_by: account.name_of(db, fix.person), at: fix.at }
}
