// Who may see and do what. Queries and mutations ask here, and don't test the user themselves.
import calls
import server/backend { Tx, User }
import server/private_rows
import ../share/progress { Progress }
import ../share/sides { Pair }
import ./history { Entry }
import ./history_terms
import ./roles
import ./state { Fix, State }

// Whoever is asking. Only this module can make one, so no query can ask as someone else.
pub check Viewer { pub readonly id: Text, is_official: Bool }

pub fn viewer(user: User) -> Viewer {
  claim result.id == user.id and result.is_official == roles.is_official(user.role)

  Viewer { id: user.id, is_official: roles.is_official(user.role) }
}

pub fn official(user: User) -> Viewer {
  claim succeeds == roles.is_official(user.role)

  if not roles.is_official(user.role) { fail calls.forbidden("That's only for the officials.") }
  viewer(user)
}

pub fn signer(tx: Tx) -> Viewer {
  claim result.id == tx.user_id and result.is_official == roles.is_official(tx.role)

  Viewer { id: tx.user_id, is_official: roles.is_official(tx.role) }
}

pub fn check_organizer(tx: Tx) {
  if not roles.is_organizer(tx.role) { fail calls.forbidden("Only an organizer can do that.") }
}

pub fn check_keeper(db: State, tx: Tx, code: Str) {
  if not (roles.is_organizer(tx.role) or db.works_on(tx.user_id, code)) {
    fail calls.forbidden("That isn't your team's machine.")
  }
}

// Not even an organizer speaks for a machine's team without being on it.
pub fn check_engineer(db: State, asker: Viewer, code: Str) {
  if not db.works_on(asker.id, code) { fail calls.forbidden("That isn't your team's machine.") }
}

// Whether this person may see all of a team's results together.
pub fn may_see_team(db: State, asker: Viewer, team_id: Str) -> Bool {
  claim result == (asker.is_official or (db.crew.row(asker.id) is some(own) and own == team_id))

  asker.is_official or db.crew.get(asker.id) == team_id
}

// Returns none if the pairing's details aren't this person's to see.
pub fn history_of(db: State, asker: Viewer, pair: Pair) -> List<Entry>? {
  // The details reach the officials and the two teams, and nobody else.
  claim (result is not none)
    == (asker.is_official
      or (db.crew.get(asker.id) is some(team_id)
        and (db.machines.get(pair.vehicle)?.team_id == team_id
          or db.machines.get(pair.charger)?.team_id == team_id)))

  // They're that pairing's details, and not another's.
  claim if result is some(entries) { entries == saved_history(db, pair) }

  if not asker.is_official and db.side_of(asker.id, pair) is none { return none }
  stored = db.histories.get(pair) else return List<Entry>()
  stored.read(private_rows.read_as(stored.owner))
}

// Returns none if there's no such fix, or if it isn't this person's to see.
pub fn fix_of(db: State, asker: Viewer, code: Str, build: Int) -> Fix? {
  // A fix's notes reach the officials and its own team, and nobody else.
  claim (result is not none)
    == (db.fixes.row((code, build)) is not none
      and db.machines.row(code) is some(machine)
      and (asker.is_official or db.crew.row(asker.id) == machine.team_id))

  // They're that fix's notes, and not another's.
  claim if result is not none { result == saved_fix(db, code, build) }

  if not may_see_team(db, asker, (try db.machines.get(code)).team_id) { return none }
  stored = try db.fixes.get((code, build))
  stored.read(private_rows.read_as(stored.owner))
}

// Anyone who has signed in may see this much.
pub fn progress_of(db: State, pair: Pair) -> Progress {
  claim history_terms.is_progress(saved_history(db, pair), result)

  stored = db.histories.get(pair) else return Progress {}
  history.progress_of(stored.read(private_rows.read_as(stored.owner)) else never)
}

pub spec fn saved_history(db: State, pair: Pair) -> [Entry] {
  stored = db.histories.row(pair) else return []
  stored.read(private_rows.read_as(stored.owner)) else []
}

pub spec fn saved_fix(db: State, code: Str, build: Int) -> Fix? {
  stored = try db.fixes.row((code, build))
  stored.read(private_rows.read_as(stored.owner))
}
