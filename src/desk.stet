// What's waiting for one person.
import server/backend { User }
import ../share/chores { Chore }
import ./access { Viewer }
import ./fixtures { Fixture }
import ./history
import ./lists
import ./moves
import ./state { State }

pub data Job { chore: Chore, fixture: Fixture }

export query jobs(user: User, db: State) -> List<Job> {
  if db.is_closed { return [] }
  viewer = access.viewer(user)
  lists.present(fixtures.all(db).map(fixture => {
    chore_for(db, viewer, fixture).map(chore => Job { chore, fixture })
  }))
}

pub fn chore_for(db: State, viewer: Viewer, fixture: Fixture) -> Chore? {
  entries = try access.history_of(db, viewer, fixture.pair)
  (open, side) = (history.status_of(entries).open, db.side_of(viewer.id, fixture.pair))
  allowed = moves.open_to(entries, viewer.id, side)
  if allowed.has(:rule) { return :rule }
  if allowed.has(:confirm) and not open.is_disputed() { return :sign }
  if open.needs_referee() { return :await_ruling }
  if open.has_begun() { return :await_signature }
  if side is none { return none }
  if fixtures.is_booked(db, fixture.pair, fixture.progress) { return :run }
  if fixture.progress.is_retest_due { :retest } else { none }
}
