// Proves that an outsider is sent nothing of a pairing but its progress, and nothing of a fix but
// its build's number and name. Nothing calls this code.
import calls { CallError }
import error
import server/backend { User }
import ../share/sides { Pair }
import ./access { saved_history }
import ./bays
import ./candidates
import ./desk
import ./faults
import ./fixes
import ./fixtures
import ./history
import ./pairings
import ./planner
import ./records
import ./roles
import ./rounds
import ./scoreboard
import ./state { Round, State }

// The two events are the same, but for other teams' fixes and the histories of their pairings. A
// history may differ in any way that leaves its progress the same, even in whether it's there.
spec fn differ_only_in_secrets(one: State, other: State, user: User) -> Bool {
  not roles.is_official(user.role)
    and identical(one, State { ..other, histories: one.histories, fixes: one.fixes })
    and every pair: Pair {
      if one.works_on(user.id, pair.vehicle) or one.works_on(user.id, pair.charger) {
        identical(saved_history(one, pair), saved_history(other, pair))
      } else {
        history.progress_of(saved_history(one, pair))
          == history.progress_of(saved_history(other, pair))
      }
    }
    and every code: Text, build: Int {
      if one.works_on(user.id, code) {
        identical(access.saved_fix(one, code, build), access.saved_fix(other, code, build))
      }
    }
}

// Then each query that reads a history or a fix gives that person the same reply in both, or the
// same refusal. Add a function here for each new one. If it refuses all but the officials, as
// `rounds.propose` does, add one for whatever they go on to publish from it.

pub fn hidden_from_pairing(one: State, other: State, user: User, pair: Pair) -> ProofOnly<Bool> {
  proved require differ_only_in_secrets(one, other, user)
  claim result

  proof access_agrees(one, other, user)
  agree(() => pairings.get(user, one, pair), () => pairings.get(user, other, pair))
}

pub fn hidden_from_board(one: State, other: State, user: User) -> ProofOnly<Bool> {
  proved require differ_only_in_secrets(one, other, user)
  claim result

  proof access_agrees(one, other, user)
  agree(() => scoreboard.board(user, one), () => scoreboard.board(user, other))
}

pub fn hidden_from_to_do(one: State, other: State, user: User) -> ProofOnly<Bool> {
  proved require differ_only_in_secrets(one, other, user)
  claim result

  proof access_agrees(one, other, user)
  proof grid_agrees(one, other, user)
  proof each_chore_agrees(one, other, user)
  agree(() => desk.jobs(user, one), () => desk.jobs(user, other))
}

pub fn hidden_from_faults(one: State, other: State, user: User) -> ProofOnly<Bool> {
  proved require differ_only_in_secrets(one, other, user)
  claim result

  proof access_agrees(one, other, user)
  proof grid_agrees(one, other, user)
  agree(() => faults.list(user, one), () => faults.list(user, other))
}

pub fn hidden_from_record(one: State, other: State, user: User, id: Text) -> ProofOnly<Bool> {
  proved require differ_only_in_secrets(one, other, user)
  claim result

  proof access_agrees(one, other, user)
  proof board_agrees(one, other, user)
  proof grid_agrees(one, other, user)
  proof recorded_pairings_agree(one, other, user)
  proof fixes_agree(one, other, user)
  agree(() => records.of_team(user, one, id), () => records.of_team(user, other, id))
}

pub fn hidden_from_rounds(one: State, other: State, user: User) -> ProofOnly<Bool> {
  proved require differ_only_in_secrets(one, other, user)
  claim result

  proof access_agrees(one, other, user)
  proof each_round_agrees(one, other, user)
  agree(() => rounds.list(user, one), () => rounds.list(user, other))
}

pub fn hidden_from_builds(one: State, other: State, user: User) -> ProofOnly<Bool> {
  proved require differ_only_in_secrets(one, other, user)
  claim result

  agree(() => fixes.builds(user, one), () => fixes.builds(user, other))
}

pub fn hidden_from_fix_form(one: State, other: State, user: User, code: Text) -> ProofOnly<Bool> {
  proved require differ_only_in_secrets(one, other, user)
  claim result

  proof access_agrees(one, other, user)
  proof grid_agrees(one, other, user)
  proof each_choice_agrees(one, other, user, code)
  agree(() => fixes.offer(user, one, code), () => fixes.offer(user, other, code))
}

// The two events agree on this much of what an observer sees, and may differ in everything else.
spec fn have_same_progress(one: State, other: State) -> Bool {
  identical(
    (one.teams, one.machines, one.fix_names, one.rounds),
    (other.teams, other.machines, other.fix_names, other.rounds),
  )
    and every pair: Pair {
      history.progress_of(saved_history(one, pair))
        == history.progress_of(saved_history(other, pair))
    }
}

// Only the officials read a proposal, but its pairs are then published to everyone.
pub fn hidden_from_proposed_pairs(
  one: State,
  other: State,
  user: User,
  kept: List<Pair>,
  left_out: List<Pair>,
) -> ProofOnly<Bool> {
  proved require have_same_progress(one, other)
  claim result

  proof candidates_agree(one, other)
  agree(
    () => rounds.propose(user, one, kept, left_out).plan,
    () => rounds.propose(user, other, kept, left_out).plan,
  )
}

// The same goes for the vehicles that may be sent to a bay.
pub fn hidden_from_vehicles_on_offer(
  one: State,
  other: State,
  user: User,
  number: Int,
  charger: Text,
) -> ProofOnly<Bool> {
  proved require have_same_progress(one, other) and one.is_closed == other.is_closed
  claim result

  prove every pair: Pair {
    identical(access.progress_of(one, pair), access.progress_of(other, pair))
  }

  proof column_agrees(one, other, charger)
  agree(
    () => bays.offer(user, one, number, charger),
    () => bays.offer(user, other, number, charger),
  )
}

type Answer<T> = replied(T) | refused(CallError) | failed(error.Error)

fn agree<T>(
  first: fn() -> T fails CallError | error.Error,
  second: fn() -> T fails CallError | error.Error,
) -> ProofOnly<Bool> fails nothing {
  (before, after) = (answer(first), answer(second))
  proof_only(identical(before, after))
}

fn answer<T>(query: fn() -> T fails CallError | error.Error) -> Answer<T> {
  reply = query() catch e {
    return match e {
      CallError(refusal) => :refused(refusal)
      error.Error(failure) => :failed(failure)
    }
  }

  :replied(reply)
}

// ## Lemmas

// The two functions that open a history give this person the same answers in both events.
spec fn look_alike(one: State, other: State, user: User) -> Bool {
  identical(one, State { ..other, histories: one.histories, fixes: one.fixes })
    and every pair: Pair {
      identical(access.progress_of(one, pair), access.progress_of(other, pair))
        and identical(
          access.history_of(one, access.viewer(user), pair),
          access.history_of(other, access.viewer(user), pair),
        )
    }
}

proof fn access_agrees(one: State, other: State, user: User) {
  require differ_only_in_secrets(one, other, user)
  claim look_alike(one, other, user)
}

proof fn fixes_agree(one: State, other: State, user: User) {
  require differ_only_in_secrets(one, other, user)
  claim every code: Text {
    identical(
      records.fixes_of(one, access.viewer(user), code),
      records.fixes_of(other, access.viewer(user), code),
    )
  }

  prove every code: Text, build: Int {
    identical(
      access.fix_of(one, access.viewer(user), code, build),
      access.fix_of(other, access.viewer(user), code, build),
    )
  }
}

proof fn grid_agrees(one: State, other: State, user: User) {
  require look_alike(one, other, user)
  claim identical(grid(one), grid(other))
}

proof fn each_chore_agrees(one: State, other: State, user: User) {
  require look_alike(one, other, user)
  claim every fixture: fixtures.Fixture {
    desk.chore_for(one, access.viewer(user), fixture)
      == desk.chore_for(other, access.viewer(user), fixture)
  }
}

proof fn each_round_agrees(one: State, other: State, user: User) {
  require look_alike(one, other, user)
  claim every number: Int, round: Round {
    identical(listed_round(one, number, round), listed_round(other, number, round))
  }
}

proof fn each_choice_agrees(one: State, other: State, user: User, code: Text) {
  require look_alike(one, other, user)
  claim every fixture: fixtures.Fixture {
    identical(
      fixes.choice(one, access.viewer(user), code, fixture),
      fixes.choice(other, access.viewer(user), code, fixture),
    )
  }
}

proof fn board_agrees(one: State, other: State, user: User) {
  require look_alike(one, other, user)
  claim identical(board(one, user), board(other, user))
}

proof fn recorded_pairings_agree(one: State, other: State, user: User) {
  require look_alike(one, other, user)
  claim every code: Text, shown: List<fixtures.Fixture> {
    identical(
      records.pairings_of(one, access.viewer(user), code, shown),
      records.pairings_of(other, access.viewer(user), code, shown),
    )
  }

  prove every pair: Pair {
    identical(
      pairings.details_for(one, access.viewer(user), pair),
      pairings.details_for(other, access.viewer(user), pair),
    )
  }
}

proof fn candidates_agree(one: State, other: State) {
  require have_same_progress(one, other)
  claim identical(runnable(one), runnable(other))

  prove every pair: Pair {
    identical(access.progress_of(one, pair), access.progress_of(other, pair))
  }

  prove identical(grid(one), grid(other))
}

proof fn column_agrees(one: State, other: State, charger: Text) {
  require have_same_progress(one, other)
  claim identical(column(one, charger), column(other, charger))

  prove every pair: Pair {
    identical(access.progress_of(one, pair), access.progress_of(other, pair))
  }
}

// A claim can't catch a refusal, so these do.
fn listed_round(db: State, number: Int, round: Round) -> Answer<rounds.ListedRound> {
  answer(() => rounds.listed(db, number, round))
}

fn board(db: State, user: User) -> Answer<scoreboard.Board> {
  answer(() => scoreboard.board(user, db))
}

fn grid(db: State) -> Answer<List<fixtures.Fixture>> { answer(() => fixtures.all(db)) }

fn runnable(db: State) -> Answer<List<planner.Candidate>> {
  answer(() => candidates.for_next_round(db))
}

fn column(db: State, charger: Text) -> Answer<List<fixtures.Fixture>> {
  answer(() => fixtures.at(db, charger))
}
