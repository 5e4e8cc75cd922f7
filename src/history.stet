// A pairing's history, and the score that follows from it. A score is never saved, so it can't
// disagree with the signatures.
import ../share/progress { Progress }
import ../share/sheets { Notes, Sheet }
import ../share/sides { Side }
import ./history_terms { has_called, is_progress, is_score, is_version, wants_retest }

// A sheet that a side submits, or disputes with, is that side's *version* of the test.
pub type Act =
  | submitted(Sheet)
  | disputed(Sheet)
  | confirmed(version: Int)  // The version's position in the history.
  | withdrew
  | called_referee
  | asked_for_retest(fix: Notes)
  | canceled_retest
  | ruled(Sheet)
  | voided(reason: Notes)

// `side` is none for a referee.
pub data Entry { person: Text, side: Side?, at: Moment, act: Act }

pub fn Act.sheet(self) -> Sheet? {
  // The rule about builds and the mutations both call this, so neither would notice a mistake.
  claim (result is not none) == (self is (:submitted(_) | :disputed(_) | :ruled(_)))
  claim if result is some(sheet) {
    self == :submitted(sheet) or self == :disputed(sheet) or self == :ruled(sheet)
  }

  match self {
    :submitted(sheet) | :disputed(sheet) | :ruled(sheet) => sheet
    else => none
  }
}

pub data Version { position: Int, person: Text, sheet: Sheet }

// `position` is that of the confirmation or the ruling that settled it.
pub data Score { position: Int, sheet: Sheet }

// The test that's waiting to be settled, with the version that each side stands by.
pub data OpenTest {
  vehicle: Version? = none,
  charger: Version? = none,
  called_by: Side? = none,  // The side that has called a referee.
}

pub data Status { score: Score? = none, open: OpenTest = OpenTest {}, retest_for: Side? = none }

pub fn OpenTest.version(self, side: Side) -> Version? {
  if side is :vehicle { @vehicle } else { @charger }
}

fn OpenTest.set_version(edit self, side: Side, take version: Version?) {
  if side is :vehicle { @vehicle = version } else { @charger = version }
}

pub fn OpenTest.has_begun(self) -> Bool { @vehicle is not none or @charger is not none }
pub fn OpenTest.is_disputed(self) -> Bool { @vehicle is not none and @charger is not none }
pub fn OpenTest.needs_referee(self) -> Bool { @is_disputed() or @called_by is not none }

pub fn status_of(entries: [Entry]) -> Status {
  // The score is the latest result, if any, that both sides signed or a referee ruled.
  claim is_score(entries, entries.size, result.score)

  // Each version, call to the referee and request for a retest lasts just as long as it should.
  claim every side: Side {
    is_version(entries, side, entries.size, result.open.version(side))
      and (result.open.called_by == side) == has_called(entries, side, entries.size)
      and (result.retest_for == side) == wants_retest(entries, side, entries.size)
  }

  var status = Status {}
  for position, entry in entries {
    invariant is_score(entries, position, status.score)
    invariant every side: Side {
      is_version(entries, side, position, status.open.version(side))
        and (status.open.called_by == side) == has_called(entries, side, position)
        and (status.retest_for == side) == wants_retest(entries, side, position)
    }

    status.apply(position, entry)
  }

  status
}

pub fn progress_of(entries: [Entry]) -> Progress {
  // What the grid and the standings count is that same score.
  claim is_progress(entries, result)

  status = status_of(entries)
  is_unsettled = status.open.has_begun()
  score = status.score else return Progress { is_unsettled }
  Progress {
    outcome: if score.sheet.is_pass() { :passed } else { :no_pass },
    settled_at: entries[score.position].at,
    builds: score.sheet.builds,
    is_unsettled,
    is_retest_due: status.retest_for is not none and not is_unsettled,
  }
}

fn Status.apply(edit self, position: Int, entry: Entry) {
  // Asking for a retest, submitting one or disputing it never costs a team the score that it has.
  claim if entry.act is not (:confirmed(_) | :ruled(_)) { @score == old @score }

  // A confirmation or a ruling replaces the score, whether it's better or worse.
  claim if entry.side is some(signer)
      and (old @open).version(signer.other()) is some(offered)
      and entry.act == :confirmed(offered.position)
      and entry.person != offered.person {
    @score?.sheet == offered.sheet
  }

  claim if entry.side is none and entry.act is :ruled(ruling) { @score?.sheet == ruling }

  match (entry.side, entry.act) {
    (some(side), :submitted(sheet) | :disputed(sheet)) =>
      @open.set_version(side, Version { position, person: entry.person, sheet })
    (some(side), :confirmed(version)) => {
      theirs = @open.version(side.other()) else return
      if theirs.position == version and theirs.person != entry.person {
        @settle(position, theirs.sheet)
      }
    }
    (some(side), :withdrew) => {
      @open.set_version(side, none)
      if @open.called_by == side { @open.called_by = none }
    }
    (some(side), :called_referee) => @open.called_by = side
    (some(side), :asked_for_retest(_)) => @retest_for = side
    (some(_), :canceled_retest) => @retest_for = none
    (none, :ruled(sheet)) => @settle(position, sheet)
    (none, :voided(_)) => @open = OpenTest {}
    else => {}  // A team can't do a referee's job, nor a referee a team's.
  }
}

fn Status.settle(edit self, position: Int, sheet: Sheet) {
  self = Status { score: Score { position, sheet } }
}
