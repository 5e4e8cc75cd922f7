// A pairing's history, and the score that follows from it. A score is never saved, so it can't
// disagree with the signatures.
import ../share/progress { Progress }
import ../share/sheets { Notes, Sheet }
import ../share/sides { Side }

// A sheet that a side submits, or disputes with, is that side's *version* of the test.
pub type Act =
  | submitted(Sheet)
  | disputed(Sheet)
  | confirmed(version: Int)  // The version's position in the history.
  | withdrew
  | called_referee
  | asked_for_retest(fix: Notes)
  | canceled_retest
  | ruled(Sheet)
  | voided(reason: Notes)

// `side` is none for a referee.
pub data Entry { person: Text, side: Side?, at: Moment, act: Act }

pub data Version { position: Int, person: Text, sheet: Sheet }

// `position` is that of the confirmation or the ruling that settled it.
pub data Score { position: Int, sheet: Sheet }

// The test that's waiting to be settled, with the version that each side stands by.
pub data OpenTest {
  vehicle: Version? = none,
  charger: Version? = none,
  called_by: Side? = none,  // The side that has called a referee.
}

pub data Status { score: Score? = none, open: OpenTest = OpenTest {}, retest_for: Side? = none }

pub fn OpenTest.version(self, side: Side) -> Version? {
  if side is :vehicle { @vehicle } else { @charger }
}

fn OpenTest.set_version(edit self, side: Side, take version: Version?) {
  if side is :vehicle { @vehicle = version } else { @charger = version }
}

pub fn OpenTest.has_begun(self) -> Bool { @vehicle is not none or @charger is not none }
pub fn OpenTest.is_disputed(self) -> Bool { @vehicle is not none and @charger is not none }
pub fn OpenTest.needs_referee(self) -> Bool { @is_disputed() or @called_by is not none }

pub fn status_of(entries: [Entry]) -> Status {
  // A result scores only when both sides have signed the same version, or a referee has ruled.
  claim if result.score is some(score) { is_agreed(entries, score) or is_ruled(entries, score) }

  var status = Status {}
  for position, entry in entries {
    invariant if status.score is some(score) {
      is_agreed(entries, score) or is_ruled(entries, score)
    }

    invariant if status.open.vehicle is some(version) {
      stands(entries, version, :vehicle, position)
    }

    invariant if status.open.charger is some(version) {
      stands(entries, version, :charger, position)
    }

    status.apply(position, entry)
  }

  status
}

pub fn progress_of(entries: [Entry]) -> Progress {
  // What the grid and the standings count is backed by the signatures.
  claim if result.outcome is not :untried {
    status_of(entries).score is some(counted)
      and (is_agreed(entries, counted) or is_ruled(entries, counted))
      and (result.outcome is :passed) == counted.sheet.is_pass()
  }

  status = status_of(entries)
  is_unsettled = status.open.has_begun()
  score = status.score else return Progress { is_unsettled }
  Progress {
    outcome: if score.sheet.is_pass() { :passed } else { :no_pass },
    settled_at: entries[score.position].at,
    is_unsettled,
    is_retest_due: status.retest_for is not none and not is_unsettled,
  }
}

fn Status.apply(edit self, position: Int, entry: Entry) {
  // Asking for a retest, submitting one or disputing it never costs a team the score that it has.
  claim if entry.act is not (:confirmed(_) | :ruled(_)) { @score == old @score }

  // A confirmation or a ruling replaces the score, whether it's better or worse.
  claim if entry.side is some(signer)
      and (old @open).version(signer.other()) is some(offered)
      and entry.act == :confirmed(offered.position)
      and entry.person != offered.person {
    @score?.sheet == offered.sheet
  }

  claim if entry.side is none and entry.act is :ruled(ruling) { @score?.sheet == ruling }

  match (entry.side, entry.act) {
    (some(side), :submitted(sheet) | :disputed(sheet)) =>
      @open.set_version(side, Version { position, person: entry.person, sheet })
    (some(side), :confirmed(version)) => {
      theirs = @open.version(side.other()) else return
      if theirs.position == version and theirs.person != entry.person {
        @settle(position, theirs.sheet)
      }
    }
    (some(side), :withdrew) => {
      @open.set_version(side, none)
      if @open.called_by == side { @open.called_by = none }
    }
    (some(side), :called_referee) => @open.called_by = side
    (some(side), :asked_for_retest(_)) => @retest_for = side
    (some(_), :canceled_retest) => @retest_for = none
    (none, :ruled(sheet)) => @settle(position, sheet)
    (none, :voided(_)) => @open = OpenTest {}
    else => {}  // A team can't do a referee's job, nor a referee a team's.
  }
}

fn Status.settle(edit self, position: Int, sheet: Sheet) {
  self = Status { score: Score { position, sheet } }
}

// ## What the claims mean

// Two people signed this very sheet, for opposite sides, and the first still stood by it.
spec fn is_agreed(entries: [Entry], score: Score) -> Bool {
  entries.get(score.position) is some(second)
    and second.side is some(side)
    and second.act is :confirmed(position)
    and entries.get(position) is some(first)
    and first.person != second.person
    and first.side != second.side
    and stands(
      entries,
      Version { position, person: first.person, sheet: score.sheet },
      side.other(),
      score.position,
    )
}

spec fn is_ruled(entries: [Entry], score: Score) -> Bool {
  entries.get(score.position) is some(ruling)
    and ruling.side is none
    and ruling.act == :ruled(score.sheet)
}

// `side` signed this version, and hadn't replaced or withdrawn it before position `end`.
spec fn stands(entries: [Entry], version: Version, side: Side, end: Int) -> Bool {
  version.position < end <= entries.size
    and entries.get(version.position) is some(signed)
    and signed.side == side
    and signed.person == version.person
    and (signed.act == :submitted(version.sheet) or signed.act == :disputed(version.sheet))
    and every later in version.position + 1..end {
      entries[later].side != side
        or entries[later].act is not (:submitted(_) | :disputed(_) | :withdrew)
    }
}
