// What the claims about a history mean. These terms come from the rules in NOTES.md, and speak only
// of the entries. Keep them apart from the code in history.stet and moves.stet, which they check.
//
// A term that takes `end` is about the moment before the entry at that position was added.
import ../share/progress { Progress }
import ../share/sheets { Sheet }
import ../share/sides { Side }
import ./history { Entry, Score, Version }

// ## Versions

// `side` signed a version at `position`. It hasn't replaced or withdrawn it since, and the test
// hasn't been settled or voided.
pub spec fn stands(entries: [Entry], position: Int, side: Side, end: Int) -> Bool {
  decreases (end, 0)

  0 <= position < end <= entries.size
    and entries[position].side == side
    and entries[position].act is (:submitted(_) | :disputed(_))
    and every later in position + 1..end {
      not takes_back(entries[later], side) and not closes(entries, later)
    }
}

spec fn takes_back(entry: Entry, side: Side) -> Bool {
  entry.side == side and entry.act is (:submitted(_) | :disputed(_) | :withdrew)
}

spec fn has_sheet(entry: Entry, sheet: Sheet) -> Bool {
  entry.act is (:submitted(signed) | :disputed(signed) | :ruled(signed)) and signed == sheet
}

// `found` is the version that `side` stands by, or none if there's no such version.
pub spec fn is_version(entries: [Entry], side: Side, end: Int, found: Version?) -> Bool {
  match found {
    some(version) => stands(entries, version.position, side, end)
      and entries[version.position].person == version.person
      and has_sheet(entries[version.position], version.sheet)
    none => not has_version(entries, side, end)
  }
}

pub spec fn has_version(entries: [Entry], side: Side, end: Int) -> Bool {
  any position in 0..end { stands(entries, position, side, end) }
}

// ## Scores

// This entry confirms a version that the other side stood by, and that another person had signed.
spec fn is_agreement(entries: [Entry], position: Int) -> Bool {
  decreases (position, 1)

  entries.get(position) is some(second)
    and second.side is some(side)
    and second.act is :confirmed(version)
    and stands(entries, version, side.other(), position)
    and entries[version].person != second.person
}

pub spec fn closes(entries: [Entry], position: Int) -> Bool {
  decreases (position, 3)

  settles(entries, position)
    or (entries.get(position) is some(entry) and entry.side is none and entry.act is :voided(_))
}

pub spec fn settles(entries: [Entry], position: Int) -> Bool {
  decreases (position, 2)

  is_agreement(entries, position)
    or (entries.get(position) is some(entry) and entry.side is none and entry.act is :ruled(_))
}

// The entry that has the sheet which was agreed or ruled at `position`.
spec fn settled_entry(entries: [Entry], position: Int) -> Entry {
  if entries[position].act is :confirmed(version) { entries[version] } else { entries[position] }
}

// `found` is the latest result to have been agreed or ruled, or none if there has been none.
pub spec fn is_score(entries: [Entry], end: Int, found: Score?) -> Bool {
  match found {
    some(score) => score.position < end
      and settles(entries, score.position)
      and has_sheet(settled_entry(entries, score.position), score.sheet)
      and every later in score.position + 1..end { not settles(entries, later) }
    none => not is_settled(entries, end)
  }
}

pub spec fn is_settled(entries: [Entry], end: Int) -> Bool {
  any position in 0..end { settles(entries, position) }
}

// ## Calls to the referee, and requests for a retest

// `side` made the latest call, hasn't withdrawn its version since, and the test is still open.
pub spec fn has_called(entries: [Entry], side: Side, end: Int) -> Bool {
  any position in 0..end {
    entries[position].side == side
      and entries[position].act is :called_referee
      and every later in position + 1..end {
        not ends_call(entries[later], side) and not closes(entries, later)
      }
  }
}

spec fn ends_call(entry: Entry, side: Side) -> Bool {
  (entry.side == side and entry.act is :withdrew)
    or (entry.side == side.other() and entry.act is :called_referee)
}

// `side` made the latest request, which hasn't been canceled, and nothing has been settled since.
pub spec fn wants_retest(entries: [Entry], side: Side, end: Int) -> Bool {
  any position in 0..end {
    entries[position].side == side
      and entries[position].act is :asked_for_retest(_)
      and every later in position + 1..end {
        not ends_request(entries[later], side) and not settles(entries, later)
      }
  }
}

spec fn ends_request(entry: Entry, side: Side) -> Bool {
  (entry.side is not none and entry.act is :canceled_retest)
    or (entry.side == side.other() and entry.act is :asked_for_retest(_))
}

pub spec fn is_retest_wanted(entries: [Entry], end: Int) -> Bool {
  wants_retest(entries, :vehicle, end) or wants_retest(entries, :charger, end)
}

// ## What may be signed next

// Nobody signs for both sides of a pairing, or both signs for a side and referees it.
pub spec fn has_one_part(entries: [Entry], entry: Entry) -> Bool {
  every earlier in entries { earlier.person != entry.person or earlier.side == entry.side }
}

// A side that has signed 200 entries offers no more versions, and asks for no more retests.
pub spec fn has_room(entries: [Entry], entry: Entry) -> Bool {
  entry.act is not (:submitted(_) | :disputed(_) | :asked_for_retest(_))
    or entries.count(earlier => earlier.side == entry.side) < 200
}

pub spec fn is_in_turn(entries: [Entry], end: Int, entry: Entry) -> Bool {
  side =
    entry.side else return entry.act is (:ruled(_) | :voided(_)) and is_with_referee(entries, end)
  (has_ours, has_theirs) =
    (has_version(entries, side, end), has_version(entries, side.other(), end))
  is_idle = not has_ours and not has_theirs
  (has_score, is_wanted) = (is_settled(entries, end), is_retest_wanted(entries, end))
  match entry.act {
    :submitted(_) => has_ours or (is_idle and (not has_score or is_wanted))
    :disputed(_) => has_theirs and not has_ours
    :confirmed(version) => stands(entries, version, side.other(), end)
    :withdrew => has_ours
    :called_referee => has_ours and not is_with_referee(entries, end)
    :asked_for_retest(_) => is_idle and has_score and not is_wanted
    :canceled_retest => is_idle and has_score and wants_retest(entries, side, end)
    :ruled(_) | :voided(_) => false
  }
}

pub spec fn is_with_referee(entries: [Entry], end: Int) -> Bool {
  (has_version(entries, :vehicle, end) and has_version(entries, :charger, end))
    or has_called(entries, :vehicle, end)
    or has_called(entries, :charger, end)
}

// Its sheet makes sense, it gives a reason where one is needed, and a dispute differs in something.
pub spec fn is_explained(entries: [Entry], entry: Entry) -> Bool {
  match entry.act {
    :submitted(sheet) => sheet.flaw() is none
    :disputed(sheet) => sheet.flaw() is none
      and not sheet.notes.is_blank()
      and not (entry.side is some(side) and any position in 0..entries.size {
        stands(entries, position, side.other(), entries.size)
          and has_sheet(entries[position], sheet)
      })
    :ruled(sheet) => sheet.flaw() is none and not sheet.notes.is_blank()
    :asked_for_retest(reason) | :voided(reason) => not reason.is_blank()
    else => true
  }
}

// ## What outsiders are shown

// This fixes every field, so that none can tell of a dispute, a ruling or the step that failed.
pub spec fn is_progress(entries: [Entry], progress: Progress) -> Bool {
  Progress { outcome, settled_at, builds, is_unsettled, is_retest_due } = progress
  end = entries.size
  shows_score = if is_settled(entries, end) {
    every score: Score {
      if is_score(entries, end, score) {
        settled_at == entries[score.position].at
          and builds == score.sheet.builds
          and outcome == if score.sheet.is_pass() { :passed } else { :no_pass }
      }
    }
  } else {
    outcome is :untried and settled_at is none and builds is none
  }

  shows_score
    and is_unsettled == (has_version(entries, :vehicle, end) or has_version(entries, :charger, end))
    and is_retest_due
      == (is_settled(entries, end) and is_retest_wanted(entries, end) and not is_unsettled)
}
