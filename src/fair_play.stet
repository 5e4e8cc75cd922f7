// What must never happen in a history that was signed one accepted entry at a time, as every saved
// one is. These claims don't use the rule about turns, so they'd notice a mistake in it. Nothing
// calls this code.
import ../share/sides { Side }
import ./history { Entry, Score }
import ./history_terms {
  closes, has_called, has_version, is_in_turn, is_retest_wanted, is_score, is_settled,
  is_with_referee, settles, stands,
}
import ./moves

spec fn was_accepted(entries: [Entry]) -> Bool {
  every position in 0..entries.size {
    moves.refusal(entries[..position], entries[position]) is none
  }
}

pub proof fn nobody_has_two_parts(entries: [Entry], first: Int, second: Int) {
  require was_accepted(entries) and 0 <= first < second < entries.size
  claim if entries[first].person == entries[second].person {
    entries[first].side == entries[second].side
  }
}

// No confirmation or ruling is saved and then ignored.
pub proof fn every_decision_counts(entries: [Entry], position: Int) {
  require was_accepted(entries) and 0 <= position < entries.size
  claim settles(entries, position) == (entries[position].act is (:confirmed(_) | :ruled(_)))

  each_was_in_turn(entries)
}

// A referee never steps in unless a team has disputed this very test, or has called them to it.
pub proof fn no_ruling_is_unasked(entries: [Entry], ruling: Int) {
  require was_accepted(entries) and 0 <= ruling < entries.size
  require entries[ruling].act is (:ruled(_) | :voided(_))
  claim entries[ruling].side is none
  claim was_appealed(entries, ruling)

  each_was_in_turn(entries)
  referee_follows_appeal(entries, ruling)
}

spec fn was_appealed(entries: [Entry], end: Int) -> Bool {
  any appeal in 0..end {
    entries[appeal].act is (:disputed(_) | :called_referee) and every later in appeal + 1..end {
      entries[later].act is not (:confirmed(_) | :ruled(_) | :voided(_))
    }
  }
}

// Once a result is settled, or its retest is called off, only a request for a retest can follow.
pub proof fn no_retest_is_unasked(entries: [Entry], position: Int) {
  require was_accepted(entries) and 0 <= position < entries.size - 1
  require entries[position].act is (:confirmed(_) | :ruled(_) | :canceled_retest)
  claim entries[position + 1].act is :asked_for_retest(_)

  each_was_in_turn(entries)
  every_decision_counts(entries, position)
  referee_follows_appeal(entries, position + 1)

  // There's a score, and nothing is open or wanted, which leaves just that one move.
  prove is_in_turn(entries, position, entries[position])
  prove is_settled(entries, position + 1) and not is_retest_wanted(entries, position + 1)
  prove every side: Side { not has_version(entries, side, position + 1) }
  prove is_in_turn(entries, position + 1, entries[position + 1])
}

// A request is all that a fix adds to a history, so a fix never moves a result to another build.
pub proof fn a_request_changes_no_score(entries: [Entry], end: Int, found: Score?) {
  require end == entries.size - 1 and entries.last()?.act is some(:asked_for_retest(_))
  claim is_score(entries, entries.size, found) == is_score(entries[..end], end, found)

  later_entries_change_nothing(entries, end, end)
}

// ## Lemmas

proof fn referee_follows_appeal(entries: [Entry], end: Int) {
  require was_accepted(entries) and 0 <= end <= entries.size
  claim if is_with_referee(entries, end) { was_appealed(entries, end) }
  claim every side: Side {
    if has_called(entries, side, end) { has_version(entries, side, end) }
  }

  if end > 0 {
    referee_follows_appeal(entries, end - 1)
    each_was_in_turn(entries)
    every_decision_counts(entries, end - 1)
    prove is_in_turn(entries, end - 1, entries[end - 1])
  }
}

proof fn each_was_in_turn(entries: [Entry]) {
  require was_accepted(entries)
  claim every position in 0..entries.size { is_in_turn(entries, position, entries[position]) }

  prove every position in 0..entries.size { is_in_turn(entries, position, entries[position]) } by {
    later_entries_change_nothing(entries, position, position)
  }
}

proof fn later_entries_change_nothing(entries: [Entry], count: Int, end: Int) {
  require 0 <= end <= count <= entries.size
  claim every position in 0..end {
    settles(entries[..count], position) == settles(entries, position)
      and closes(entries[..count], position) == closes(entries, position)
  }

  claim every position in 0..end {
    every side: Side {
      stands(entries[..count], position, side, end) == stands(entries, position, side, end)
    }
  }

  if end > 0 { later_entries_change_nothing(entries, count, end - 1) }
}
