// What may be added to a pairing's history next, and what to tell someone who tries anything else.
import ../share/sides { Side }
import ./history { Act, Entry, Status }
import ./history_terms { has_one_part, has_room, is_explained, is_in_turn }

// A history is saved whole and never shrinks, so without a limit one side could make it too large
// for anyone to add to. Each side has its own, so neither can use up the other's.
const entries_per_side = 200

// An Act without its contents, which is what a button stands for.
pub type Move =
  | submit
  | dispute
  | confirm
  | withdraw
  | call_referee
  | ask_for_retest
  | cancel_retest
  | rule
  | void

table move_of(act: Act) -> Move {
  :submitted(_)        => :submit
  :disputed(_)         => :dispute
  :confirmed(_)        => :confirm
  :withdrew            => :withdraw
  :called_referee      => :call_referee
  :asked_for_retest(_) => :ask_for_retest
  :canceled_retest     => :cancel_retest
  :ruled(_)            => :rule
  :voided(_)           => :void
}

// The page offers just these, so it never offers what the server would refuse.
pub fn open_to(entries: [Entry], person: Str, side: Side?) -> List<Move> {
  Move.all.filter(move => move_refusal(entries, person, side, move) is none)
}

// Returns why `entry` can't follow `entries`, if it can't.
pub fn refusal(entries: [Entry], entry: Entry) -> Text? {
  // The rule about turns in rules.stet calls this too, so its proof rests on this claim.
  claim (result is none)
    == (has_one_part(entries, entry)
      and has_room(entries, entry)
      and is_in_turn(entries, entries.size, entry)
      and is_explained(entries, entry))

  if move_refusal(entries, entry.person, entry.side, move_of(entry.act)) is some(reason) {
    return reason
  }

  flaw(history.status_of(entries), entry)
}

// Returns why this person can't make that move now, whatever they'd write in it.
pub fn move_refusal(entries: [Entry], person: Str, side: Side?, move: Move) -> Text? {
  if entries.any(earlier => earlier.person == person and earlier.side != side) {
    return "You've taken part in this pairing in another role, so someone else has to do this."
  }

  status = history.status_of(entries)
  own = side else return referee_refusal(status, move)

  // Every other move answers one of these, so it needs no limit, and a test can always be settled.
  if move is (:submit | :dispute | :ask_for_retest)
      and entries.count(earlier => earlier.side == side) >= entries_per_side {
    return "Your team has signed {entries_per_side} entries here, and can now only settle what's open."
  }

  team_refusal(status, own, move)
}

fn referee_refusal(status: Status, move: Move) -> Text? {
  if move is not (:rule | :void) { return "Only the two teams can do that." }
  if status.open.needs_referee() {
    none
  } else {
    "There's no dispute here, and nobody has called a referee."
  }
}

// Where the pairing has got to, as one side sees it.
type Turn = untried | signed_by_us | signed_by_them | disputed | settled | retest_due

fn turn_of(status: Status, side: Side) -> Turn {
  match (status.open.version(side), status.open.version(side.other())) {
    (some(_), some(_)) => :disputed
    (some(_), none) => :signed_by_us
    (none, some(_)) => :signed_by_them
    (none, none) if status.score is none => :untried
    (none, none) => if status.retest_for is none { :settled } else { :retest_due }
  }
}

fn team_refusal(status: Status, side: Side, move: Move) -> Text? {
  if out_of_turn(move, turn_of(status, side)) is some(reason) { return Text(reason) }
  match move {
    :call_referee if status.open.called_by is not none => "A referee has already been called."
    :cancel_retest if status.retest_for != side =>
      "Only the team that asked for the retest can cancel it."
    else => none
  }
}

// The first row that matches wins.
table out_of_turn(move: Move, turn: Turn) -> Str? {
  :submit                    | :signed_by_them              => "The other side has submitted a result. Confirm it or dispute it."
  :submit                    | :settled                     => "This pairing has a result. Ask for a retest first."
  :submit                    | _                            => none
  :dispute                   | :signed_by_them              => none
  :dispute                   | :disputed                    => "This is already disputed. You can correct your own version."
  :confirm                   | :signed_by_them or :disputed => none
  :confirm or :dispute       | _                            => "The other side has no result waiting for you."
  :withdraw                  | :signed_by_us or :disputed   => none
  :call_referee              | :signed_by_us                => none
  :call_referee              | :disputed                    => "The referees already have this dispute."
  :withdraw or :call_referee | _                            => "Your team has no result waiting."
  :ask_for_retest            | :settled                     => none
  :ask_for_retest            | :retest_due                  => "A retest has already been asked for."
  :ask_for_retest            | _                            => "A result has to be settled before it's retested."
  :cancel_retest             | :retest_due                  => none
  :cancel_retest             | _                            => "No retest is waiting to be run."
  :rule or :void             | _                            => "Only a referee who is on neither team can do that."
}

fn flaw(status: Status, entry: Entry) -> Text? {
  theirs = if entry.side is some(side) { status.open.version(side.other()) } else { none }
  match entry.act {
    :confirmed(version) if theirs?.position != version => "That version has been replaced."
    :disputed(sheet) if theirs?.sheet == sheet =>
      "That's the same as their version. Confirm it instead."
    :disputed(sheet) if sheet.notes.is_blank() => "Say in the notes what you saw differently."
    :ruled(sheet) if sheet.notes.is_blank() => "Give the reason for your ruling in the notes."
    :submitted(sheet) | :disputed(sheet) | :ruled(sheet) => sheet.flaw()
    :asked_for_retest(fix) if fix.is_blank() => "Say what has been fixed or changed."
    :voided(reason) if reason.is_blank() => "Say why the test is void."
    else => none
  }
}
