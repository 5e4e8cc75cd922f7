// The kinds of thing on someone's to-do list, most pressing first.

pub table Chore   | heading: Str                     | verb: Str | holds_others_up: Bool {
  sign            | "Waiting for your signature"     | "Review"  | true
  rule            | "Waiting for your ruling"        | "Review"  | true
  run             | "Your tests this round"          | "Record"  | true
  retest          | "Retests to run"                 | "Record"  | false
  await_ruling    | "With a referee"                 | "Open"    | false
  await_signature | "Waiting for a second signature" | "Open"    | false
}
