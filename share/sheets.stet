// A test sheet: how each of the five steps of a charging session went.
import ./builds { Builds, first_builds }

// `verb` follows "failed to", and `noun` fits in a square of the grid.
pub table Step | label: Str          | verb: Str          | noun: Str {
  connected    | "Connected"         | "connect"          | "Connect"
  authorized   | "Authorized"        | "authorize"        | "Authorize"
  powered      | "Delivered power"   | "deliver power"    | "Power"
  stopped      | "Stopped cleanly"   | "stop cleanly"     | "Stop"
  released     | "Released the plug" | "release the plug" | "Release"
}

pub table Mark | label: Str {
  passed       | "Passed"
  failed       | "Failed"
  not_reached  | "Not reached"
}

pub type Notes = Text where it.char_count() <= 2_000, "Keep this to 2,000 characters."

pub data Sheet {
  connected: Mark,
  authorized: Mark,
  powered: Mark,
  stopped: Mark,
  released: Mark,
  notes: Notes = "",
  builds: Builds = first_builds,  // The default is for sheets from before there were builds.
}

pub const clean_pass = Sheet {
  connected: :passed,
  authorized: :passed,
  powered: :passed,
  stopped: :passed,
  released: :passed,
}

// A session that got as far as `failed`, and no further.
pub fn ended_at(failed: Step, notes: Notes) -> Sheet {
  marks = Step.all.map(step => {
    if step == failed {
      Mark.failed
    } else if Int(step) < Int(failed) {
      Mark.passed
    } else {
      Mark.not_reached
    }
  })

  Sheet {
    connected: marks[0],
    authorized: marks[1],
    powered: marks[2],
    stopped: marks[3],
    released: marks[4],
    notes,
  }
}

pub fn Sheet.mark(self, step: Step) -> Mark {
  match step {
    :connected => @connected
    :authorized => @authorized
    :powered => @powered
    :stopped => @stopped
    :released => @released
  }
}

pub fn Sheet.is_pass(self) -> Bool {
  claim result == (Sheet { ..self, notes: "", builds: first_builds } == clean_pass)

  Step.all.all(step => @mark(step) is :passed)
}

pub fn Sheet.failed_steps(self) -> List<Step> { Step.all.filter(step => @mark(step) is :failed) }

pub fn Sheet.summary(self) -> Text {
  if @is_pass() { return "Passed all five steps" }
  "Failed to {@failed_steps().map(step => Text(step.verb)).join(" and to ")}"
}

// Returns why this sheet can't be signed, if it can't.
pub fn Sheet.flaw(self) -> Text? {
  spec marks = [@connected, @authorized, @powered, @stopped, @released]
  spec skips_a_step = any step in 0..5 {
    marks[step] is :not_reached and every earlier in 0..step { marks[earlier] is not :failed }
  }

  spec hides_a_failure = marks.has(:failed) and @notes.is_blank()
  claim (result is not none)
    == (skips_a_step or hides_a_failure or (@connected is :failed and @powered is :passed))

  first_trouble = try Step.all.first_where(step => @mark(step) is not :passed)
  if @mark(first_trouble) is :not_reached {
    return "“{first_trouble.label}” can only be not reached if an earlier step failed."
  }

  if @connected is :failed and @powered is :passed {
    return "A pair that didn't connect can't have delivered power."
  }

  if @notes.is_blank() { "Say in the notes what went wrong." } else { none }
}

expect clean_pass.flaw() is none and ended_at(:powered, "Tripped").flaw() is none
expect ended_at(:powered, " ").flaw() == "Say in the notes what went wrong."

expect Sheet { ..clean_pass, stopped: :not_reached, released: :failed, notes: "?" }.flaw()
  is not none

expect Sheet { ..clean_pass, connected: :failed, notes: "?" }.flaw() is not none

expect Sheet { ..clean_pass, authorized: :failed, released: :failed }.summary()
  == "Failed to authorize and to release the plug"
