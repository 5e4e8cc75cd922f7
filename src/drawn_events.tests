// Draws a whole event, signs it, and compares the board, the faults, the records and the vehicles
// that can be sent with answers that are worked out from README.md and NOTES.md alone.
import calls { Seen }
import random
import server/backend { fake_user }
import server/saved_state
import ../share/builds { Builds }
import ../share/sheets { Mark, Sheet, Step, clean_pass }
import ../share/sides { Pair, Side }
import ./access
import ./bays
import ./faults
import ./fixes
import ./history { Act }
import ./pairings { Place }
import ./records
import ./roles
import ./scoreboard
import ./state { Machine, Nameplate, Round, State, Team }

// A team's one engineer has its name. V1 and V10 catch a code that's matched by its beginning.
// `builds` is how many the machine has.
data Entrant { code: Text, side: Side, team: Text, builds: Int = 1 }

const entrants: List<Entrant> = [
  Entrant { code: "C1", side: :charger, team: "cobalt" },
  Entrant { code: "C2", side: :charger, team: "dynamo" },
  Entrant { code: "C3", side: :charger, team: "cobalt", builds: 2 },
  Entrant { code: "V1", side: :vehicle, team: "alder", builds: 3 },
  Entrant { code: "V2", side: :vehicle, team: "alder" },
  Entrant { code: "V3", side: :vehicle, team: "birch", builds: 2 },
  Entrant { code: "V10", side: :vehicle, team: "cedar" },
]

const teams: List<Text> = ["alder", "birch", "cedar", "cobalt", "dynamo"]

// What has happened in a pairing since its last settled result.
type Ending = nothing | retest_due | submitted | disputed | voided

// `results` were each agreed or ruled, in that order.
data Meeting { vehicle: Entrant, charger: Entrant, results: List<Sheet>, ending: Ending }

fn Meeting.pair(self) -> Pair { Pair { vehicle: @vehicle.code, charger: @charger.code } }
fn Meeting.has(self, machine: Entrant) -> Bool { @vehicle == machine or @charger == machine }

fn Meeting.is_pass(self) -> Bool {
  @results.last() is some(sheet) and marks(sheet).all(it => it is :passed)
}

fn Meeting.is_unsettled(self) -> Bool { @ending is (:submitted | :disputed) }

fn Meeting.is_retest_due(self) -> Bool {
  not @results.is_empty() and @ending is (:retest_due | :voided)
}

fn Meeting.is_outdated(self) -> Bool {
  @results.last() is some(sheet)
    and sheet.builds != Builds { vehicle: @vehicle.builds, charger: @charger.builds }
}

fn Meeting.partner(self, machine: Entrant) -> Entrant {
  if @vehicle == machine { @charger } else { @vehicle }
}

fn Meeting.scores(self, step: Step, mark: Mark) -> Bool {
  @results.last() is some(sheet) and marks(sheet)[Int(step)] == mark
}

fn marks(sheet: Sheet) -> List<Mark> {
  [sheet.connected, sheet.authorized, sheet.powered, sheet.stopped, sheet.released]
}

// ## Drawing an event, and signing it

fn draw_event(seed: u32) -> (List<Meeting>, State) {
  var rng = random.new(seed), meetings = List<Meeting>(), db = State {}
  for Entrant { code, side, team, builds } in entrants {
    db.teams.put(team, Team { name: team, side })
    db.crew.put(team, team)
    db.machines.insert(code, Machine { team_id: team, plate: Nameplate { name: code } })
    for build in 1..builds {
      var tx = saved_state.fake_tx(team, Moment.epoch(), roles.Role.participant.rank())
      fixes.log(edit db, edit tx, Seen.of(fixes.Basis { code, build }), "Fix", "{code} {build + 1}")
    }
  }

  for charger in entrants.filter(it => it.side is :charger) {
    for vehicle in entrants.filter(it => it.side is :vehicle) {
      var results = List<Sheet>()
      for turn in 0..rng.below(3) {
        sheet = sheet_numbered(rng.below(6), "{vehicle.code} {charger.code} {turn}")
        builds = Builds {
          vehicle: 1 + rng.below(vehicle.builds),
          charger: 1 + rng.below(charger.builds),
        }

        results.push(Sheet { ..sheet, builds })
      }

      meeting = Meeting { vehicle, charger, results, ending: Ending.all[rng.below(5)] }
      sign_up_to_date(edit db, meeting, is_contested: rng.below(2) == 0)
      meetings.push(meeting)
    }
  }

  (meetings, db)
}

// There are few kinds, so that failures often repeat.
fn sheet_numbered(number: Int, notes: sheets.Notes) -> Sheet {
  match number {
    0 => sheets.ended_at(:authorized, notes)
    1 => sheets.ended_at(:powered, notes)
    2 => Sheet { ..clean_pass, powered: :failed, released: :failed, notes }
    else => Sheet { ..clean_pass, notes }
  }
}

fn sign_up_to_date(edit db: State, meeting: Meeting, is_contested: Bool) {
  (driver, operator, pair) = (meeting.vehicle.team, meeting.charger.team, meeting.pair())
  never_scores = sheets.ended_at(:powered, "This version never scores")
  for turn, sheet in meeting.results {
    if turn > 0 {
      _ = sign(edit db, operator, pair, :asked_for_retest("Fixed"))
    }

    if is_contested {
      _ = sign(edit db, driver, pair, :submitted(clean_pass))
      _ = sign(edit db, operator, pair, :disputed(never_scores))
      _ = sign(edit db, "rita", pair, :ruled(sheet))
    } else {
      version = sign(edit db, operator, pair, :submitted(sheet))
      _ = sign(edit db, driver, pair, :confirmed(version))
    }
  }

  if meeting.ending is :nothing { return }
  if not meeting.results.is_empty() { _ = sign(edit db, driver, pair, :asked_for_retest("Fixed")) }
  if meeting.ending is :retest_due { return }
  _ = sign(edit db, driver, pair, :submitted(never_scores))
  if meeting.ending is :submitted { return }
  _ = sign(edit db, operator, pair, :disputed(Sheet { ..clean_pass, notes: "It was fine" }))
  if meeting.ending is :voided { _ = sign(edit db, "rita", pair, :voided("Wrong bay")) }
}

// Returns the new entry's position.
fn sign(edit db: State, person: Str, pair: Pair, act: Act) -> Int {
  role = if person == "rita" { roles.Role.referee } else { :participant }
  var tx = saved_state.fake_tx(person, Moment.epoch(), role.rank())
  entries = access.history_of(db, access.signer(tx), pair) else panic("they're an outsider")
  pairings.sign(edit db, edit tx, Seen.of(Place { pair, entry_count: entries.size }), act)
  entries.size
}

// ## The plain answers

// How many partners a machine has passed with, and how many it has a score with.
fn points(meetings: [Meeting], machine: Entrant) -> (Int, Int) {
  own = meetings.filter(it => it.has(machine))
  (own.count(it => it.is_pass()), own.count(it => not it.results.is_empty()))
}

// Each row has a machine's code, its rank and its points.
fn table_for(meetings: [Meeting], side: Side) -> List<(Text, Int, (Int, Int))> {
  field = entrants.filter(it => it.side == side).map(it => (it.code, points(meetings, it)))
  best_first = field.sorted_by(((_, (passed, tested))) => (-passed, -tested))
  best_first.map(
    ((code, own)) => (code, Int(best_first.find_where(it => it.1 == own) else never) + 1, own)
  )
}

// The builds of this machine that these scores name, oldest first.
fn builds_in(scored: [Meeting], machine: Entrant) -> List<Int> {
  List.filled_by(machine.builds, i => i + 1).filter(build => scored.any(it => {
    named = it.results.last()?.builds else never
    build == if it.vehicle == machine { named.vehicle } else { named.charger }
  }))
}

fn row_of(standing: scoreboard.Standing) -> (Text, Int, (Int, Int)) {
  (standing.machine.code, standing.rank, (standing.passed, standing.tested))
}

test "the counts, the standings and the squares follow from each pairing's latest result" (
  seed: u32,
) {
  (meetings, db) = draw_event(seed)
  for person in teams + ["obi"] {
    board = scoreboard.board(fake_user(person), db)
    expect board.standings.map(row_of)
      == table_for(meetings, :vehicle) + table_for(meetings, :charger)
    expect board.counts == scoreboard.Counts {
      possible: meetings.size,
      tested: meetings.count(it => not it.results.is_empty()),
      passed: meetings.count(it => it.is_pass()),
      unsettled: meetings.count(it => it.is_unsettled()),
      retests_due: meetings.count(it => it.is_retest_due()),
    }

    cells = board.rows.flat_map(row => row.cells)
    for meeting in meetings {
      cell = cells.first_where(it => it.pair == meeting.pair()) else panic("a square is missing")
      is_insider = person == meeting.vehicle.team or person == meeting.charger.team
      expect (cell.progress.outcome is :passed) == meeting.is_pass()
      expect cell.progress.builds == meeting.results.last()?.builds
      expect cell.failed_steps
        == Step.all.filter(step => is_insider and meeting.scores(step, :failed))
      expect cell.needs_referee == (is_insider and meeting.ending is :disputed)
    }
  }
}

test "a team is shown each step that one of its machines has failed with two partners" (seed: u32) {
  (meetings, db) = draw_event(seed)
  for person in teams + ["obi"] {
    shown = faults.list(fake_user(person), db)
    var count = 0
    for machine in entrants.filter(it => it.team == person) {
      for step in Step.all {
        failures = meetings.filter(it => it.has(machine) and it.scores(step, :failed))
        if failures.size < 2 { continue }
        count += 1
        fault = shown.first_where(it => it.machine.code == machine.code and it.step == step)
          else panic("a fault is missing")
        expect fault.witnesses.map(it => it.pair) == failures.map(it => it.pair())
        for i, witness in fault.witnesses {
          partner = failures[i].partner(machine)
          expect witness.partner.code == partner.code
            and failures[i].results.last()?.notes == witness.notes
          expect witness.passes_elsewhere == (points(meetings, partner).0 > 0)
          expect witness.is_outdated == failures[i].is_outdated()
        }

        expect fault.awaits_retests
          == failures.all(it => it.is_outdated() and (it.is_retest_due() or it.is_unsettled()))

        passes = meetings.filter(it => it.has(machine) and it.scores(step, :passed))
        expect fault.passed_with == passes.map(it => it.partner(machine).code)

        (passed_on, failed_on) = (builds_in(passes, machine), builds_in(failures, machine))
        is_build = not passes.is_empty() and not passed_on.any(it => failed_on.has(it))
        works_elsewhere = failures.any(it => points(meetings, it.partner(machine)).0 > 0)
        expect match fault.advice {
          :change_of_build(change) =>
            is_build and (change.passed_on, change.failed_on) == (passed_on, failed_on)
          :partners => not passes.is_empty() and not is_build
          :machine => passes.is_empty() and works_elsewhere
          :either_side => passes.is_empty() and not works_elsewhere
        }
      }
    }

    expect shown.size == count
    (current, awaiting) =
      (shown.filter(it => not it.awaits_retests), shown.filter(it => it.awaits_retests))
    expect shown == current + awaiting
    for group in [current, awaiting] {
      sizes = group.map(it => it.witnesses.size)
      expect sizes == sizes.sorted().reversed()
    }
  }
}

test "a record has the team's own machines, and each pairing that it has signed in" (seed: u32) {
  (meetings, db) = draw_event(seed)
  for team in teams {
    record = records.of_team(fake_user(team), db, team)
    own = entrants.filter(it => it.team == team)
    expect record.machines.map(it => row_of(it.standing))
      == table_for(meetings, own[0].side).filter(row => own.any(it => it.code == row.0))
    for machine in own {
      page = record.machines.first_where(it => it.standing.machine.code == machine.code) else never
      expect page.fixes.map(it => (it.build.number, it.notes))
        == List.filled_by(machine.builds - 1, i => (i + 2, Text("{machine.code} {i + 2}")))
      begun = meetings.filter(
        it => it.has(machine)
          and (not it.results.is_empty() or it.ending is not (:nothing | :retest_due))
      )
      expect page.pairings.map(it => (it.pair, it.partner.code, it.details?.settled?.sheet))
        == begun.map(it => (it.pair(), it.partner(machine).code, it.results.last()))
    }
  }
}

// Every result is signed at the epoch, so a round that's published then counts them all as its own.
fn Meeting.is_still_to_run(self, published: Moment) -> Bool {
  if @results.is_empty() { return not @is_unsettled() }
  @is_retest_due() and published > Moment.epoch()
}

test "a vehicle is sent just when the bay is idle and the pair can run" (seed: u32) {
  (meetings, drawn) = draw_event(seed)
  var db = copy drawn, rng = random.new(seed), booked = List<Meeting>()
  for meeting in meetings {
    is_free = not booked.any(it => it.has(meeting.vehicle) or it.has(meeting.charger))
    if is_free and rng.below(6) == 0 { booked.push(meeting) }
  }

  published = Moment.epoch() + 1ms * rng.below(2)
  db.rounds.insert(1, Round { published, pairs: booked.map(it => it.pair()) })
  resting = entrants[rng.below(entrants.size)]
  _ = db.machines.update(resting.code, machine => { machine.is_ready = false })

  rank = roles.Role.organizer.rank()
  for charger in entrants.filter(it => it.side is :charger) {
    (own, replaced) =
      (meetings.filter(it => it.has(charger)), booked.first_where(it => it.has(charger)))
    is_idle = replaced?.is_still_to_run(published) else true
    allowed = own.filter(it => {
      is_idle
        and it.is_still_to_run(published)
        and not it.has(resting)
        and not booked.any(other => other.has(it.vehicle))
    })

    bay = bays.Bay { round: 1, charger: charger.code, vehicle: replaced?.vehicle.code }
    for meeting in own {
      var after = copy db, tx = saved_state.fake_tx("olga", published + 1m, rank)
      bays.send(edit after, edit tx, Seen.of(bay), meeting.vehicle.code) catch _ {
        expect not allowed.has(meeting)
        continue
      }

      kept = meetings.filter(it => if it.has(charger) { it == meeting } else { booked.has(it) })
      expect allowed.has(meeting)
        and after.rounds.get(1) == Round { published, pairs: kept.map(it => it.pair()) }
    }
  }
}
