// What the server saves, and the rules that it follows. Rows are held in memory, and each change is
// synced to a log on disk before the reply is sent.
import json { Json }
import server/members
import server/private_rows { Private }
import server/saved_state
import server/store
import ../share/builds { Build, Builds, as_entered }
import ../share/progress { Progress }
import ../share/sides { Pair, Side }
import ./entry_rules
import ./history { Entry }
import ./moves
import ./roles { Role }

// A form shows the message that follows each `where`.
pub type UserName = Text
  where not it.is_blank() and it.char_count() <= 100, "Enter a name of up to 100 characters."

pub type Name = Text
  where not it.is_blank() and it.char_count() <= 40, "Enter a name of up to 40 characters."

pub type Caption = Text where it.char_count() <= 40, "Keep this to 40 characters."

// What heads the scoreboard and each team's record.
pub data Billing { name: Name = "Charging Test Day", venue: Caption = "", dates: Caption = "" }

pub Billing is Json

pub data Team { name: Name, side: Side }

// Only a charger has a bay, since the vehicles drive from one to the next.
pub data Nameplate { name: Name, rating: Caption = "", bay: Caption = "" }

// A machine that isn't ready, as when it's being repaired, is left out of new rounds.
pub data Machine { team_id: Text, plate: Nameplate, is_ready: Bool = true }

pub type FixNotes = Text
  where not it.is_blank() and it.char_count() <= 2_000, "Enter notes of up to 2,000 characters."

// The part of a fix that's only for its team and the officials.
pub data Fix { person: Text, at: Moment, notes: FixNotes }

pub data Round { published: Moment, pairs: List<Pair> } where sides.can_run_together(pairs)

// Whether this round has the pair, and it has yet to report.
pub fn Round.awaits(self, pair: Pair, progress: Progress) -> Bool {
  @pairs.has(pair) and progress.is_awaited(@published)
}

pub type State {
  pub billing: Billing = Billing {},
  pub is_closed: Bool = false,
  pub is_sample: Bool = false,

  // By user id. Show these to others, and not email addresses.
  pub names: store.Table<Text, UserName> = store.Table(),
  pub teams: store.Table<Text, Team> = store.Table(),         // by id
  pub machines: store.Table<Text, Machine> = store.Table(),   // by code
  pub crew: store.Table<Text, Text> = store.Table(),          // a team's id, by user id
  pub applications: store.Table<Text, Text> = store.Table(),  // the same, for those who've asked
  pub vehicles_entered: Int = 0,
  pub chargers_entered: Int = 0,
  pub rounds: store.Table<Int, Round> = store.Table(),  // by number, from 1

  // These hold every failure's details, so only access.stet and the rules can look inside them.
  pub histories: store.Table<Pair, Private<List<Entry>>> = store.Table(),

  // Everyone sees the names of a machine's fixes, which are those of its builds from 2 on. The
  // rest may tell of several partners' failures, so it's guarded as the histories are.
  pub fix_names: store.Table<Text, List<Name>> = store.Table(),       // by code
  pub fixes: store.Table<(Text, Int), Private<Fix>> = store.Table(),  // by code and build
}

pub State is store.Tables

pub const database = saved_state.Database<State>.new()

// Users sign in with an email address that they've shown is theirs. Their session is in a cookie.
pub const store_options: saved_state.Options = saved_state.Options {
  members: members.Options {
    token_transport: :cookie,
    names: :confirmed_emails,
    // This lets an organizer who leaves be removed by another.
    top_role: Role.organizer.rank(),
  },
}

pub State is saved_state.Stored {
  keeps_members = true
  keeps_jobs = true
  staff_role = Role.referee.rank()  // The lowest rank for an export that takes `Staff`.

  // This runs after every change, whichever mutation made it. If a rule is broken, nothing is
  // saved. Each `proved require` has the prover show that no mutation can break that rule.
  fn rules(before: State, after: State, edit tx: saved_state.Tx) {
    // A new table won't compile until it's listed here, which is the moment to give it a rule.
    State {
      billing: _,
      is_closed: _,
      is_sample,
      names,
      teams: _,
      machines: _,
      crew: _,
      applications: _,
      rounds: _,
      histories,
      fix_names,
      fixes,
      vehicles_entered: _,
      chargers_entered: _,
    } = after

    entry_rules.event_rules(before, after, edit tx)
    entry_rules.team_rules(before, after, edit tx)
    entry_rules.machine_rules(before, after, edit tx)
    entry_rules.closing_rules(before, after, edit tx)
    entry_rules.sample_rules(before, after, edit tx)
    entry_rules.people_rules(before, after, edit tx)

    // Loading the sample brings made-up signatures and a fix, and clearing it removes them.
    swaps_sample = is_sample != before.is_sample
    is_clean_swap = roles.is_organizer(tx.role)
      and if is_sample { before.is_empty() } else { after.is_empty() }
    kept_apart =
      tx.keeps_rule("the sample never mixes with a real event", not swaps_sample or is_clean_swap)
    proved require kept_apart

    // The rules about histories and fixes stay in this function, since no helper may look inside
    // one.
    only_grows = histories.all_changes(before.histories, (_, was, now) => {
      (earlier, later) = (was else return true, now else return false)
      old_entries = earlier.read(private_rows.read_as(earlier.owner)) else return true
      later.read(private_rows.read_as(later.owner)) is some(entries)
        and continues(entries, old_entries)
    })

    kept_histories =
      tx.keeps_rule("nothing in a history is changed or removed", swaps_sample or only_grows)
    proved require kept_histories

    is_genuine = histories.all_changes(before.histories, (pair, was, now) => {
      later = now else return true
      entries = later.read(private_rows.read_as(later.owner)) else return false
      old_count = if was is some(earlier) {
        earlier.read(private_rows.read_as(earlier.owner))?.size else 0
      } else {
        0
      }

      entries.size == old_count + 1 and before.may_sign(tx, pair, entries[old_count])
    })

    kept_signatures = tx.keeps_rule(
      "people sign only as themselves, for their own team",
      swaps_sample or is_genuine,
    )
    proved require kept_signatures

    same_histories = histories.all_changes(before.histories, (_, _, _) => false)
    kept_closed = tx.keeps_rule(
      "nothing is signed while the event is closed",
      not before.is_closed or same_histories,
    )
    proved require kept_closed

    // A record prints each of these names as it is now.
    keeps_signers = not before.is_closed or names.all_changes(before.names, (id, was, _) => {
      was is none or histories.all().values().all(stored => {
        stored.read(private_rows.read_as(stored.owner)) is some(entries)
          and entries.all(it => it.person != id)
      })
    })

    tx.guard_rule("nobody who has signed is renamed while the event is closed", keeps_signers)

    keeps_loggers = not before.is_closed or names.all_changes(before.names, (id, was, _) => {
      was is none or fixes.all().values().all(stored => {
        stored.read(private_rows.read_as(stored.owner))?.person != id
      })
    })

    tx.guard_rule("nobody who has logged a fix is renamed while the event is closed", keeps_loggers)

    is_in_turn = histories.all_changes(before.histories, (_, _, now) => {
      later = now else return true
      entries = later.read(private_rows.read_as(later.owner)) else return false
      entries.last() is some(entry) and moves.refusal(entries[..entries.size - 1], entry) is none
    })

    kept_turns = tx.keeps_rule("nobody signs out of turn", swaps_sample or is_in_turn)
    proved require kept_turns

    // Otherwise a result could come to be credited to a fix that's logged later.
    names_real_builds = histories.all_changes(before.histories, (pair, _, now) => {
      later = now else return true
      entries = later.read(private_rows.read_as(later.owner)) else return false
      Builds { vehicle, charger } = entries.last()?.act.sheet()?.builds else return true
      1 <= vehicle <= before.latest_build(pair.vehicle)
        and 1 <= charger <= before.latest_build(pair.charger)
    })

    kept_real_builds = tx.keeps_rule(
      "a version or a ruling names only builds that exist",
      swaps_sample or names_real_builds,
    )
    proved require kept_real_builds

    only_adds_builds = fix_names.all_changes(before.fix_names, (code, was, now) => {
      (earlier, later) = (was else [], now else return false)
      later.size == earlier.size + 1
        and later[..earlier.size] == earlier
        and fixes.has((code, later.size + 1))
    })

    kept_builds = tx.keeps_rule(
      "a build comes with a fix, and is never renamed or removed",
      swaps_sample or only_adds_builds,
    )
    proved require kept_builds

    only_adds_own_fixes = fixes.all_changes(before.fixes, ((code, build), was, now) => {
      stored = now else return false
      fix = stored.read(private_rows.read_as(stored.owner)) else return false
      was is none
        and before.latest_build(code) < build <= after.latest_build(code)
        and before.works_on(tx.user_id, code)
        and fix.person == tx.user_id
        and fix.at == tx.now
    })

    kept_fixes = tx.keeps_rule(
      "people log fixes only as themselves, for their own team, and none is changed or removed",
      swaps_sample or only_adds_own_fixes,
    )
    proved require kept_fixes
  }

  fn invariants(before: State, after: State, edit checks: saved_state.Checks) {
    State { teams, machines, histories, rounds, .. } = after
    has_team = machines.all_new_values(before.machines, it => it.team_id, id => teams.has(id))
    checks.guard_rule("a machine's team exists", has_team)

    left_nothing =
      teams.all_changes(before.teams, (id, _, _) => teams.has(id) or not after.has_machines(id))
    checks.guard_rule("a team that has machines isn't removed", left_nothing)

    has_machines =
      histories.all_changes(before.histories, (pair, _, now) => now is none or after.has_pair(pair))
    checks.guard_rule("a history is that of a vehicle and a charger", has_machines)

    // Otherwise a machine could be one pair's vehicle and another's charger.
    has_pairs = rounds.all_new_values(
      before.rounds,
      it => it.pairs,
      pairs => pairs.all(it => after.has_pair(it)),
    )
    checks.guard_rule("a round pairs vehicles with chargers", has_pairs)

    left_no_record = machines.all_changes(
      before.machines,
      (code, _, _) => machines.has(code) or not after.is_on_record(code),
    )
    checks.guard_rule("a machine that's on record isn't removed", left_no_record)
  }
}

pub fn State.is_empty(self) -> Bool {
  @teams.size() == 0 and @histories.size() == 0 and @fix_names.size() == 0 and @fixes.size() == 0
}

pub fn State.current_round(self) -> Round? { @rounds.get(@rounds.size()) }

pub fn State.has_machines(self, team_id: Str) -> Bool {
  @machines.all().values().any(machine => machine.team_id == team_id)
}

// Whether this person is on the team that has this machine.
pub fn State.works_on(self, person: Str, code: Str) -> Bool {
  // The rules and the mutations both call this, so no rule's proof would notice a mistake in it.
  claim result == (@crew.get(person) is some(team_id) and @machines.get(code)?.team_id == team_id)

  @machines.get(code) is some(machine) and @crew.get(person) == machine.team_id
}

// The side that this person's team is on in a pairing, if it's one of the two.
pub fn State.side_of(self, person: Str, pair: Pair) -> Side? {
  if @works_on(person, pair.vehicle) { return :vehicle }
  if @works_on(person, pair.charger) { :charger } else { none }
}

pub fn State.has_pair(self, pair: Pair) -> Bool {
  @side_of_machine(pair.vehicle) == :vehicle and @side_of_machine(pair.charger) == :charger
}

fn State.side_of_machine(self, code: Str) -> Side? {
  @teams.get((try @machines.get(code)).team_id)?.side
}

pub fn State.is_on_record(self, code: Str) -> Bool {
  @fix_names.has(code)
    or @histories.all().keys().any(pair => pair.has(code))
    or @rounds.all().values().any(round => round.pairs.any(pair => pair.has(code)))
}

// A history has two teams, so its owner is the pairing, and access.stet says who belongs to that.
pub fn State.put_history(edit self, pair: Pair, take entries: List<Entry>) {
  @histories.put(pair, Private("{pair.vehicle}/{pair.charger}", entries))
}

pub fn State.latest_build(self, code: Str) -> Int {
  // The rules and the mutations both call this, so no rule's proof would notice a mistake in it.
  claim result == if @fix_names.row(code) is some(names) { names.size + 1 } else { 1 }

  1 + (@fix_names.read(code, names => Int(names.size)) else 0)
}

pub fn State.builds_of(self, code: Str) -> List<Build> { numbered(@fix_names.get(code) else []) }

pub fn State.add_fix(edit self, code: Str, team_id: Str, name: Name, take fix: Fix) {
  var names = @fix_names.get(code) else []
  names.push(name)
  @fixes.insert((code, names.size + 1), Private(team_id, fix))
  @fix_names.put(code, names)
}

pub fn State.may_sign(self, tx: saved_state.Tx, pair: Pair, entry: Entry) -> Bool {
  (has_vehicle, has_charger) =
    (@works_on(tx.user_id, pair.vehicle), @works_on(tx.user_id, pair.charger))
  has_standing = match entry.side {
    some(:vehicle) => has_vehicle
    some(:charger) => has_charger
    none => roles.is_official(tx.role) and not has_vehicle and not has_charger
  }

  has_standing and entry.person == tx.user_id and entry.at == tx.now
}

// The oldest comes first.
fn numbered(fix_names: [Name]) -> List<Build> {
  [as_entered] + List.filled_by(fix_names.size, i => Build { number: i + 2, name: fix_names[i] })
}

fn continues(entries: [Entry], earlier: [Entry]) -> Bool {
  entries.size >= earlier.size and entries[..earlier.size] == earlier
}
