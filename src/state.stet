// What the server saves. Rows are held in memory, and each change is synced to a log on disk before
// the reply is sent. rules.stet says how they may change.
import json { Json }
import server/members
import server/private_rows { Private }
import server/saved_state
import server/store
import ../share/builds { Build, as_entered }
import ../share/progress { Progress }
import ../share/sides { Pair, Side }
import ./history { Entry }
import ./roles { Role }
import ./rules

// A form shows the message that follows each `where`.
pub type UserName = Text
  where not it.is_blank() and it.char_count() <= 100, "Enter a name of up to 100 characters."

pub type Name = Text
  where not it.is_blank() and it.char_count() <= 40, "Enter a name of up to 40 characters."

pub type Caption = Text where it.char_count() <= 40, "Keep this to 40 characters."

// What heads the scoreboard and each team's record.
pub data Billing { name: Name = "Charging Test Day", venue: Caption = "", dates: Caption = "" }

pub Billing is Json

pub data Team { name: Name, side: Side }

// Only a charger has a bay, since the vehicles drive from one to the next.
pub data Nameplate { name: Name, rating: Caption = "", bay: Caption = "" }

// A machine that isn't ready, as when it's being repaired, is left out of new rounds.
pub data Machine { team_id: Text, plate: Nameplate, is_ready: Bool = true }

pub type FixNotes = Text
  where not it.is_blank() and it.char_count() <= 2_000, "Enter notes of up to 2,000 characters."

// The part of a fix that's only for its team and the officials.
pub data Fix { person: Text, at: Moment, notes: FixNotes }

pub data Round { published: Moment, pairs: List<Pair> } where sides.can_run_together(pairs)

// Whether this round has the pair, and it has yet to report.
pub fn Round.awaits(self, pair: Pair, progress: Progress) -> Bool {
  @pairs.has(pair) and progress.is_awaited(@published)
}

pub type State {
  pub billing: Billing = Billing {},
  pub is_closed: Bool = false,
  pub is_sample: Bool = false,

  // By user id. Show these to others, and not email addresses.
  pub names: store.Table<Text, UserName> = store.Table(),
  pub teams: store.Table<Text, Team> = store.Table(),         // by id
  pub machines: store.Table<Text, Machine> = store.Table(),   // by code
  pub crew: store.Table<Text, Text> = store.Table(),          // a team's id, by user id
  pub applications: store.Table<Text, Text> = store.Table(),  // the same, for those who've asked
  pub vehicles_entered: Int = 0,
  pub chargers_entered: Int = 0,
  pub rounds: store.Table<Int, Round> = store.Table(),  // by number, from 1

  // These hold every failure's details, so only access.stet and the rules can look inside them.
  pub histories: store.Table<Pair, Private<List<Entry>>> = store.Table(),

  // Everyone sees the names of a machine's fixes, which are those of its builds from 2 on. The
  // rest may tell of several partners' failures, so it's guarded as the histories are.
  pub fix_names: store.Table<Text, List<Name>> = store.Table(),       // by code
  pub fixes: store.Table<(Text, Int), Private<Fix>> = store.Table(),  // by code and build
}

pub State is store.Tables

pub const database = saved_state.Database<State>.new()

// Users sign in with an email address that they've shown is theirs. Their session is in a cookie.
pub const store_options: saved_state.Options = saved_state.Options {
  members: members.Options {
    token_transport: :cookie,
    names: :confirmed_emails,
    // This lets an organizer who leaves be removed by another.
    top_role: Role.organizer.rank(),
  },
}

pub State is saved_state.Stored {
  keeps_members = true
  keeps_jobs = true
  staff_role = Role.referee.rank()  // The lowest rank for an export that takes `Staff`.

  // This runs after every change, whichever mutation made it. If a rule is broken, nothing is
  // saved.
  fn rules(before: State, after: State, edit tx: saved_state.Tx) {
    // A new table won't compile until it's listed here, which is the moment to give it a rule.
    State {
      billing: _,
      is_closed: _,
      is_sample: _,
      names: _,
      teams: _,
      machines: _,
      crew: _,
      applications: _,
      rounds: _,
      histories: _,
      fix_names: _,
      fixes: _,
      vehicles_entered: _,
      chargers_entered: _,
    } = after

    rules.event_rules(before, after, edit tx)
    rules.team_rules(before, after, edit tx)
    rules.machine_rules(before, after, edit tx)
    rules.people_rules(before, after, edit tx)
    rules.closing_rules(before, after, edit tx)
    rules.sample_rules(before, after, edit tx)

    // Loading the sample brings made-up signatures and a fix, and clearing it removes them.
    if not rules.swaps_sample(before, after) {
      rules.history_rules(before, after, edit tx)
      rules.signature_rules(before, after, edit tx)
      rules.fix_rules(before, after, edit tx)
    }

    // A function only passes its helpers' `proved require` lines on to its callers if it has one
    // of its own. With this, each mutation has to prove them.
    proved require true
  }

  fn invariants(before: State, after: State, edit checks: saved_state.Checks) {
    State { teams, machines, histories, rounds, .. } = after
    has_team = machines.all_new_values(before.machines, it => it.team_id, id => teams.has(id))
    checks.guard_rule("a machine's team exists", has_team)

    left_nothing =
      teams.all_changes(before.teams, (id, _, _) => teams.has(id) or not after.has_machines(id))
    checks.guard_rule("a team that has machines isn't removed", left_nothing)

    has_machines =
      histories.all_changes(before.histories, (pair, _, now) => now is none or after.has_pair(pair))
    checks.guard_rule("a history is that of a vehicle and a charger", has_machines)

    // Otherwise a machine could be one pair's vehicle and another's charger.
    has_pairs = rounds.all_new_values(
      before.rounds,
      it => it.pairs,
      pairs => pairs.all(it => after.has_pair(it)),
    )
    checks.guard_rule("a round pairs vehicles with chargers", has_pairs)

    left_no_record = machines.all_changes(
      before.machines,
      (code, _, _) => machines.has(code) or not after.is_on_record(code),
    )
    checks.guard_rule("a machine that's on record isn't removed", left_no_record)
  }
}

pub fn State.is_empty(self) -> Bool {
  @teams.size() == 0 and @histories.size() == 0 and @fix_names.size() == 0 and @fixes.size() == 0
}

pub fn State.current_round(self) -> Round? { @rounds.get(@rounds.size()) }

pub fn State.has_machines(self, team_id: Str) -> Bool {
  @machines.all().values().any(machine => machine.team_id == team_id)
}

// Whether this person is on the team that has this machine.
pub fn State.works_on(self, person: Str, code: Str) -> Bool {
  // The rules and the mutations both call this, so no rule's proof would notice a mistake in it.
  claim result == (@crew.get(person) is some(team_id) and @machines.get(code)?.team_id == team_id)

  @machines.get(code) is some(machine) and @crew.get(person) == machine.team_id
}

// The side that this person's team is on in a pairing, if it's one of the two.
pub fn State.side_of(self, person: Str, pair: Pair) -> Side? {
  if @works_on(person, pair.vehicle) { return :vehicle }
  if @works_on(person, pair.charger) { :charger } else { none }
}

pub fn State.has_pair(self, pair: Pair) -> Bool {
  @side_of_machine(pair.vehicle) == :vehicle and @side_of_machine(pair.charger) == :charger
}

fn State.side_of_machine(self, code: Str) -> Side? {
  @teams.get((try @machines.get(code)).team_id)?.side
}

pub fn State.is_on_record(self, code: Str) -> Bool {
  @fix_names.has(code)
    or @histories.all().keys().any(pair => pair.has(code))
    or @rounds.all().values().any(round => round.pairs.any(pair => pair.has(code)))
}

// A history has two teams, so its owner is the pairing, and access.stet says who belongs to that.
pub fn State.put_history(edit self, pair: Pair, take entries: List<Entry>) {
  @histories.put(pair, Private("{pair.vehicle}/{pair.charger}", entries))
}

pub fn State.latest_build(self, code: Str) -> Int {
  // The rules and the mutations both call this, so no rule's proof would notice a mistake in it.
  claim result == if @fix_names.row(code) is some(names) { names.size + 1 } else { 1 }

  1 + (@fix_names.read(code, names => Int(names.size)) else 0)
}

pub fn State.builds_of(self, code: Str) -> List<Build> { numbered(@fix_names.get(code) else []) }

pub fn State.add_fix(edit self, code: Str, team_id: Str, name: Name, take fix: Fix) {
  var names = @fix_names.get(code) else []
  names.push(name)
  @fixes.insert((code, names.size + 1), Private(team_id, fix))
  @fix_names.put(code, names)
}

pub fn State.may_sign(self, tx: saved_state.Tx, pair: Pair, entry: Entry) -> Bool {
  (has_vehicle, has_charger) =
    (@works_on(tx.user_id, pair.vehicle), @works_on(tx.user_id, pair.charger))
  has_standing = match entry.side {
    some(:vehicle) => has_vehicle
    some(:charger) => has_charger
    none => roles.is_official(tx.role) and not has_vehicle and not has_charger
  }

  has_standing and entry.person == tx.user_id and entry.at == tx.now
}

// The oldest comes first.
fn numbered(fix_names: [Name]) -> List<Build> {
  [as_entered] + List.filled_by(fix_names.size, i => Build { number: i + 2, name: fix_names[i] })
}
