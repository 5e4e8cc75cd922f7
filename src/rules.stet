// How the saved event may change, with a function for each subject. `State.rules` runs them after
// every change, and each `proved require` has the prover show that no mutation can break that rule.
// How rows have to agree with one another is in `State.invariants`.
import server/private_rows { Private }
import server/saved_state { Tx }
import ../share/builds { Builds }
import ./history { Entry }
import ./moves
import ./roles
import ./state { State }

// ## Who changes what

pub fn event_rules(before: State, after: State, edit tx: Tx) {
  is_organizer = roles.is_organizer(tx.role)
  same_event = after.billing == before.billing and after.is_closed == before.is_closed
  kept_event = tx.keeps_rule("only an organizer changes the event", is_organizer or same_event)
  proved require kept_event

  same_rounds = after.rounds.all_changes(before.rounds, (_, _, _) => false)
  kept_rounds =
    tx.keeps_rule("only an organizer publishes or changes a round", is_organizer or same_rounds)
  proved require kept_rounds
}

pub fn team_rules(before: State, after: State, edit tx: Tx) {
  is_organizer = roles.is_organizer(tx.role)
  same_teams = after.teams.all_changes(before.teams, (_, _, _) => false)
  kept_teams = tx.keeps_rule("only an organizer changes the teams", is_organizer or same_teams)
  proved require kept_teams

  same_sides = after.teams.all_changes(before.teams, (_, was, now) => {
    was is none or now is none or was?.side == now?.side
  })

  kept_sides = tx.keeps_rule("a team never changes sides", same_sides)
  proved require kept_sides
}

pub fn machine_rules(before: State, after: State, edit tx: Tx) {
  is_organizer = roles.is_organizer(tx.role)
  only_readiness = after.machines.all_changes(before.machines, (code, was, now) => {
    was?.plate == now?.plate and before.works_on(tx.user_id, code)
  })

  kept_machines = tx.keeps_rule(
    "a team changes only whether its own machines are ready",
    is_organizer or only_readiness,
  )
  proved require kept_machines

  same_owners = after.machines.all_changes(before.machines, (_, was, now) => {
    was is none or now is none or was?.team_id == now?.team_id
  })

  kept_owners = tx.keeps_rule("a machine never changes teams", same_owners)
  proved require kept_owners
}

pub fn people_rules(before: State, after: State, edit tx: Tx) {
  is_organizer = roles.is_organizer(tx.role)
  only_own_name =
    after.names.all_changes(before.names, (member_id, _, _) => member_id == tx.user_id)
  tx.guard_rule(
    "only an official can set someone else's name",
    only_own_name or roles.is_official(tx.role),
  )

  // A referee may withdraw an invitation, which removes the person altogether.
  only_leavers =
    after.crew.all_changes(before.crew, (id, _, now) => now is none and not after.names.has(id))
  kept_crew =
    tx.keeps_rule("only an organizer decides who is on a team", is_organizer or only_leavers)
  proved require kept_crew

  own_application = after.applications.all_changes(
    before.applications,
    (id, _, now) => now is none or id == tx.user_id,
  )
  tx.guard_rule("nobody applies for someone else", own_application)
}

// ## Closing

// Together, these cover all that a team's record prints.
pub fn closing_rules(before: State, after: State, edit tx: Tx) {
  is_unchanged = after.billing == before.billing
    and after.is_sample == before.is_sample
    and after.teams.all_changes(before.teams, (_, _, _) => false)
    and after.machines.all_changes(before.machines, (_, was, now) => was?.plate == now?.plate)
    and after.fix_names.all_changes(before.fix_names, (_, _, _) => false)
    and after.fixes.all_changes(before.fixes, (_, _, _) => false)

  kept_final = tx.keeps_rule(
    "the heading, the teams, the machines and their fixes stay as they are while the event is closed",
    not before.is_closed or is_unchanged,
  )
  proved require kept_final

  same_histories = after.histories.all_changes(before.histories, (_, _, _) => false)
  kept_closed = tx.keeps_rule(
    "nothing is signed while the event is closed",
    not before.is_closed or same_histories,
  )
  proved require kept_closed

  // A record prints each of these names as it is now.
  keeps_signers = not before.is_closed
    or after.names.all_changes(
      before.names,
      (id, was, _) => was is none or not has_signed(after, id),
    )
  tx.guard_rule("nobody who has signed is renamed while the event is closed", keeps_signers)

  keeps_loggers = not before.is_closed
    or after.names.all_changes(
      before.names,
      (id, was, _) => was is none or not has_logged(after, id),
    )
  tx.guard_rule("nobody who has logged a fix is renamed while the event is closed", keeps_loggers)
}

fn has_signed(db: State, person: Str) -> Bool {
  db.histories.all().values().any(stored => opened(stored).any(it => it.person == person))
}

fn has_logged(db: State, person: Str) -> Bool {
  db.fixes.all().values().any(stored => opened(stored).person == person)
}

// ## The sample

pub fn sample_rules(before: State, after: State, edit tx: Tx) {
  is_clean_swap = roles.is_organizer(tx.role)
    and if after.is_sample { before.is_empty() } else { after.is_empty() }
  kept_apart = tx.keeps_rule(
    "the sample never mixes with a real event",
    not swaps_sample(before, after) or is_clean_swap,
  )
  proved require kept_apart

  // Whatever is in the sample is deleted with it. This isn't in `State.invariants`, since a sample
  // that an earlier release saved may have additions.
  enters_nothing = after.teams.all_changes(before.teams, (_, was, _) => was is not none)
    and after.machines.all_changes(before.machines, (_, was, _) => was is not none)

  kept_sample = tx.keeps_rule(
    "no team or machine is entered into the sample",
    not before.is_sample or enters_nothing,
  )
  proved require kept_sample
}

pub fn swaps_sample(before: State, after: State) -> Bool { after.is_sample != before.is_sample }

// ## Histories and signatures

pub fn history_rules(before: State, after: State, edit tx: Tx) {
  only_grows = after.histories.all_changes(before.histories, (_, was, now) => {
    (earlier, later) = (was else return true, now else return false)
    continues(opened(later), opened(earlier))
  })

  kept_histories = tx.keeps_rule("nothing in a history is changed or removed", only_grows)
  proved require kept_histories
}

fn continues(entries: [Entry], earlier: [Entry]) -> Bool {
  entries.size >= earlier.size and entries[..earlier.size] == earlier
}

// A change adds just one entry to a history, so these are about its last.
pub fn signature_rules(before: State, after: State, edit tx: Tx) {
  is_genuine = after.histories.all_changes(before.histories, (pair, was, now) => {
    entries = opened(now else return true)
    old_count = if was is some(earlier) { opened(earlier).size } else { 0 }
    entries.size == old_count + 1 and before.may_sign(tx, pair, entries[old_count])
  })

  kept_signatures = tx.keeps_rule("people sign only as themselves, for their own team", is_genuine)
  proved require kept_signatures

  is_in_turn = after.histories.all_changes(before.histories, (_, _, now) => {
    entries = opened(now else return true)
    entries.last() is some(entry) and moves.refusal(entries[..entries.size - 1], entry) is none
  })

  kept_turns = tx.keeps_rule("nobody signs out of turn", is_in_turn)
  proved require kept_turns

  // Otherwise a result could come to be credited to a fix that's logged later.
  names_real_builds = after.histories.all_changes(before.histories, (pair, _, now) => {
    entries = opened(now else return true)
    Builds { vehicle, charger } = entries.last()?.act.sheet()?.builds else return true
    1 <= vehicle <= before.latest_build(pair.vehicle)
      and 1 <= charger <= before.latest_build(pair.charger)
  })

  kept_real_builds =
    tx.keeps_rule("a version or a ruling names only builds that exist", names_real_builds)
  proved require kept_real_builds
}

// ## Fixes

pub fn fix_rules(before: State, after: State, edit tx: Tx) {
  only_adds_builds = after.fix_names.all_changes(before.fix_names, (code, was, now) => {
    (earlier, later) = (was else [], now else return false)
    later.size == earlier.size + 1
      and later[..earlier.size] == earlier
      and after.fixes.has((code, later.size + 1))
  })

  kept_builds =
    tx.keeps_rule("a build comes with a fix, and is never renamed or removed", only_adds_builds)
  proved require kept_builds

  only_adds_own_fixes = after.fixes.all_changes(before.fixes, ((code, build), was, now) => {
    fix = opened(now else return false)
    was is none
      and before.latest_build(code) < build <= after.latest_build(code)
      and before.works_on(tx.user_id, code)
      and fix.person == tx.user_id
      and fix.at == tx.now
  })

  kept_fixes = tx.keeps_rule(
    "people log fixes only as themselves, for their own team, and none is changed or removed",
    only_adds_own_fixes,
  )
  proved require kept_fixes
}

// ## Opening a private row

// This doesn't ask who is looking, so main.stet has the compiler refuse any way here but through
// `State.rules`.
fn opened<T>(stored: Private<T>) -> read T {
  from stored

  stored.read(private_rows.read_as(stored.owner)) else never
}
