// The rules about who and what is entered in the event. `State.rules` runs them after every change.
import server/saved_state { Tx }
import ./roles
import ./state { State }

pub fn event_rules(before: State, after: State, edit tx: Tx) {
  is_organizer = roles.is_organizer(tx.role)
  same_event = after.billing == before.billing and after.is_closed == before.is_closed
  kept_event = tx.keeps_rule("only an organizer changes the event", is_organizer or same_event)
  proved require kept_event

  same_rounds = after.rounds.all_changes(before.rounds, (_, _, _) => false)
  kept_rounds =
    tx.keeps_rule("only an organizer publishes or changes a round", is_organizer or same_rounds)
  proved require kept_rounds
}

pub fn team_rules(before: State, after: State, edit tx: Tx) {
  is_organizer = roles.is_organizer(tx.role)
  same_teams = after.teams.all_changes(before.teams, (_, _, _) => false)
  kept_teams = tx.keeps_rule("only an organizer changes the teams", is_organizer or same_teams)
  proved require kept_teams

  same_sides = after.teams.all_changes(before.teams, (_, was, now) => {
    was is none or now is none or was?.side == now?.side
  })

  kept_sides = tx.keeps_rule("a team never changes sides", same_sides)
  proved require kept_sides
}

pub fn machine_rules(before: State, after: State, edit tx: Tx) {
  is_organizer = roles.is_organizer(tx.role)
  only_readiness = after.machines.all_changes(before.machines, (code, was, now) => {
    was?.plate == now?.plate and before.works_on(tx.user_id, code)
  })

  kept_machines = tx.keeps_rule(
    "a team changes only whether its own machines are ready",
    is_organizer or only_readiness,
  )
  proved require kept_machines

  same_owners = after.machines.all_changes(before.machines, (_, was, now) => {
    was is none or now is none or was?.team_id == now?.team_id
  })

  kept_owners = tx.keeps_rule("a machine never changes teams", same_owners)
  proved require kept_owners
}

// With the rules about signatures in `State.rules`, this covers all that a team's record prints.
pub fn closing_rules(before: State, after: State, edit tx: Tx) {
  is_unchanged = after.billing == before.billing
    and after.is_sample == before.is_sample
    and after.teams.all_changes(before.teams, (_, _, _) => false)
    and after.machines.all_changes(before.machines, (_, was, now) => was?.plate == now?.plate)
    and after.fix_names.all_changes(before.fix_names, (_, _, _) => false)
    and after.fixes.all_changes(before.fixes, (_, _, _) => false)

  kept_final = tx.keeps_rule(
    "the heading, the teams, the machines and their fixes stay as they are while the event is closed",
    not before.is_closed or is_unchanged,
  )
  proved require kept_final
}

// Whatever is in the sample is deleted with it. This isn't in `State.invariants`, since a sample
// that an earlier release saved may have additions.
pub fn sample_rules(before: State, after: State, edit tx: Tx) {
  enters_nothing = after.teams.all_changes(before.teams, (_, was, _) => was is not none)
    and after.machines.all_changes(before.machines, (_, was, _) => was is not none)

  kept_sample = tx.keeps_rule(
    "no team or machine is entered into the sample",
    not before.is_sample or enters_nothing,
  )
  proved require kept_sample
}

pub fn people_rules(before: State, after: State, edit tx: Tx) {
  is_organizer = roles.is_organizer(tx.role)
  only_own_name =
    after.names.all_changes(before.names, (member_id, _, _) => member_id == tx.user_id)
  tx.guard_rule(
    "only an official can set someone else's name",
    only_own_name or roles.is_official(tx.role),
  )

  // A referee may withdraw an invitation, which removes the person altogether.
  only_leavers =
    after.crew.all_changes(before.crew, (id, _, now) => now is none and not after.names.has(id))
  kept_crew =
    tx.keeps_rule("only an organizer decides who is on a team", is_organizer or only_leavers)
  proved require kept_crew

  own_application = after.applications.all_changes(
    before.applications,
    (id, _, now) => now is none or id == tx.user_id,
  )
  tx.guard_rule("nobody applies for someone else", own_application)
}
