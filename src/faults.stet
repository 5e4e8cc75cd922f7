// The failures that follow one machine from partner to partner.
import server/backend { User }
import ../share/sheets { Step }
import ../share/sides { Pair }
import ./access { Viewer }
import ./diagnosis { Evidence, Finding }
import ./history
import ./machines { ListedMachine }
import ./roles
import ./state { State }

// `passes_elsewhere` is on the public grid, so it tells nothing of another team's failures.
pub data Witness { pair: Pair, partner: ListedMachine, notes: Text, passes_elsewhere: Bool }

pub data Fault {
  machine: ListedMachine,
  step: Step,
  witnesses: List<Witness>,
  passed_with: List<Text>,
}

// Those with the most witnesses come first.
export query list(user: User, db: State) -> List<Fault> {
  // A fault is shown only to the officials, and to the team whose machine it follows.
  claim if succeeds { are_for(db, user, result) }

  viewer = access.viewer(user)
  known = findings(db, viewer)
  var found = List<Fault>()
  for machine in machines.all(db) {
    invariant are_for(db, user, found)

    if not access.may_see_team(db, viewer, machine.team_id) { continue }
    for step in Step.all {
      invariant are_for(db, user, found)

      evidence = diagnosis.evidence(known, machine.code, step)
      if evidence.follows_machine() { found.push(fault(db, known, machine, evidence)) }
    }
  }

  found.sorted_by(it => -Int(it.witnesses.size))
}

spec fn are_for(db: State, user: User, shown: [Fault]) -> Bool {
  roles.is_official(user.role) or every one in shown {
    db.machines.row(one.machine.code) is some(machine) and db.crew.row(user.id) == machine.team_id
  }
}

// The settled results whose details this person may see.
pub fn findings(db: State, viewer: Viewer) -> List<Finding> {
  db.histories.all().keys().filter_map(pair => {
    score = try history.status_of(try access.history_of(db, viewer, pair)).score
    some(Finding { pair, sheet: score.sheet })
  })
}

fn fault(db: State, known: [Finding], machine: ListedMachine, evidence: Evidence) -> Fault {
  witnesses = evidence.failed_with.map(partner => {
    finding = known.first_where(it => it.pair.has(machine.code) and it.pair.has(partner))
      else panic("the evidence came from these findings")
    Witness {
      pair: finding.pair,
      partner: machines.listed(db, partner),
      notes: finding.sheet.notes,
      passes_elsewhere: has_a_pass(db, partner),
    }
  })

  Fault { machine, step: evidence.step, witnesses, passed_with: evidence.passed_with }
}

fn has_a_pass(db: State, code: Str) -> Bool {
  db.histories.all()
    .keys()
    .any(pair => pair.has(code) and access.progress_of(db, pair).outcome is :passed)
}
