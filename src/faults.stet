// The failures that follow one machine from partner to partner.
import server/backend { User }
import ../share/sheets { Step }
import ../share/sides { Pair }
import ./access { Viewer }
import ./diagnosis { Advice, Evidence, Finding }
import ./fixtures { Fixture }
import ./history
import ./lists
import ./machines { ListedMachine }
import ./roles
import ./state { State }

// `passes_elsewhere` is on the public grid, so it tells nothing of another team's failures.
pub data Witness {
  pair: Pair,
  partner: ListedMachine,
  notes: Text,
  passes_elsewhere: Bool,
  is_outdated: Bool,
  has_retest: Bool,  // One is due, or is being signed.
}

pub data Fault {
  machine: ListedMachine,
  step: Step,
  witnesses: List<Witness>,
  passed_with: List<Text>,
  advice: Advice,
  awaits_retests: Bool,  // Each of its failures is outdated, and has a retest.
}

// Those that await retests come last. Otherwise, those with the most witnesses come first.
export query list(user: User, db: State) -> List<Fault> {
  // A fault is shown only to the officials, and to the team whose machine it follows.
  claim if succeeds { are_for(db, user, result) }

  viewer = access.viewer(user)
  suspects = watched(db, viewer)
  faults_of(suspects, findings(db, viewer), fixtures.all(db))
}

fn watched(db: State, viewer: Viewer) -> List<ListedMachine> {
  claim if succeeds {
    every one in result {
      db.machines.row(one.code) is some(machine)
        and access.may_see_team(db, viewer, machine.team_id)
    }
  }

  machines.all(db).filter(machine => access.may_see_team(db, viewer, machine.team_id))
}

fn faults_of(suspects: [ListedMachine], known: [Finding], grid: [Fixture]) -> List<Fault> {
  claim every shown in result { suspects.has(shown.machine) }

  var found = List<Fault>()
  for machine in suspects {
    for step in Step.all {
      evidence = diagnosis.evidence(known, machine.side, machine.code, step)
      if evidence.follows_machine() { found.push(fault(grid, machine, evidence)) }
    }
  }

  found.sorted_by(it => (it.awaits_retests, -Int(it.witnesses.size)))
}

spec fn are_for(db: State, user: User, shown: [Fault]) -> Bool {
  roles.is_official(user.role) or every one in shown {
    db.machines.row(one.machine.code) is some(machine) and db.crew.row(user.id) == machine.team_id
  }
}

// The settled results whose details this person may see. This goes through every pair, and not the
// saved histories, so that privacy.stet can prove that it makes no difference which ones exist.
fn findings(db: State, viewer: Viewer) -> List<Finding> {
  lists.present(fixtures.pairs(db).map(pair => finding(db, viewer, pair)))
}

pub fn finding(db: State, viewer: Viewer, pair: Pair) -> Finding? {
  score = try history.status_of(try access.history_of(db, viewer, pair)).score
  Finding { pair, sheet: score.sheet }
}

fn fault(grid: [Fixture], machine: ListedMachine, evidence: Evidence) -> Fault {
  witnesses = evidence.failures.map(failure => witness(grid, machine.code, failure))
  Fault {
    machine,
    step: evidence.step,
    witnesses,
    passed_with: evidence.passes.map(it => it.pair.partner_of(machine.code)),
    advice: evidence.advice(witnesses.any(it => it.passes_elsewhere)),
    awaits_retests: witnesses.all(it => it.is_outdated and it.has_retest),
  }
}

fn witness(grid: [Fixture], code: Str, failure: Finding) -> Witness {
  fixture = grid.first_where(it => it.pair == failure.pair) else panic("the grid has every pair")
  partner = fixture.partner_of(code)
  Witness {
    pair: failure.pair,
    partner,
    notes: failure.sheet.notes,
    passes_elsewhere: grid.any(it => it.pair.has(partner.code) and it.progress.outcome is :passed),
    is_outdated: fixture.is_outdated(),
    has_retest: fixture.progress.is_retest_due or fixture.progress.is_unsettled,
  }
}
