// Opens an event that the last release without builds saved, in a scene. The answers here are the
// ones that it gave.
import test_tabs { css }
import server/scenarios { wait }
import ../share/builds { as_entered, first_builds }
import ../share/sheets { clean_pass }
import ../share/sides { Pair }
import ./account { signed_in }
import ./fixes
import ./main { play_with }
import ./pairings
import ./rounds
import ./scoreboard
import ./yard { tripped, v1_c1, v1_with }

// It has V1 to V3 and C1 to C3. V2 has passed with C2, V1 has failed with C1 and is due a retest,
// and V1's result with C2 is disputed.
const journal: [u8] = embed "../test/before_builds/state.0"
const spare_journal: [u8] = embed "../test/before_builds/state.1"
const journal_end: [u8] = embed "../test/before_builds/state.end"

fn play_old_event(scene: fn()) {
  files: [(Str, [u8])] = [
    ("data/state.0", journal),
    ("data/state.1", spare_journal),
    ("data/state.end", journal_end),
  ]

  play_with(files, () => {
    // Every scene has the same clock and the same idempotency keys as the one that saved this, so
    // a call would be taken for a repeat until the server has forgotten those.
    wait(48h)
    scene()
  })
}

test "an event from before there were builds opens as it was, all on build 1" with scenarios {
  play_old_event(() => {
    office = signed_in("admin")
    expect office.send(Server.fixes.builds()).values().flat_map(it => it)
      == List.filled(6, as_entered)
    expect office.send(Server.scoreboard.board()).standings
        .map(it => "{it.rank}. {it.machine.code} {it.passed}/{it.tested}")
      == ["1. V2 1/1", "2. V1 0/1", "3. V3 0/0", "1. C2 1/1", "2. C1 0/1", "3. C3 0/0"]

    proposal = office.send(Server.rounds.propose([], []))
    expect proposal.plan.pairs.map(it => "{it.vehicle} {it.charger}") == ["V2 C1", "V3 C2", "V1 C3"]
    expect proposal.others.first_where(it => it.fixture.pair == v1_c1)?.reason == :retest

    histories: List<(Pair, List<pairings.Act>)> = [
      (Pair { vehicle: "V2", charger: "C2" }, [:submitted(clean_pass), :confirmed(0)]),
      (v1_c1, [:submitted(tripped), :confirmed(0), :asked_for_retest("New fuse")]),
      (v1_with("C2"), [:submitted(clean_pass), :disputed(tripped)]),
    ]
    for (pair, acts) in histories {
      pairing = office.send(Server.pairings.get(pair))
      expect pairing.details?.lines.map(it => it.act) == acts
      expect not pairing.progress.is_outdated(pairing.catalog.latest())
    }
  })
}

test "its dispute can be settled, on build 1 of each, even after a fix" with scenarios, test_tabs {
  play_old_event(() => {
    ann = signed_in("ann")
    has_fix = each(false, true)
    if has_fix { yard.fix(ann) }
    tab = ann.open_tab("/pairings/V1/C2")
    tab.click("Accept their version")
    expect tab.texts(css(".score .builds li"))
      == ["V1 Build 1: As entered", "C2 Build 1: As entered"]
    expect tab.is_visible("Outdated") == has_fix
    expect signed_in("obi").send(Server.pairings.get(v1_with("C2"))).progress.builds == first_builds
  })
}
