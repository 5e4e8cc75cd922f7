import ../share/progress { Progress }
import ./machines { ListedMachine, Nameplate }
import ./yard { v1_c1 }

const published = Moment.epoch() + 1h

fn machine(code: Str, side: sides.Side, is_ready: Bool) -> ListedMachine {
  plate = Nameplate { name: "Mule" }
  ListedMachine { code, side, team_id: code, team: code, plate, is_ready, latest_build: 1 }
}

// V1 with C1 at each stage, with its result from before the round or during it.
fn any_fixture() -> Fixture {
  scored = Progress { outcome: :no_pass, settled_at: published + each(-1m, 0s, 1m) }
  Fixture {
    pair: v1_c1,
    vehicle: machine("V1", :vehicle, each(true, false)),
    charger: machine("C1", :charger, each(true, false)),
    progress: each(
      Progress {},
      Progress { is_unsettled: true },
      scored,
      Progress { ..scored, is_retest_due: true },
      Progress { ..scored, is_unsettled: true },
    ),
  }
}

test "a pair is proposed, published and called left out alike, and is only sent if it's that free" {
  fixture = any_fixture()
  current = Round { published, pairs: [each(v1_c1, Pair { vehicle: "V2", charger: "C1" })] }
  is_free = can_run(fixture, current)
  expect (to_publishing(fixture, current) is none) == is_free
  expect (holdup(fixture, current) == :left_out) == is_free
  expect is_free or to_sending(fixture, current) is not none
}
