import test_tabs { css }
import server/scenarios { TestClient }
import ../share/sheets { clean_pass }
import ../share/sides { Pair }
import ./main { play }
import ./yard { tripped }
import ./event

with scenarios

// The count in the nav, and then each heading with its machines.
fn to_do(person: TestClient) -> Text {
  person.open_tab("/to-do").texts(css(".count, main h2, main .code")).join(" ")
}

test "each person's list has just what's theirs" with test_tabs {
  set_time_limit(2m)
  play(() => {
    cast = yard.set_up()
    v2_c2 = Pair { vehicle: "V2", charger: "C2" }
    yard.publish(cast.organizer, [(1, 2)])
    yard.sign(cast.ann, :submitted(clean_pass))
    yard.agree(cast.bo, cast.cy, tripped)
    yard.sign(cast.bo, :asked_for_retest("New fuse"), pair: Pair { vehicle: "V2", charger: "C1" })
    yard.sign(cast.bo, :submitted(clean_pass), pair: v2_c2)
    yard.sign(cast.di, :disputed(tripped), pair: v2_c2)

    expect to_do(cast.ann) == "1 Your tests this round V1 C2 Waiting for a second signature V1 C1"
    expect to_do(cast.bo) == "Retests to run V2 C1 With a referee V2 C2"
    expect to_do(cast.cy) == "1 Waiting for your signature V1 C1 Retests to run V2 C1"
    expect to_do(cast.referee)
      == "1 Waiting for your ruling V2 C2 Waiting for a second signature V1 C1"
    expect to_do(cast.observer) == ""
  })
}

test "nothing is waiting while the event is closed, and it's back once that reopens"
    with test_tabs {
  play(() => {
    cast = yard.set_up()
    yard.sign(cast.ann, :submitted(clean_pass))
    waiting = "1 Waiting for your signature V1 C1"
    expect to_do(cast.cy) == waiting
    cast.organizer.send(Server.event.set_closed(true))
    expect to_do(cast.cy) == ""
    expect cast.cy.open_tab("/to-do").is_visible("No pairing is waiting for you.")
    cast.organizer.send(Server.event.set_closed(false))
    expect to_do(cast.cy) == waiting
  })
}
