import test_tabs { css }
import server/scenarios { becomes_true, wait }
import ./main { play }
import ./people { id_of, invited }
import ./yard
import ./account
import ./machines

with scenarios

test "someone asks to join a team, and is on it only once an organizer accepts" with test_tabs {
  play(() => {
    cast = yard.set_up()
    (tab, office) = (cast.observer.open_tab("/teams"), cast.organizer.open_tab("/people"))
    tab.click("Ask to join Birch")
    office.reload()
    office.click("Decline obi@example.com")
    tab.click("Ask to join Alder")
    expect tab.is_visible("You've asked to join") and not tab.is_visible("V1 is ready")

    office.reload()
    expect office.has_text(css("main"), "obi asks to join Alder")
    office.click("Accept obi@example.com")
    tab.reload()
    expect tab.is_visible("Your team") and tab.is_visible("Signing for it: ann, obi")
    expect tab.is_visible("V1 is ready") and not tab.is_visible("V2 is ready")

    office.click("Change obi@example.com")
    office.click("Put on a team")
    office.click("No team")
    expect cast.observer.send(Server.account.me()).team is none
  })
}

test "nobody but an organizer puts someone on a team" {
  play(() => {
    cast = yard.set_up()
    (person_id, team_id) = (id_of(cast.organizer, "obi"), yard.team_id(cast.ann))
    cast.observer.send(Server.crew.apply(team_id))
    seen = calls.Seen.of(Application { person_id, team_id })
    for person in [cast.observer, cast.ann, cast.referee] {
      expect person.send(Server.crew.assign(person_id, team_id)) fails e and e.kind is :forbidden
      expect person.send(Server.crew.accept(seen)) fails e and e.kind is :forbidden
      expect person.send(Server.crew.decline(seen)) fails e and e.kind is :forbidden
    }
  })
}

test "only its own team or an organizer says whether a machine is ready" {
  play(() => {
    cast = yard.set_up()
    standing_down = Server.machines.set_ready("V1", false)
    for person in [cast.bo, cast.cy, cast.observer, cast.referee] {
      expect person.send(standing_down) fails e and e.kind is :forbidden
    }

    cast.ann.send(standing_down)
  })
}

test "removing a team makes observers of its people" {
  play(() => {
    cast = yard.set_up()
    elm = cast.organizer.send(Server.teams.add(:vehicle, "Elm"))
    cast.organizer.send(Server.crew.assign(id_of(cast.organizer, "ann"), elm))
    cast.observer.send(Server.crew.apply(elm))
    cast.organizer.send(
      Server.teams.remove(calls.Seen.of(cast.ann.send(Server.account.me()).team else never))
    )
    expect cast.observer.send(Server.account.me()).applied_to is none
    cast.ann.send(Server.crew.apply(yard.team_id(cast.bo)))
  })
}

test "someone whose invitation is withdrawn comes off their team" with test_tabs {
  play(() => {
    cast = yard.set_up()
    office = cast.organizer
    office.send(Server.people.invite("Lee", "lee@example.com", :participant))
    office.send(Server.crew.assign(id_of(office, "lee"), yard.team_id(cast.ann)))
    tab = cast.referee.open_tab("/teams")
    expect tab.is_visible("Signing for it: Lee, ann")

    tab.visit("/people")
    tab.click("Change lee@example.com")
    tab.click("Withdraw invitation")
    expect tab.is_visible("ann@example.com") and not tab.is_visible("lee@example.com")
    expect cast.ann.send(Server.account.me()).team?.engineers == ["ann"]
  })
}

test "someone who is on a team can't ask to join another" {
  play(() => {
    cast = yard.set_up()
    expect cast.ann.send(Server.crew.apply(yard.team_id(cast.cy))) fails e
      and e.message == "You're on a team already. Ask an organizer to move you."
  })
}

test "a request that changes under an organizer's finger isn't accepted by that press"
    with test_tabs {
  play(() => {
    cast = yard.set_up()
    cast.observer.send(Server.crew.apply(yard.team_id(cast.ann)))
    office = cast.organizer.open_tab("/to-do")
    cast.observer.send(Server.crew.apply(yard.team_id(cast.bo)))
    expect becomes_true(15s, () => office.has_text(css("main"), "obi asks to join Birch"))
    office.click("Accept obi@example.com")
    expect cast.observer.send(Server.account.me()).team is none

    office.click("Accept obi@example.com")
    expect cast.observer.send(Server.account.me()).team?.name == "Birch"
  })
}

// What can happen to someone's request to join Alder while an organizer is deciding on it.
type Turnabout = asks_for_birch | is_put_on_birch | is_accepted | is_declined

fn bring_about(cast: yard.Cast, turnabout: Turnabout) {
  match turnabout {
    :asks_for_birch => cast.observer.send(Server.crew.apply(yard.team_id(cast.bo)))
    :is_put_on_birch =>
      cast.organizer.send(Server.crew.assign(id_of(cast.organizer, "obi"), yard.team_id(cast.bo)))
    :is_accepted => cast.organizer.open_tab("/to-do").click("Accept obi@example.com")
    :is_declined => cast.organizer.open_tab("/to-do").click("Decline obi@example.com")
  }
}

test "a decision on a request changes nothing once that request no longer stands" with test_tabs {
  set_time_limit(2m)
  play(() => {
    cast = yard.set_up()
    cast.observer.send(Server.crew.apply(yard.team_id(cast.ann)))
    office = invited("olga", :organizer).0.open_tab("/to-do")
    button: Text = "{each("Accept", "Decline")} obi@example.com"

    // Either the press is slow to reach the server, or the screen changes just before it.
    is_slow = each(true, false)
    if is_slow {
      office.set_network(:late_request(10s))
      office.click(button)
    }

    bring_about(cast, each(Turnabout.all))
    standing = cast.observer.send(Server.account.me())
    wait(30s)
    if not is_slow and office.is_visible(button) { office.click(button) }
    expect cast.observer.send(Server.account.me()) == standing
  })
}
