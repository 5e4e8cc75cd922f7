// Signing by calling the server directly, as anyone could. pairings_page.tests uses the screen.
import tasks
import server/scenarios { TestClient, anonymous, kill, start }
import ../share/sheets { clean_pass }
import ./main { play }
import ./people { id_of }
import ./yard { lock_stuck, outcome, signing, tripped, v1_c1 }
import ./crew

with scenarios

test "a team can't confirm its own result, and outsiders can't sign at all" {
  play(() => {
    cast = yard.set_up()
    yard.sign(cast.ann, :submitted(clean_pass))
    confirming = signing(cast.cy, :confirmed(0))
    expect cast.ann.send(confirming) fails e
      and e.message == "The other side has no result waiting for you."
    expect cast.referee.send(confirming) fails e and e.message == "Only the two teams can do that."
    expect anonymous().send(confirming) fails e and e.kind is :signed_out
    for outsider in [cast.bo, cast.di, cast.observer] {
      expect outsider.send(confirming) fails e and e.kind is :forbidden
      expect outsider.send(Server.pairings.get(v1_c1)).details is none
    }

    expect outcome(cast.observer) is :untried
    cast.cy.send(confirming)
    expect outcome(cast.observer) is :passed
  })
}

test "each kind of signature is taken from those whose turn it is, and from nobody else" {
  play(() => {
    cast = yard.set_up()
    (ann, cy, rita, olga) = (cast.ann, cast.cy, cast.referee, cast.organizer)
    story: List<(Act, TestClient, List<TestClient>)> = [
      // What's signed, who signs it, and the insiders who may not.
      (:submitted(clean_pass), ann, [rita, olga]),
      (:called_referee, ann, [cy, rita, olga]),
      (:disputed(tripped), cy, [ann, rita, olga]),
      (:voided("Wrong bay"), rita, [ann, cy]),
      (:submitted(tripped), cy, [rita, olga]),
      (:withdrew, cy, [ann, rita, olga]),
      (:submitted(tripped), ann, [rita, olga]),
      (:confirmed(6), cy, [ann, rita, olga]),
      (:asked_for_retest("New fuse"), cy, [rita, olga]),
      (:canceled_retest, cy, [ann, rita, olga]),
      (:asked_for_retest("New fuse"), ann, [rita, olga]),
      (:submitted(clean_pass), cy, [rita, olga]),
      (:disputed(tripped), ann, [cy, rita, olga]),
      (:ruled(tripped), rita, [ann, cy]),
    ]
    for count, (act, signer, others) in story {
      call = Server.pairings.sign(Seen.of(Place { pair: v1_c1, entry_count: count }), act)
      expect anonymous().send(call) fails e and e.kind is :signed_out
      for outsider in [cast.bo, cast.di, cast.observer] {
        expect outsider.send(call) fails e and e.kind is :forbidden
      }

      for insider in others { expect insider.send(call) fails e and e.kind is :invalid }
      signer.send(call)
    }

    expect cast.ann.send(Server.pairings.get(v1_c1)).details?.lines.map(it => it.act)
      == story.map(it => it.0)
  })
}

test "a confirmation from a screen that's behind signs nothing" {
  play(() => {
    cast = yard.set_up()
    yard.sign(cast.ann, :submitted(clean_pass))
    stale = signing(cast.cy, :confirmed(0))
    yard.sign(cast.ann, :submitted(tripped))
    expect cast.cy.send(stale) fails e and e.message.contains("Look at it again")
    expect yard.sign(cast.cy, :confirmed(0)) fails e
      and e.message == "That version has been replaced."
    expect outcome(cast.cy) is :untried
  })
}

test "someone who changes teams can't confirm what they submitted" {
  play(() => {
    cast = yard.set_up()
    yard.sign(cast.ann, :submitted(clean_pass))
    cast.organizer.send(Server.crew.assign(id_of(cast.organizer, "ann"), yard.team_id(cast.cy)))
    expect yard.sign(cast.ann, :confirmed(0)) fails e and e.message.contains("in another role")
  })
}

test "only a referee who is on neither team rules, and only when there's a dispute" {
  play(() => {
    cast = yard.set_up()
    yard.sign(cast.ann, :submitted(clean_pass))
    expect yard.sign(cast.referee, :ruled(tripped)) fails e and e.message.contains("no dispute")
    yard.sign(cast.cy, :disputed(tripped))
    cast.organizer.send(Server.crew.assign(id_of(cast.organizer, "rita"), yard.team_id(cast.cy)))
    ruling = signing(cast.cy, :ruled(tripped))
    for person in [cast.cy, cast.referee] {
      expect person.send(ruling) fails e and e.message.contains("on neither team")
    }

    expect cast.observer.send(ruling) fails e and e.kind is :forbidden
    cast.organizer.send(ruling)
    expect outcome(cast.observer) is :no_pass
  })
}

test "a pairing is one vehicle and one charger, and neither is removed once it has a history" {
  play(() => {
    cast = yard.set_up()
    for (vehicle, charger) in [("V1", "V2"), ("C1", "V1"), ("V1", "C9")] {
      seen = Seen.of(Place { pair: Pair { vehicle, charger }, entry_count: 0 })
      expect cast.ann.send(Server.pairings.sign(seen, :submitted(clean_pass))) fails e
        and e.kind is :not_found
    }

    yard.sign(cast.ann, :submitted(clean_pass))
    removing = Server.machines.remove(Seen.of(cast.ann.send(Server.pairings.get(v1_c1)).charger))
    expect cast.organizer.send(removing) fails e and e.message.contains("Mark it as not ready")
  })
}

test "if one side withdraws as the other confirms, exactly one of them succeeds" {
  play(() => {
    (office, ann, cy) = yard.one_bay()
    yard.sign(ann, :submitted(clean_pass))
    racing = [(ann, signing(ann, :withdrew)), (cy, signing(cy, :confirmed(0)))]
    simulate(only: [], () => {
      won = tasks.map_index(2, i => racing[i].0.post_call(racing[i].1).status() == 200)
      expect won[0] != won[1]
      expect (outcome(office) is :passed) == won[1]
    })
  })
}

test "if both sides give way as the referee rules, just one of the three is saved and scores" {
  play(() => {
    (office, ann, cy) = yard.one_bay()
    yard.sign(ann, :submitted(clean_pass))
    yard.sign(cy, :disputed(tripped))
    racing = [
      (ann, signing(ann, :confirmed(1)), tripped),
      (cy, signing(cy, :confirmed(0)), clean_pass),
      (office, signing(office, :ruled(lock_stuck)), lock_stuck),
    ]
    simulate(only: [], () => {
      won = tasks.map_index(3, i => racing[i].0.post_call(racing[i].1).status() == 200)
      details = yard.details_for(ann)
      expect won.count(it => it) == 1 and details.lines.size == 3
      expect details.settled?.sheet == racing[won.find(true) else never].2
    })
  })
}

test "a signature is saved once, even if it's sent again after the server is killed" {
  play(() => {
    cast = yard.set_up()
    (ann, submitting) =
      (cast.ann.with_header("idempotency-key", "k1"), signing(cast.ann, :submitted(tripped)))
    ann.send(submitting)
    kill()
    start([])
    ann.send(submitting)
    expect cast.cy.send(Server.pairings.get(v1_c1)).details?.lines.size == 1
  })
}
