import tasks
import server/scenarios { kill, start }
import ./house { scrutiny_number }
import ./infirmary {
  offered_by, sitting_for, waiting_for_aelred, with_aelred_named, with_two_named,
}
import ./main { play }
import ./presiding

test "a teller offers a named elector's paper in an open scrutiny, and another joins him"
    with scenarios {
  play(() => {
    (abbey, egbert) = with_aelred_named()
    expect offered_by(abbey.cuthbert) fails e and e.message.contains("hasn't been opened")
    abbey.open()
    expect offered_by(abbey.cuthbert, elector: "Egbert") fails e
      and e.message == "Egbert votes from his own account."
    expect offered_by(abbey.cuthbert, elector: "Odo") fails e and e.kind is :invalid
    expect offered_by(abbey.felix) fails e and e.kind is :forbidden

    seen = offered_by(abbey.cuthbert)
    for brother in [copy abbey.cuthbert, egbert, copy abbey.felix] {
      expect brother.send(Server.carrying.join(seen)) fails e and e.kind is :forbidden
    }

    abbey.dunstan.send(Server.carrying.join(seen))
    abbey.felix.send(Server.presiding.appoint_teller(1, "Bede"))
    expect abbey.bede.send(Server.carrying.join(seen)) fails e
      and e.message == "That paper is already out."
    expect sitting_for(abbey.felix).errand?.joined_by == "Dunstan"

    expect abbey.felix.send(Server.carrying.call_off(seen)) fails e and e.kind is :forbidden
    abbey.bede.send(Server.carrying.call_off(seen))
    expect sitting_for(abbey.felix).errand is none
  })
}

test "one paper goes at a time, and a teller joins just the offer that he saw" with scenarios {
  play(() => {
    abbey = with_two_named()
    earlier = offered_by(abbey.cuthbert)
    expect offered_by(abbey.dunstan, elector: "Egbert") fails e and e.message.contains("at a time")
    abbey.cuthbert.send(Server.carrying.call_off(earlier))
    expect abbey.minutes().last()
      == "Cuthbert called off the paper that Cuthbert had offered to carry to Aelred."

    seen = offered_by(abbey.cuthbert, elector: each("Egbert", "Aelred"))
    for stale in [Server.carrying.join(earlier), Server.carrying.call_off(earlier)] {
      expect abbey.dunstan.send(stale) fails e and e.code == "changed_elsewhere"
    }

    abbey.dunstan.send(Server.carrying.join(seen))
    kill()
    start([])
    expect sitting_for(abbey.bede).errand is some(errand)
      and errand.offer == seen.value
      and errand.joined_by == "Dunstan"
  })
}

test "a paper that's out holds up the closing, and a mere offer lapses with it" with scenarios {
  play(() => {
    (abbey, _) = waiting_for_aelred()
    (out, closing) = (abbey.send_out(), Server.presiding.close(scrutiny_number(1)))
    expect abbey.felix.send(closing) fails e
      and e.message == "It can't close while the paper for Aelred is out."
    abbey.dunstan.send(Server.carrying.call_off(out))

    unjoined = offered_by(abbey.cuthbert)
    abbey.felix.send(closing)
    expect abbey.dunstan.send(Server.carrying.join(unjoined)) fails e
      and e.message == "That scrutiny has closed."
    expect sitting_for(abbey.bede).errand is none
    expect abbey.minutes()[2..] == [
      "Cuthbert offered to carry the paper to Aelred.",
      "Dunstan joined Cuthbert in carrying the paper to Aelred.",
      "Dunstan called off the paper that Cuthbert and Dunstan were carrying to Aelred.",
      "Cuthbert offered to carry the paper to Aelred.",
      "Felix closed scrutiny 1, when 5 of 6 had voted.",
    ]
  })
}

test "of a joining and a closing at the same moment, one counts" with scenarios {
  play(() => {
    (abbey, _) = waiting_for_aelred()
    people = [copy abbey.dunstan, copy abbey.felix]
    acts = [
      Server.carrying.join(offered_by(abbey.cuthbert)),
      Server.presiding.close(scrutiny_number(1)),
    ]
    simulate(only: [], () => {
      replies = tasks.map_index(2, i => people[i].post_call(acts[i]))
      sitting = sitting_for(abbey.bede)
      is_out = sitting.errand is not none
      expect replies.map(reply => reply.status() == 200) == [is_out, not is_out]
      expect (sitting.phase is :open) == is_out
    })
  })
}
