import tasks
import server/scenarios { kill, start }
import ../share/house_rules { Round, Rules }
import ./answering
import ./counts { Count }
import ./house { accept_invitation, room_for, scrutiny_number }
import ./infirmary {
  offered_by, sitting_for, waiting_for_aelred, with_aelred_named, with_two_named,
}
import ./main { play }
import ./motions { proposed_by }
import ./preparing
import ./presiding
import ./records

test "a teller offers a named elector's paper in an open scrutiny, and another joins him"
    with scenarios {
  play(() => {
    (abbey, egbert) = with_aelred_named()
    expect offered_by(abbey.cuthbert) fails e and e.message.contains("hasn't been opened")
    abbey.open()
    expect offered_by(abbey.cuthbert, elector: "Egbert") fails e
      and e.message == "Egbert votes from his own account."
    expect offered_by(abbey.cuthbert, elector: "Odo") fails e and e.kind is :invalid
    expect offered_by(abbey.felix) fails e and e.kind is :forbidden

    seen = offered_by(abbey.cuthbert)
    for brother in [copy abbey.cuthbert, egbert, copy abbey.felix] {
      expect brother.send(Server.carrying.join(seen)) fails e and e.kind is :forbidden
    }

    abbey.dunstan.send(Server.carrying.join(seen))
    abbey.felix.send(Server.presiding.appoint_teller(1, "Bede"))
    expect abbey.bede.send(Server.carrying.join(seen)) fails e
      and e.message == "That paper is already out."
    expect sitting_for(abbey.felix).errand?.joined_by == "Dunstan"

    expect abbey.felix.send(Server.carrying.call_off(seen)) fails e and e.kind is :forbidden
    abbey.bede.send(Server.carrying.call_off(seen))
    expect sitting_for(abbey.felix).errand is none
  })
}

test "one paper goes at a time, and a teller joins just the offer that he saw" with scenarios {
  play(() => {
    abbey = with_two_named()
    earlier = offered_by(abbey.cuthbert)
    expect offered_by(abbey.dunstan, elector: "Egbert") fails e and e.message.contains("at a time")
    abbey.cuthbert.send(Server.carrying.call_off(earlier))
    expect abbey.minutes().last()
      == "Cuthbert called off the paper that Cuthbert had offered to carry to Aelred."

    seen = offered_by(abbey.cuthbert, elector: each("Egbert", "Aelred"))
    for stale in [Server.carrying.join(earlier), Server.carrying.call_off(earlier)] {
      expect abbey.dunstan.send(stale) fails e and e.code == "changed_elsewhere"
    }

    abbey.dunstan.send(Server.carrying.join(seen))
    kill()
    start([])
    expect sitting_for(abbey.bede).errand is some(errand)
      and errand.offer == seen.value
      and errand.joined_by == "Dunstan"
  })
}

test "a paper that's out holds up the closing, and a mere offer lapses with it" with scenarios {
  play(() => {
    (abbey, _) = waiting_for_aelred()
    (out, closing) = (abbey.send_out(), Server.presiding.close(scrutiny_number(1)))
    expect abbey.felix.send(closing) fails e
      and e.message == "It can't close while the paper for Aelred is out."
    abbey.dunstan.send(Server.carrying.call_off(out))

    unjoined = offered_by(abbey.cuthbert)
    abbey.felix.send(closing)
    expect abbey.dunstan.send(Server.carrying.join(unjoined)) fails e
      and e.message == "That scrutiny has closed."
    expect sitting_for(abbey.bede).errand is none
      and sitting_for(abbey.cuthbert).count_to_check is not none
    expect abbey.minutes()[2..] == [
      "Cuthbert offered to carry the paper to Aelred.",
      "Dunstan joined Cuthbert in carrying the paper to Aelred.",
      "Dunstan called off the paper that Cuthbert and Dunstan were carrying to Aelred.",
      "Cuthbert offered to carry the paper to Aelred.",
      "Felix closed scrutiny 1, when 5 of 6 had voted.",
    ]
  })
}

test "of a joining and a closing at the same moment, one counts" with scenarios {
  play(() => {
    (abbey, _) = waiting_for_aelred()
    people = [copy abbey.dunstan, copy abbey.felix]
    acts = [
      Server.carrying.join(offered_by(abbey.cuthbert)),
      Server.presiding.close(scrutiny_number(1)),
    ]
    simulate(only: [], () => {
      replies = tasks.map_index(2, i => people[i].post_call(acts[i]))
      sitting = sitting_for(abbey.bede)
      is_out = sitting.errand is not none
      expect replies.map(reply => reply.status() == 200) == [is_out, not is_out]
      expect (sitting.phase is :open) == is_out
    })
  })
}

fn votes_in(count: Count) -> List<Text> {
  count.lines.filter(line => line.votes > 0).map(line => "{line.name} {line.votes}")
}

test "only the first teller's account casts a paper, and it's the elector's ballot" with scenarios {
  play(() => {
    (abbey, _) = with_aelred_named()
    abbey.open()
    seen = offered_by(abbey.cuthbert)
    ballot = abbey.marked(seen, each("Cuthbert", "Dunstan"))
    expect abbey.cuthbert.send(ballot) fails e and e.message.contains("second teller")
    abbey.dunstan.send(Server.carrying.join(seen))
    expect abbey.dunstan.send(ballot) fails e and e.kind is :forbidden
    expect abbey.cuthbert.send(abbey.marked(seen, "Aelred")) fails e
      and e.message.contains("for yourself")

    abbey.cuthbert.send(ballot)
    expect abbey.who_voted() == ["Aelred"]
    expect abbey.minutes().last()
      == "Aelred cast the ballot that Cuthbert and Dunstan carried to him."
    expect offered_by(abbey.dunstan) fails e and e.message == "Aelred has already voted."
    abbey.vote([abbey.cuthbert], "Bede")
    expect abbey.who_voted() == ["Aelred", "Cuthbert"]
  })
}

test "a carried ballot counts toward the quorum, and names its voter if the rules allow"
    with scenarios {
  play(() => {
    (abbey, egbert) = with_aelred_named(rules: Rules { may_vote_for_self: true })
    abbey.open()
    abbey.vote([abbey.bede, abbey.felix, egbert], "Bede")
    abbey.cuthbert.send(abbey.marked(abbey.send_out(), "Aelred"))
    abbey.felix.send(Server.presiding.close(scrutiny_number(1)))
    expect abbey.minutes().last() == "Felix closed scrutiny 1, when 4 of 6 had voted."
    expect votes_in(abbey.confirm()) == ["Bede 3", "Aelred 1"]
  })
}

test "a ballot on a paper that was called off is refused, even when another is out" with scenarios {
  play(() => {
    abbey = with_two_named()
    earlier = abbey.send_out()
    abbey.dunstan.send(Server.carrying.call_off(earlier))
    expect abbey.cuthbert.send(abbey.marked(earlier, "Bede")) fails e
      and e.message.contains("called off")
    _ = abbey.send_out(elector: each("Aelred", "Egbert"))
    expect abbey.cuthbert.send(abbey.marked(earlier, "Bede")) fails e
      and e.message.contains("called off")
    expect abbey.who_voted().is_empty()
  })
}

test "a paper outlasts a restart, and a ballot that's sent twice goes in once" with scenarios {
  play(() => {
    abbey = with_two_named()
    blank = abbey.marked(abbey.send_out(elector: "Egbert"), "")
    kill()
    start([])
    abbey.cuthbert.send(blank)
    expect abbey.cuthbert.send(blank) fails e and e.kind is :invalid
    expect abbey.who_voted() == ["Egbert"]

    abbey.vote([abbey.cuthbert, abbey.dunstan, abbey.felix], "Bede")
    abbey.felix.send(Server.presiding.close(scrutiny_number(1)))
    count = abbey.confirm()
    expect (count.blank, count.ballots) == (1, 4)
  })
}

test "of two ballots and a calling off at the same moment, one counts" with scenarios {
  play(() => {
    abbey = with_two_named()
    seen = abbey.send_out()
    people = [copy abbey.cuthbert, copy abbey.cuthbert, copy abbey.dunstan]
    acts = [abbey.marked(seen, ""), abbey.marked(seen, "Bede"), Server.carrying.call_off(seen)]
    simulate(only: [], () => {
      replies = tasks.map_index(3, i => people[i].post_call(acts[i]))
      expect replies.count(reply => reply.status() == 200) == 1
      expect abbey.who_voted().join("") == if replies[2].status() == 200 { "" } else { "Aelred" }
    })
  })
}

const then_runoff = Rules {
  rounds: [Round { majority: :two_thirds }, Round { majority: :most_votes, narrowing: :two }],
}

test "a named elector stands aside in his runoff, and his answer is recorded and witnessed"
    with scenarios {
  play(() => {
    (abbey, egbert) = with_aelred_named(rules: then_runoff)
    abbey.open()
    abbey.cuthbert.send(abbey.marked(abbey.send_out(), "Bede"))
    abbey.vote([egbert, abbey.felix], "Bede")
    abbey.vote([abbey.bede, abbey.cuthbert, abbey.dunstan], "Aelred")
    expect abbey.confirm().winner is none

    abbey.open(number: 2)
    expect sitting_for(abbey.cuthbert).reader_may_carry_to.is_empty()
    expect offered_by(abbey.cuthbert) fails e
      and e.message == "Aelred has no vote in this scrutiny."
    abbey.vote([abbey.felix], "Bede")
    abbey.vote([abbey.cuthbert, abbey.dunstan, egbert], "Aelred")
    expect votes_in(abbey.confirm()) == ["Aelred 3", "Bede 1"]
    expect egbert.send(Server.records.one(1)).attendance[1].absent.is_empty()

    aelred = accept_invitation("aelred", abbey.invite("Aelred"))
    expect aelred.send(Server.answering.decline(scrutiny_number(2))) fails e
      and e.kind is :forbidden
    abbey.felix.send(Server.answering.record(scrutiny_number(2), :accepted))
    :awaiting(elect) = room_for(abbey.cuthbert).status else never
    abbey.cuthbert.send(Server.answering.witness(Seen.of(elect.recorded?.shown else never)))
    expect room_for(aelred).status == :ended(:accepted("Aelred"))
  })
}

test "two tellers who stand aside can carry a paper, and that gives them no vote" with scenarios {
  play(() => {
    (abbey, egbert) = with_aelred_named(rules: then_runoff)
    abbey.open()
    abbey.vote([abbey.bede, abbey.cuthbert], "Dunstan")
    abbey.vote([abbey.dunstan, egbert], "Cuthbert")
    abbey.felix.send(Server.presiding.close(scrutiny_number(1)))
    _ = abbey.confirm()
    abbey.open(number: 2)
    abbey.cuthbert.send(abbey.marked(abbey.send_out(), "Cuthbert"))
    expect abbey.vote([abbey.cuthbert], "Dunstan") fails e and e.kind is :forbidden
    expect abbey.who_voted() == ["Aelred"]
  })
}

test "a paper lapses with its election, and a later account is an obstacle to the next"
    with scenarios {
  play(() => {
    (abbey, _) = with_aelred_named()
    aelred = accept_invitation("aelred", abbey.invite("Aelred"))
    abbey.open()
    expect abbey.vote([aelred], "Bede") fails e and e.kind is :forbidden
    seen = abbey.send_out()
    abbey.dunstan.send(Server.motions.agree(proposed_by(abbey.felix)))
    expect abbey.cuthbert.send(abbey.marked(seen, "Bede")) fails e
      and e.message == "That election has ended."

    copied = abbey.felix.send(Server.preparing.setup())
    next = house_rules.Setup {
      ..copied,
      tellers: [abbey.id_of("Cuthbert"), abbey.id_of("Dunstan")],
    }

    _ = abbey.felix.send(Server.preparing.save(calls.Edit.of(copied, next)))
    expect abbey.proposal().obstacles
      == ["Aelred has an account, so he can't vote before the tellers."]
  })
}
