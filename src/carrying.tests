import tasks
import test_tabs { css }
import server/scenarios { kill, start, wait }
import ../share/house_rules { Round, Rules }
import ./absences { away }
import ./answering
import ./house {
  accept_invitation, offered_by, room_for, scrutiny_number, sitting_for, waiting_for_aelred,
  with_named, with_two_named,
}
import ./main { play }
import ./motions { proposed_by }
import ./preparing
import ./presiding
import ./records

test "a teller offers a named elector's paper in an open scrutiny, and another joins him"
    with scenarios {
  play(() => {
    abbey = with_named(["Aelred"])
    expect offered_by(abbey.monk("Cuthbert")) fails e and e.message.contains("hasn't been opened")
    abbey.open()
    expect offered_by(abbey.monk("Cuthbert"), elector: "Egbert") fails e
      and e.message == "Egbert votes from his own account."
    expect offered_by(abbey.monk("Cuthbert"), elector: "Odo") fails e and e.kind is :invalid
    expect offered_by(abbey.secretary) fails e and e.kind is :forbidden

    seen = offered_by(abbey.monk("Cuthbert"))
    for brother in [abbey.monk("Cuthbert"), abbey.monk("Egbert"), copy abbey.secretary] {
      expect brother.send(Server.carrying.join(seen)) fails e and e.kind is :forbidden
    }

    abbey.monk("Dunstan").send(Server.carrying.join(seen))
    abbey.secretary.send(Server.presiding.appoint_teller(1, "Bede"))
    expect abbey.monk("Bede").send(Server.carrying.join(seen)) fails e
      and e.message == "That paper is already out."
    expect abbey.sitting().paper?.progress == :out("Dunstan")

    expect abbey.secretary.send(Server.carrying.call_off(seen)) fails e and e.kind is :forbidden
    abbey.monk("Bede").send(Server.carrying.call_off(seen))
    expect abbey.sitting().paper is none
  })
}

test "a monk of another house can't be carried a paper, or be made a teller" with scenarios {
  play(() => {
    abbey = with_named(["Aelred"])
    abbey.open()
    expect offered_by(abbey.monk("Cuthbert"), elector: "Gregory") fails e
      and e.message == "A paper is carried only to an elector."
    expect abbey.secretary.send(Server.presiding.appoint_teller(1, "Gregory")) fails e
      and e.message == "A teller has to be one of the electors."
  })
}

test "one paper goes at a time, and a teller joins just the offer that he saw" with scenarios {
  play(() => {
    abbey = with_two_named()
    earlier = offered_by(abbey.monk("Cuthbert"))
    expect offered_by(abbey.monk("Dunstan"), elector: "Egbert") fails e
      and e.message.contains("at a time")
    abbey.monk("Cuthbert").send(Server.carrying.call_off(earlier))
    expect abbey.minutes().last()
      == "Cuthbert called off the paper that Cuthbert had offered to carry to Aelred."

    seen = offered_by(abbey.monk("Cuthbert"), elector: each("Egbert", "Aelred"))
    for stale in [Server.carrying.join(earlier), Server.carrying.call_off(earlier)] {
      expect abbey.monk("Dunstan").send(stale) fails e and e.code == "changed_elsewhere"
    }

    abbey.monk("Dunstan").send(Server.carrying.join(seen))
    kill()
    start([])
    expect sitting_for(abbey.monk("Bede")).paper is some(paper)
      and paper.shown == seen.value
      and paper.progress == :out("Dunstan")
  })
}

test "a paper that's out holds up the closing, and a mere offer lapses with it" with scenarios {
  play(() => {
    abbey = waiting_for_aelred()
    (out, closing) = (abbey.send_out(), Server.presiding.close(scrutiny_number(1)))
    expect abbey.secretary.send(closing) fails e
      and e.message == "It can't close while the paper for Aelred is out."
    abbey.monk("Dunstan").send(Server.carrying.call_off(out))

    unjoined = offered_by(abbey.monk("Cuthbert"))
    abbey.secretary.send(closing)
    expect abbey.monk("Dunstan").send(Server.carrying.join(unjoined)) fails e
      and e.message == "That scrutiny has closed."
    expect sitting_for(abbey.monk("Bede")).paper is none
      and sitting_for(abbey.monk("Cuthbert")).count_to_check is not none
    expect abbey.minutes()[2..] == [
      "Cuthbert offered to carry the paper to Aelred.",
      "Dunstan joined Cuthbert in carrying the paper to Aelred.",
      "Dunstan called off the paper that Cuthbert and Dunstan were carrying to Aelred.",
      "Cuthbert offered to carry the paper to Aelred.",
      "Felix closed scrutiny 1, when 5 of 6 had voted.",
    ]
  })
}

test "the secretary can appoint a teller to join an offer, and can't close once he has"
    with scenarios, test_tabs {
  play(() => {
    abbey = waiting_for_aelred()
    seen = offered_by(abbey.monk("Cuthbert"))
    office = abbey.secretary.open_tab("/")
    office.click("Appoint another teller")
    expect office.texts(css("option")) == ["Bede", "Egbert", "Felix"]
    office.type("New teller", "Egbert")
    office.click("Appoint")
    expect not office.is_disabled("Close the scrutiny")
    abbey.monk("Egbert").send(Server.carrying.join(seen))
    wait(2s)
    expect office.is_disabled("Close the scrutiny")
  })
}

test "of a joining and a closing at the same moment, one counts" with scenarios {
  play(() => {
    abbey = waiting_for_aelred()
    people = [abbey.monk("Dunstan"), copy abbey.secretary]
    acts = [
      Server.carrying.join(offered_by(abbey.monk("Cuthbert"))),
      Server.presiding.close(scrutiny_number(1)),
    ]
    simulate(only: [], () => {
      replies = tasks.map_index(2, i => people[i].post_call(acts[i]))
      sitting = sitting_for(abbey.monk("Bede"))
      is_out = sitting.paper is not none
      expect replies.map(reply => reply.status() == 200) == [is_out, not is_out]
      expect (sitting.phase is :open) == is_out
    })
  })
}

test "only the first teller's account casts a paper, and it's the elector's ballot" with scenarios {
  play(() => {
    abbey = with_named(["Aelred"])
    abbey.open()
    seen = offered_by(abbey.monk("Cuthbert"))
    ballot = abbey.carried_ballot(seen, each("Cuthbert", "Dunstan"))
    expect abbey.monk("Cuthbert").send(ballot) fails e and e.message.contains("second teller")
    abbey.monk("Dunstan").send(Server.carrying.join(seen))
    expect abbey.monk("Dunstan").send(ballot) fails e and e.kind is :forbidden
    expect abbey.monk("Cuthbert").send(abbey.carried_ballot(seen, "Aelred")) fails e
      and e.message.contains("for yourself")

    abbey.monk("Cuthbert").send(ballot)
    expect abbey.who_voted() == ["Aelred"]
    expect abbey.minutes().last()
      == "Aelred cast the ballot that Cuthbert and Dunstan carried to him."
    expect offered_by(abbey.monk("Dunstan")) fails e and e.message == "Aelred has already voted."
    abbey.vote_for("Bede", ["Cuthbert"])
    expect abbey.who_voted() == ["Aelred", "Cuthbert"]
  })
}

test "a carried ballot that's refused leaves its paper out and its elector away" with scenarios {
  play(() => {
    abbey = with_named(["Aelred"])
    abbey.open()
    abbey.secretary.send(away("Aelred"))
    for_himself = abbey.carried_ballot(abbey.send_out(), "Aelred")
    expect abbey.monk("Dunstan").send(for_himself) fails e
      and e.message == "That paper is on the screen of Cuthbert."
    expect abbey.monk("Cuthbert").send(for_himself) fails e
      and e.message == "The rules don't let you vote for yourself."

    expect abbey.who_voted().is_empty() and abbey.sitting().paper?.progress == :out("Dunstan")
    expect abbey.room().away == ["Aelred"] and room_for(abbey.monk("Cuthbert")).hand_back is none
  })
}

test "a carried ballot counts toward the quorum, and names its voter if the rules allow"
    with scenarios {
  play(() => {
    abbey = with_named(["Aelred"], rules: Rules { may_vote_for_self: true })
    abbey.open()
    abbey.vote_for("Bede", ["Bede", "Felix", "Egbert"])
    abbey.monk("Cuthbert").send(abbey.carried_ballot(abbey.send_out(), "Aelred"))
    abbey.close()
    expect abbey.minutes().last() == "Felix closed scrutiny 1, when 4 of 6 had voted."
    expect abbey.announce() == "Bede 3, Aelred 1, with 3 needed, elects Bede"
  })
}

test "a ballot on a paper that was called off is refused, even when another is out" with scenarios {
  play(() => {
    abbey = with_two_named()
    earlier = abbey.send_out()
    abbey.monk("Dunstan").send(Server.carrying.call_off(earlier))
    expect abbey.monk("Cuthbert").send(abbey.carried_ballot(earlier, "Bede")) fails e
      and e.message.contains("called off")
    _ = abbey.send_out(elector: each("Aelred", "Egbert"))
    expect abbey.monk("Cuthbert").send(abbey.carried_ballot(earlier, "Bede")) fails e
      and e.message.contains("called off")
    expect abbey.who_voted().is_empty()
  })
}

test "a paper outlasts a restart, and a ballot that's sent twice goes in once" with scenarios {
  play(() => {
    abbey = with_two_named()
    blank = abbey.carried_ballot(abbey.send_out(elector: "Egbert"), "")
    kill()
    start([])
    abbey.monk("Cuthbert").send(blank)
    expect abbey.monk("Cuthbert").send(blank) fails e and e.kind is :invalid
    expect abbey.who_voted() == ["Egbert"]

    abbey.vote_for("Bede", ["Cuthbert", "Dunstan", "Felix"])
    abbey.close()
    abbey.confirm()
    count = abbey.last_count()
    expect (count.blank, count.ballots) == (1, 4)
  })
}

test "of two ballots and a calling off at the same moment, one counts" with scenarios {
  play(() => {
    abbey = with_two_named()
    seen = abbey.send_out()
    people = [abbey.monk("Cuthbert"), abbey.monk("Cuthbert"), abbey.monk("Dunstan")]
    acts = [
      abbey.carried_ballot(seen, ""),
      abbey.carried_ballot(seen, "Bede"),
      Server.carrying.call_off(seen),
    ]
    simulate(only: [], () => {
      replies = tasks.map_index(3, i => people[i].post_call(acts[i]))
      expect replies.count(reply => reply.status() == 200) == 1
      expect abbey.who_voted().join("") == if replies[2].status() == 200 { "" } else { "Aelred" }
    })
  })
}

const then_runoff = Rules {
  rounds: [Round { majority: :two_thirds }, Round { majority: :most_votes, narrowing: :two }],
}

test "a named elector stands aside in his runoff, and his answer is recorded and witnessed"
    with scenarios {
  play(() => {
    abbey = with_named(["Aelred"], rules: then_runoff)
    abbey.open()
    abbey.monk("Cuthbert").send(abbey.carried_ballot(abbey.send_out(), "Bede"))
    abbey.vote_for("Bede", ["Egbert", "Felix"])
    abbey.vote_for("Aelred", ["Bede", "Cuthbert", "Dunstan"])
    abbey.confirm()
    expect abbey.last_count().winner is none

    abbey.open()
    expect sitting_for(abbey.monk("Cuthbert")).reader_may_carry_to.is_empty()
    expect offered_by(abbey.monk("Cuthbert")) fails e
      and e.message == "Aelred has no vote in this scrutiny."
    abbey.vote_for("Bede", ["Felix"])
    abbey.vote_for("Aelred", ["Cuthbert", "Dunstan", "Egbert"])
    expect abbey.announce() == "Aelred 3, Bede 1, with 1 needed, elects Aelred"
    expect abbey.monk("Egbert").send(Server.records.one(1)).attendance[1].absent.is_empty()

    aelred = accept_invitation("aelred", abbey.invite("Aelred", "aelred"))
    expect aelred.send(Server.answering.decline(scrutiny_number(2))) fails e
      and e.kind is :forbidden
    abbey.secretary.send(Server.answering.record(scrutiny_number(2), :accepted))
    :awaiting(elect) = room_for(abbey.monk("Cuthbert")).status else never
    abbey.monk("Cuthbert").send(Server.answering.witness(Seen.of(elect.recorded?.shown else never)))
    expect room_for(aelred).status == :ended(:accepted("Aelred"))
  })
}

test "two tellers who stand aside can carry a paper, and that gives them no vote" with scenarios {
  play(() => {
    abbey = with_named(["Aelred"], rules: then_runoff)
    abbey.open()
    abbey.vote_for("Dunstan", ["Bede", "Cuthbert"])
    abbey.vote_for("Cuthbert", ["Dunstan", "Egbert"])
    abbey.close()
    abbey.confirm()
    abbey.open()
    abbey.monk("Cuthbert").send(abbey.carried_ballot(abbey.send_out(), "Cuthbert"))
    expect abbey.vote_for("Dunstan", ["Cuthbert"]) fails e and e.kind is :forbidden
    expect abbey.who_voted() == ["Aelred"]
  })
}

test "a paper lapses with its election, and a later account is an obstacle to the next"
    with scenarios {
  play(() => {
    abbey = with_named(["Aelred"])
    aelred = accept_invitation("aelred", abbey.invite("Aelred", "aelred"))
    abbey.open()
    expect aelred.send(abbey.ballot("Bede")) fails e and e.kind is :forbidden
    seen = abbey.send_out()
    abbey.monk("Dunstan").send(Server.motions.agree(proposed_by(abbey.secretary)))
    expect abbey.monk("Cuthbert").send(abbey.carried_ballot(seen, "Bede")) fails e
      and e.message == "That election has ended."

    copied = abbey.secretary.send(Server.preparing.setup())
    next = house_rules.Setup { ..copied, tellers: abbey.tellers.map(name => abbey.id_of(name)) }

    _ = abbey.secretary.send(Server.preparing.save(calls.Edit.of(copied, next)))
    expect abbey.proposal().obstacles
      == ["Aelred has an account, so he can't vote before the tellers."]
  })
}
