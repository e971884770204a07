// Each of these plays a scene twice, changing only how someone voted. The outsiders then try every
// route, including any that's added later, and the test fails if they're sent anything different.
import calls { Seen }
import server/scenarios { Reply, TestClient, anonymous }
import server/two_worlds { Worlds }
import ./absences { away, back }
import ./account { signed_in }
import ./answering { ShownAnswer }
import ./carrying { ShownPaper }
import ./house { at_first_scrutiny, House, scrutiny_number, with_two_named }
import ./main { play }
import ./motions { proposed_by, ShownMotion }
import ./presiding
import ./tellers

// `two_worlds` checks that the secret's owner can tell the worlds apart, and not even a voter can
// read his vote back. So in one world he signs out of his tablet.
fn sign_out(tablet: TestClient) -> Reply { tablet.post("/_calls/sign_out", "") }

// `two_worlds` can't make up these calls by itself. Their refusals are compared like any reply.
fn try_to_settle(outsider: TestClient) {
  id = scrutiny_number(1)
  answer = Seen.of(ShownAnswer { won: id, id: "", recorder: "", answer: :declined })
  motion = Seen.of(ShownMotion { election: 1, id: "", proposer: "", reason: "" })
  paper = Seen.of(ShownPaper { scrutiny: id, id: "", elector: "", teller: "" })
  attempts = [
    away("Odo"),
    back("Bede"),
    Server.answering.accept(id),
    Server.answering.decline(id),
    Server.answering.record(id, :declined),
    Server.answering.withdraw(answer),
    Server.answering.witness(answer),
    Server.carrying.call_off(paper),
    Server.carrying.join(paper),
    Server.carrying.offer(id, "Aelred"),
    Server.motions.agree(motion),
    Server.motions.withdraw(motion),
    Server.presiding.close(id),
    Server.tellers.object(id, "I doubt it."),
  ]
  for call in attempts { expect outsider.send(call) fails _ }
}

test "while a scrutiny is open, neither the secretary nor a teller can tell how a vote went"
    with scenarios {
  set_time_limit(5m)
  two_worlds.run(play, worlds => {
    (abbey, tablet) = (at_first_scrutiny(), signed_in("anselm"))
    _ = worlds.secretly_either(
      owner: tablet,
      outsiders: [copy abbey.secretary, abbey.monk("Dunstan"), anonymous()],
      () => tablet.post_call(abbey.ballot("Bede")),
      () => {
        tablet.send(abbey.ballot(""))
        sign_out(tablet)
      },
    )

    for outsider in [copy abbey.secretary, abbey.monk("Dunstan")] { try_to_settle(outsider) }
  })
}

test "until two tellers have confirmed a count, another elector can't tell what it is"
    with scenarios {
  set_time_limit(5m)
  two_worlds.run(play, worlds => {
    abbey = at_first_scrutiny()
    _ = worlds.secretly_either(
      owner: abbey.monk("Dunstan"),
      outsiders: [abbey.monk("Bede")],
      () => abbey.monk("Dunstan").post_call(abbey.ballot("Bede")),
      () => abbey.monk("Dunstan").post_call(abbey.ballot("")),
    )

    abbey.vote(["Bede", "", "Bede", "Bede"])
    abbey.monk("Dunstan").send(Server.tellers.confirm(abbey.sitting().id))
    try_to_settle(abbey.monk("Bede"))
  })
}

test "once a count is announced, nobody can tell which of two voters chose which name"
    with scenarios {
  set_time_limit(5m)
  two_worlds.run(play, worlds => {
    (abbey, tablet) = (at_first_scrutiny(), signed_in("anselm"))
    _ = worlds.secretly_either(
      owner: tablet,
      outsiders: [copy abbey.secretary, abbey.monk("Dunstan")],
      () => {
        abbey.monk("Bede").send(abbey.ballot("Egbert"))
        tablet.post_call(abbey.ballot("Cuthbert"))
      },
      () => {
        abbey.monk("Bede").send(abbey.ballot("Cuthbert"))
        tablet.send(abbey.ballot("Egbert"))
        sign_out(tablet)
      },
    )

    abbey.vote(["Bede", "Bede", ""])
    abbey.confirm()
    for outsider in [copy abbey.secretary, abbey.monk("Dunstan")] { try_to_settle(outsider) }
  })
}

// Anselm's vote for Bede is blank in the other world. With three more for Bede, it decides whether
// he has two thirds. Dunstan is a teller, and an outsider as long as he doesn't look at the count.
fn with_deciding_vote(edit worlds: Worlds) -> House {
  (abbey, tablet) = (at_first_scrutiny(), signed_in("anselm"))
  _ = worlds.secretly_either(
    owner: tablet,
    outsiders: [copy abbey.secretary, abbey.monk("Dunstan")],
    () => tablet.post_call(abbey.ballot("Bede")),
    () => {
      tablet.send(abbey.ballot(""))
      sign_out(tablet)
    },
  )

  abbey
}

test "a count that's set aside is never given away, even by the scrutiny that replaces it"
    with scenarios {
  set_time_limit(5m)
  two_worlds.run(play, worlds => {
    abbey = with_deciding_vote(edit worlds)
    abbey.vote(["", "Bede", "Bede", "Bede"])
    abbey.monk("Dunstan").send(Server.tellers.confirm(scrutiny_number(1)))
    for teller in [abbey.monk("Egbert"), abbey.monk("Dunstan")] {
      teller.send(Server.tellers.object(scrutiny_number(1), "The door was open."))
    }

    abbey.vote(["Egbert", "Egbert", "Bede", "Cuthbert", ""])
    abbey.confirm()
    for outsider in [copy abbey.secretary, abbey.monk("Dunstan")] { try_to_settle(outsider) }
  })
}

test "the ballots of an election that's dissolved are never given away" with scenarios {
  set_time_limit(5m)
  is_closed = each(false, true)
  two_worlds.run(play, worlds => {
    abbey = with_deciding_vote(edit worlds)
    abbey.vote(["", "Bede", "Bede"])
    if is_closed { abbey.vote(["Bede"]) }
    abbey.monk("Egbert").send(Server.motions.agree(proposed_by(abbey.secretary)))
    expect abbey.monk("Dunstan").send(Server.tellers.confirm(scrutiny_number(1))) fails _
    for outsider in [copy abbey.secretary, abbey.monk("Dunstan")] { try_to_settle(outsider) }
  })
}

test "a marking that closes a scrutiny gives no vote away" with scenarios {
  set_time_limit(5m)
  two_worlds.run(play, worlds => {
    abbey = with_deciding_vote(edit worlds)
    abbey.secretary.send(away("Anselm"))
    abbey.vote(["", "Bede", "Bede"])
    abbey.secretary.send(away("Egbert"))
    expect abbey.sitting().phase is :counting
    for teller in abbey.monks()[3..] {
      teller.send(Server.tellers.object(scrutiny_number(1), "Egbert was at the door."))
    }

    for outsider in [copy abbey.secretary, abbey.monk("Dunstan")] { try_to_settle(outsider) }
  })
}

// This looks nothing up, so it takes the same time whatever the choice. The minutes have times.
fn carry(abbey: House, elector: Str, candidate: Text?) {
  paper = abbey.send_out(elector: elector).value
  abbey.monk("Cuthbert").send(Server.voting.cast(paper.scrutiny, candidate, paper_id: paper.id))
}

test "neither teller can tell how a ballot that they carried went" with scenarios {
  set_time_limit(5m)
  is_announced = each(false, true)
  two_worlds.run(play, worlds => {
    (abbey, tablet) = (with_two_named(), signed_in("bede"))
    (carriers, chosen) = ([abbey.monk("Cuthbert"), abbey.monk("Dunstan")], abbey.id_of("Cuthbert"))
    _ = worlds.secretly_either(
      owner: tablet,
      outsiders: carriers,
      () => {
        carry(abbey, "Aelred", chosen)
        if is_announced { carry(abbey, "Egbert", none) }
        tablet.post_call(Server.voting.cast(scrutiny_number(1), none))
      },
      () => {
        carry(abbey, "Aelred", none)
        if is_announced { carry(abbey, "Egbert", chosen) }
        tablet.send(Server.voting.cast(scrutiny_number(1), none))
        sign_out(tablet)
      },
    )

    if is_announced {
      abbey.vote_for("Bede", ["Cuthbert", "Dunstan", "Felix"])
      abbey.confirm()
    }

    for teller in carriers { try_to_settle(teller) }
  })
}
