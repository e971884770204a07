import calls { Seen }
import server/scenarios
import ./house { accept_invitation, jarrow, room_for, scrutiny_number }
import ./main { play }
import ./preparing
import ./presiding { Progress }
import ./roll { particulars }
import ./voting

test "an elector needs an account unless he's named, and then he mustn't have one" with scenarios {
  play(() => {
    abbey = jarrow(without_accounts: ["Aelred", "Egbert"])
    code = abbey.invite("Egbert", "egbert")
    abbey.propose()
    expect abbey.proposal().obstacles
      == ["Aelred needs an account to vote.", "Egbert hasn't accepted his invitation."]
    abbey.propose(named: ["Aelred", "Bede"])
    expect abbey.proposal().obstacles == [
      "Bede has an account, so he can't vote before the tellers.",
      "Egbert hasn't accepted his invitation.",
    ]
    expect abbey.freeze() fails e and e.message.starts_with("Bede has an account")

    abbey.propose(named: ["Aelred"])
    _ = accept_invitation("egbert", code)
    abbey.freeze()
    sheet = room_for(abbey.monk("Bede")).sheet
    expect sheet.electors == ["Bede", "Aelred", "Cuthbert", "Dunstan", "Egbert", "Felix"]
    expect sheet.before_tellers == ["Aelred"]
    expect abbey.secretary.send(Server.presiding.appoint_teller(1, "Aelred")) fails e
      and e.message == "Aelred votes before the tellers, so he can't be one."
  })
}

test "a named teller is an obstacle, and a named monk who isn't an elector is ignored"
    with scenarios {
  play(() => {
    var abbey = jarrow(without_accounts: ["Aelred", "Egbert"])
    abbey.enroll(particulars("Odo", standing: :not_voting))
    abbey.tellers = ["Aelred", "Bede", "Odo"]
    abbey.propose(named: ["Odo", "Egbert", "Aelred", "Aelred"])
    expect abbey.proposal().obstacles == ["Aelred votes before the tellers, so he can't be one."]
    expect abbey.proposal().sheet.before_tellers == ["Aelred", "Egbert"]
  })
}

test "a named elector counts among the three electors, in the quorum and in the majority"
    with scenarios {
  play(() => {
    abbey = jarrow(without_accounts: ["Aelred", "Egbert"])
    for name in ["Bede", "Egbert", "Felix"] {
      entry = roll.entry_for(abbey.secretary, name)
      abbey.secretary.send(Server.roll.remove(entry.id, Seen.of(entry.particulars)))
    }

    abbey.propose(
      rules: Rules { rounds: [house_rules.Round { majority: :three_quarters }] },
      named: ["Aelred"],
    )

    abbey.freeze()
    sitting = abbey.sitting()
    expect (sitting.stalls.size, sitting.quorum, sitting.needed) == (3, 3, 3)
  })
}

test "an invitation that a named elector accepts after the freezing gives him no vote"
    with scenarios {
  play(() => {
    abbey = jarrow(without_accounts: ["Aelred", "Egbert"])
    code = abbey.invite("Egbert", "egbert")
    abbey.propose(named: ["Aelred", "Egbert"])
    abbey.freeze()
    abbey.open()
    egbert = accept_invitation("egbert", code)
    expect egbert.send(Server.voting.cast(scrutiny_number(1), none)) fails e
      and e.kind is :forbidden
    expect abbey.secretary.send(Server.presiding.appoint_teller(1, "Egbert")) fails e
      and e.kind is :invalid
  })
}

test "the next election's rules start with the same electors named" with scenarios {
  play(() => {
    abbey = jarrow(without_accounts: ["Aelred", "Egbert"])
    abbey.propose(named: ["Aelred", "Egbert"])
    abbey.freeze()
    abbey.secretary.send(
      Server.presiding.dissolve(Seen.of(Progress { election: 1, results: 0 }), "It's late.")
    )
    expect abbey.secretary.send(Server.preparing.setup()).before_tellers
      == [abbey.id_of("Aelred"), abbey.id_of("Egbert")]
  })
}
