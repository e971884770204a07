import calls { Seen }
import server/scenarios
import ./house { accept_invitation, room_for, scrutiny_number }
import ./infirmary { sitting_for, with_roll_made_up }
import ./main { play }
import ./preparing
import ./presiding { Progress }
import ./roll { particulars }
import ./voting

test "an elector needs an account unless he's named, and then he mustn't have one" with scenarios {
  play(() => {
    abbey = with_roll_made_up()
    code = abbey.invite("Egbert")
    abbey.propose([])
    expect abbey.proposal().obstacles
      == ["Aelred needs an account to vote.", "Egbert hasn't accepted his invitation."]
    abbey.propose(["Aelred", "Bede"])
    expect abbey.proposal().obstacles == [
      "Bede has an account, so he can't vote before the tellers.",
      "Egbert hasn't accepted his invitation.",
    ]
    expect abbey.freeze() fails e and e.message.starts_with("Bede has an account")

    abbey.propose(["Aelred"])
    _ = accept_invitation("egbert", code)
    abbey.freeze()
    sheet = room_for(abbey.bede).sheet
    expect sheet.electors == ["Bede", "Aelred", "Cuthbert", "Dunstan", "Egbert", "Felix"]
    expect sheet.before_tellers == ["Aelred"]
    expect abbey.felix.send(Server.presiding.appoint_teller(1, "Aelred")) fails e
      and e.message == "Aelred votes before the tellers, so he can't be one."
  })
}

test "a named teller is an obstacle, and a named monk who isn't an elector is ignored"
    with scenarios {
  play(() => {
    abbey = with_roll_made_up()
    abbey.felix.send(Server.roll.add(particulars("Odo", standing: :not_voting)))
    _ = accept_invitation("odo", abbey.invite("Odo"))
    abbey.propose(["Odo", "Egbert", "Aelred", "Aelred"], tellers: ["Aelred", "Bede", "Odo"])
    expect abbey.proposal().obstacles == ["Aelred votes before the tellers, so he can't be one."]
    expect abbey.proposal().sheet.before_tellers == ["Aelred", "Egbert"]
  })
}

test "a named elector counts among the three electors, in the quorum and in the majority"
    with scenarios {
  play(() => {
    abbey = with_roll_made_up()
    for name in ["Bede", "Egbert", "Felix"] {
      entry = roll.entry_for(abbey.felix, name)
      abbey.felix.send(Server.roll.remove(entry.id, Seen.of(entry.particulars)))
    }

    abbey.propose(["Aelred"], rules: Rules {
      rounds: [house_rules.Round { majority: :three_quarters }],
    })

    abbey.freeze()
    sitting = sitting_for(abbey.felix)
    expect (sitting.stalls.size, sitting.quorum, sitting.needed) == (3, 3, 3)
  })
}

test "an invitation that a named elector accepts after the freezing gives him no vote"
    with scenarios {
  play(() => {
    abbey = with_roll_made_up()
    code = abbey.invite("Egbert")
    abbey.propose(["Aelred", "Egbert"])
    abbey.freeze()
    abbey.open()
    egbert = accept_invitation("egbert", code)
    expect egbert.send(Server.voting.cast(scrutiny_number(1), none)) fails e
      and e.kind is :forbidden
    expect abbey.felix.send(Server.presiding.appoint_teller(1, "Egbert")) fails e
      and e.kind is :invalid
  })
}

test "the next election's rules start with the same electors named" with scenarios {
  play(() => {
    abbey = with_roll_made_up()
    abbey.propose(["Aelred", "Egbert"])
    abbey.freeze()
    abbey.felix.send(
      Server.presiding.dissolve(Seen.of(Progress { election: 1, results: 0 }), "It's late.")
    )
    expect abbey.felix.send(Server.preparing.setup()).before_tellers
      == [abbey.id_of("Aelred"), abbey.id_of("Egbert")]
  })
}
