import calls { Edit }
import test_tabs { css }
import server/scenarios { wait }
import ../share/house_rules { Rules, Setup }
import ./answering { recorded_by }
import ./house {
  accept_invitation, at_first_scrutiny, bede_by_four_to_two, scrutiny_number, wearmouth,
  with_rules_entered, with_rules_frozen,
}
import ./main { play }
import ./motions { proposed_by }
import ./people { id_of }
import ./preparing
import ./roll { entry_for, particulars }
import ./tellers

test "the secretary freezes the rules and opens the first scrutiny" with scenarios, test_tabs {
  play(() => {
    abbey = wearmouth()
    abbey.propose()
    (office, stall) = (abbey.secretary.open_tab("/"), abbey.monk("Bede").open_tab("/"))
    expect not stall.is_visible("Freeze the rules")
    office.click("Freeze the rules")
    office.click("Freeze")
    wait(1s)
    expect stall.is_visible("Two thirds elects. That's 4 votes if every voter names someone.")
    expect stall.texts(css(".field-names li")) == ["Anselm", "Bede", "Cuthbert", "Egbert"]
    expect not stall.is_visible("Open scrutiny 1")
    office.click("Open scrutiny 1")
    wait(1s)
    expect stall.is_visible("Open")
  })
}

test "the electors are told when the field is about to narrow" with scenarios, test_tabs {
  play(() => {
    tab = at_first_scrutiny(rules: Rules { rounds: house_rules.canon_119[1..] })
      .monk("Bede")
      .open_tab("/")
    expect tab.has_text(css(".terms"), "the next is among the two leaders, by most votes")
  })
}

test "once frozen, neither the rules nor the names can be changed" with scenarios {
  play(() => {
    abbey = wearmouth()
    abbey.propose()
    (secretary, setup) = (abbey.secretary, abbey.secretary.send(Server.preparing.setup()))
    abbey.freeze()
    frozen = abbey.room()

    expect secretary.send(Server.preparing.save(Edit.of(setup, Setup {
      ..setup,
      house: "Jarrow",
    }))) fails e and e.message.contains("are frozen")

    secretary.send(Server.roll.add(particulars("Odo")))
    bede = entry_for(secretary, "Bede")
    secretary.send(Server.roll.remove(bede.id, Seen.of(bede.particulars)))
    expect secretary.send(Server.people.set_disabled(id_of(secretary, "bede"), true)) fails e
      and e.message.contains("has a part in the election")
    expect abbey.room() == frozen
  })
}

test "rules aren't frozen by a brother, twice, or after an unseen change to the roll"
    with scenarios {
  play(() => {
    abbey = wearmouth()
    abbey.propose()
    stale = Server.presiding.freeze(Seen.of(abbey.proposal()))
    expect abbey.monk("Bede").send(stale) fails e and e.kind is :forbidden
    abbey.secretary.send(Server.roll.add(particulars("Odo", standing: :not_voting)))
    expect abbey.secretary.send(stale) fails e and e.code == "changed_elsewhere"

    fresh = Server.presiding.freeze(Seen.of(abbey.proposal()))
    abbey.secretary.send(fresh)
    expect abbey.secretary.send(fresh) fails e and e.message.contains("no rules waiting")
  })
}

test "rules aren't frozen while an elector's invitation lies at a mistyped address" with scenarios {
  play(() => {
    abbey = with_rules_entered()
    _ = abbey.invite("Egbert", "egbret")
    expect abbey.freeze() fails e and e.message == "Egbert hasn't accepted his invitation."
  })
}

test "rules aren't frozen once their day has passed" with scenarios {
  play(() => {
    abbey = wearmouth()
    abbey.propose()
    wait(26h)
    expect abbey.proposal().obstacles.is_empty()  // It's still Monday in Pago Pago.
    wait(2h)
    expect abbey.freeze() fails e and e.message == "The day of the election has passed."
  })
}

test "until the first scrutiny opens, the secretary dissolves alone" with scenarios, test_tabs {
  play(() => {
    abbey = with_rules_frozen()
    expect proposed_by(abbey.secretary) fails e and e.message.contains("dissolve it yourself")
    office = abbey.secretary.open_tab("/")
    office.click("Dissolve the election")
    office.type("Reason", "The notice was sent late.")
    office.click("Dissolve it")
    expect abbey.room().status == :ended(:dissolved("The notice was sent late."))
    expect abbey.minutes().last() == "Felix dissolved the election: The notice was sent late."
  })
}

test "nothing more can be done in an election that's dissolved" with scenarios, test_tabs {
  play(() => {
    abbey = at_first_scrutiny()
    abbey.vote(["Bede", "", "Bede", "Bede", "Bede"])
    seen = proposed_by(abbey.secretary, reason: "The notice was sent late.")
    abbey.monk("Egbert").send(Server.motions.agree(seen))

    tab = abbey.monk("Dunstan").open_tab("/")
    expect tab.is_visible("The notice was sent late.") and tab.count(css(".bars")) == 0
    expect abbey.monk("Dunstan").send(Server.tellers.confirm(scrutiny_number(1))) fails e
      and e.message == "That election has ended."

    abbey.propose()
    abbey.freeze()
    expect abbey.sitting().id == ScrutinyId { election: 2, number: 1 } and abbey.turnout() == 0
  })
}

test "an election isn't dissolved by a brother, or over a result that the secretary hasn't seen"
    with scenarios {
  play(() => {
    abbey = at_first_scrutiny()
    progress = Seen.of(Progress { election: 1, results: 0 })
    attempts = [
      Server.presiding.dissolve(progress, "We're stuck."),
      Server.motions.propose(progress, "We're stuck."),
    ]
    for call in attempts {
      expect abbey.monk("Bede").send(call) fails e and e.kind is :forbidden
    }

    abbey.vote(["Bede", "", "Bede", "Bede", "Bede"])
    abbey.confirm()
    for call in attempts {
      expect abbey.secretary.send(call) fails e and e.code == "changed_elsewhere"
    }
  })
}

test "the secretary can't throw away a result that he has read, or that has been announced"
    with scenarios {
  is_announced = each(false, true)
  play(() => {
    abbey = with_rules_frozen()
    abbey.vote(bede_by_four_to_two)
    abbey.secretary.send(Server.presiding.appoint_teller(1, "Felix"))
    if is_announced { abbey.confirm() }
    progress = Seen.of(Progress { election: 1, results: abbey.room().results.size })
    expect abbey.secretary.send(Server.presiding.dissolve(progress, "I don't care for it.")) fails e
      and e.kind is :forbidden
    expect abbey.room().status is not :ended(_)
  })
}

test "only the secretary opens a scrutiny, once, and not before its day" with scenarios {
  play(() => {
    abbey = wearmouth()
    abbey.propose(on: "2027-03-03")
    abbey.freeze()
    opening = Server.presiding.open(scrutiny_number(1))
    expect abbey.secretary.send(opening) fails e and e.message.contains("hasn't come yet")
    wait(48h)
    expect abbey.monk("Bede").send(opening) fails e and e.kind is :forbidden
    abbey.secretary.send(opening)
    expect abbey.secretary.send(opening) fails e and e.message.contains("already been opened")
    expect abbey.secretary.send(Server.presiding.open(scrutiny_number(2))) fails e
      and e.kind is :not_found
  })
}

test "only an elector's invitation holds up the freezing, and a late account can't answer"
    with scenarios, test_tabs {
  play(() => {
    var abbey = with_rules_entered()
    (egberts, gregorys) = (abbey.invite("Egbert", "egbert2"), abbey.invite("Gregory", "gregory"))
    office = abbey.secretary.open_tab("/")
    expect office.texts(css(".obstacles li")) == ["Egbert hasn't accepted his invitation."]
    expect office.is_disabled("Freeze the rules")
    expect abbey.freeze() fails e and e.kind is :invalid

    abbey.accounts["Egbert"] = accept_invitation("egbert2", egberts)
    wait(2s)
    office.click("Freeze the rules")
    office.click("Freeze")
    gregory = accept_invitation("gregory", gregorys)
    abbey.elect_gregory()
    expect gregory.send(Server.answering.accept(scrutiny_number(1))) fails e
      and e.kind is :forbidden
    abbey.monk("Cuthbert").send(Server.answering.witness(recorded_by(abbey.secretary, :accepted)))
    expect abbey.room().status == :ended(:accepted("Gregory"))
  })
}

test "each elector who is only invited is named, beside the other obstacles" with scenarios {
  play(() => {
    abbey = with_rules_entered()
    for name in ["Cuthbert", "Aelred"] { _ = abbey.invite(name, "{name.lower_ascii()}2") }
    abbey.secretary.send(Server.roll.add(particulars("Odo")))
    expect abbey.proposal().obstacles == [
      "Aelred hasn't accepted his invitation.",
      "Cuthbert hasn't accepted his invitation.",
      "Odo needs an account to vote.",
    ]
  })
}

test "an eligible monk who accepted before the freezing keeps his account, and answers by it"
    with scenarios {
  play(() => {
    abbey = with_rules_entered()
    gregory = accept_invitation("gregory", abbey.invite("Gregory", "gregory"))
    abbey.freeze()
    _ = abbey.invite("Gregory", "ripon")
    disabling = Server.people.set_disabled(id_of(abbey.secretary, "gregory"), true)
    expect abbey.secretary.send(disabling) fails e and e.message.contains("has a part")

    abbey.elect_gregory()
    expect recorded_by(abbey.secretary, :declined) fails e and e.kind is :forbidden
    gregory.send(Server.answering.accept(scrutiny_number(1)))
    abbey.secretary.send(disabling)
  })
}

test "an invitation that wasn't accepted by the freezing has no part in the election"
    with scenarios {
  play(() => {
    abbey = with_rules_entered()
    _ = abbey.invite("Gregory", "gregory")
    abbey.freeze()
    _ = abbey.invite("Gregory", "ripon")
    expect abbey.secretary.send(Server.people.list())
        .filter(it => it.is_invited)
        .map(it => it.email)
      == ["ripon@example.com"]
  })
}
