import tasks
import test_tabs { css }
import server/scenarios { anonymous, kill, start, wait }
import ../share/house_rules { Rules }
import ../share/majority { Basis }
import ./house { at_first_scrutiny, room_for, scrutiny_number }
import ./main { play }
import ./presiding

test "a count is shown to the tellers, and to the house once two have confirmed it"
    with scenarios, test_tabs {
  play(() => {
    abbey = at_first_scrutiny()
    abbey.vote(["Cuthbert", "Cuthbert", "Anselm", "", "Cuthbert"])
    (first, second) = (abbey.monk("Dunstan").open_tab("/"), abbey.monk("Egbert").open_tab("/"))
    (stall, office) = (abbey.monk("Bede").open_tab("/"), abbey.secretary.open_tab("/"))
    expect first.texts(css(".bars .name")) == ["Cuthbert", "Anselm", "Blank"]
    expect first.texts(css(".bars .votes")) == ["3", "1", "1"]
    expect first.has_text(css(".desk"), "The urn holds 5 ballots, and 5 in the choir")
    expect first.is_visible("If it's confirmed: Nobody is elected.")

    first.click("Confirm the count")
    wait(2s)
    expect not first.is_visible("Confirm the count")
    expect stall.texts(css(".tellers .status")) == ["Confirmed", "Checking"]
    expect stall.count(css(".bars")) == 0 and office.count(css(".bars")) == 0

    second.click("Confirm the count")
    wait(2s)
    expect stall.texts(css(".result .votes")) == ["3", "1", "1"]
    expect stall.is_visible("5 of 5 voted. Two thirds of 5 takes 4 votes, where the line is.")
    expect stall.is_visible("Nobody is elected") and stall.is_visible("No votes for Bede, Egbert.")
    expect stall.is_visible("Confirmed by Dunstan and Egbert")
    expect stall.attribute(css(".bars li:first-child .fill"), "style")?.contains("60%") == true
    expect stall.attribute(css(".bars li:first-child .mark"), "style")?.contains("80%") == true
    expect office.is_visible("Open scrutiny 2")
  })
}

test "the majority is a share of what the rules say" with scenarios {
  (basis, out_of, needed, winner) = each<(Basis, Int, Int, Text?)>(
    (Basis.named_ballots, 3, 2, "Cuthbert"),
    (Basis.ballots, 4, 3, none),
    (Basis.voters, 5, 4, none),
  )
  play(() => {
    abbey = at_first_scrutiny(rules: Rules { basis })
    abbey.vote(["Cuthbert", "Cuthbert", "Anselm", ""])
    abbey.close()
    abbey.confirm()
    count = abbey.room().results[0].count else never
    expect (count.ballots, count.voters, count.out_of, count.needed) == (4, 5, out_of, needed)
    expect count.winner == winner and (abbey.room().status is :awaiting(_)) == (winner is not none)
  })
}

test "only a teller confirms or objects, once, and only a closed scrutiny" with scenarios {
  play(() => {
    abbey = at_first_scrutiny()
    confirming = Server.tellers.confirm(scrutiny_number(1))
    objecting = Server.tellers.object(scrutiny_number(1), "I doubt it.")
    for call in [copy confirming, copy objecting] {
      expect abbey.monk("Dunstan").send(call) fails e
        and e.message.contains("until the scrutiny has closed")
    }

    abbey.vote(["Bede", "", "Bede", "Bede", "Bede"])
    for call in [copy confirming, objecting] {
      expect anonymous().send(call) fails e and e.kind is :signed_out
      expect abbey.monk("Bede").send(call) fails e and e.kind is :forbidden
      expect abbey.secretary.send(call) fails e and e.kind is :forbidden
    }

    abbey.monk("Dunstan").send(confirming)
    expect abbey.monk("Dunstan").send(confirming) fails e and e.message.contains("A second teller")
    expect abbey.room().results.is_empty()
  })
}

test "two objections set a count aside unseen, and the scrutiny is held again"
    with scenarios, test_tabs {
  play(() => {
    abbey = at_first_scrutiny()
    abbey.vote(["Bede", "", "Bede", "Bede", "Bede"])
    for teller in [abbey.monk("Dunstan"), abbey.monk("Egbert")] {
      tab = teller.open_tab("/")
      tab.click("Object")
      tab.type("Reason", "Anselm voted from Bede's tablet.")
      tab.click("Record my objection")
    }

    stall = abbey.monk("Bede").open_tab("/")
    expect stall.is_visible("Set aside") and stall.count(css(".bars")) == 0
    expect stall.is_visible("Scrutiny 2") and abbey.sitting().names.size == 4
  })
}

test "when the tellers disagree, the secretary appoints a third" with scenarios, test_tabs {
  play(() => {
    abbey = at_first_scrutiny()
    abbey.vote(["Bede", "", "Bede", "Bede", "Bede"])
    abbey.monk("Dunstan").send(Server.tellers.confirm(scrutiny_number(1)))
    abbey.monk("Egbert").send(Server.tellers.object(scrutiny_number(1), "I doubt it."))
    expect abbey.monk("Bede").send(Server.presiding.appoint_teller(1, "Bede")) fails e
      and e.kind is :forbidden
    for name in ["Wilfrid", "Egbert"] {
      expect abbey.secretary.send(Server.presiding.appoint_teller(1, name)) fails e
        and e.kind is :invalid
    }

    office = abbey.secretary.open_tab("/")
    office.click("Appoint another teller")
    office.type("New teller", "Cuthbert")
    office.click("Appoint")
    expect office.texts(css(".tellers .status")) == ["Confirmed", "Objected", "Checking"]
    abbey.monk("Cuthbert").send(Server.tellers.confirm(scrutiny_number(1)))
    expect room_for(abbey.monk("Bede")).results[0].confirmed_by == ["Dunstan", "Cuthbert"]
  })
}

test "three tellers who confirm at the same moment announce it once" with scenarios {
  play(() => {
    abbey = at_first_scrutiny()
    abbey.secretary.send(Server.presiding.appoint_teller(1, "Cuthbert"))
    abbey.vote(["Bede", "Anselm", "", "", ""])
    three = abbey.monks()[2..].list()
    simulate(only: [], () => {
      replies =
        tasks.map_index(3, i => three[i].post_call(Server.tellers.confirm(scrutiny_number(1))))
      expect replies.count(reply => reply.status() == 200) == 2
      expect abbey.room().results.size == 1 and abbey.sitting().id.number == 2
    })
  })
}

test "votes and a first confirmation last through a restart" with scenarios {
  play(() => {
    abbey = at_first_scrutiny()
    abbey.vote(["Bede", ""])
    kill()
    start([])
    expect abbey.monk("Anselm").send(abbey.ballot("Bede")) fails e
      and e.message.contains("already voted")
    abbey.vote(["Bede", "Bede", "Bede"])
    abbey.monk("Dunstan").send(Server.tellers.confirm(scrutiny_number(1)))
    kill()
    start([])
    abbey.monk("Egbert").send(Server.tellers.confirm(scrutiny_number(1)))
    expect abbey.room().status is :awaiting(elect) and elect.name == "Bede"
  })
}

test "with a voter absent and a ballot blank, each figure is of the right whole"
    with scenarios, test_tabs {
  play(() => {
    abbey = at_first_scrutiny(rules: Rules { basis: :named_ballots })
    abbey.vote(["Cuthbert", "Cuthbert", "Anselm", ""])
    abbey.close()
    tab = abbey.monk("Egbert").open_tab("/")
    expect tab.has_text(css(".desk"), "The urn holds 4 ballots, and 4 in the choir")
    expect tab.is_visible("4 of 5 voted. Two thirds of 3 takes 2 votes, where the line is.")
    expect tab.texts(css(".winner .name")) == ["Cuthbert"]
    expect tab.attribute(css(".winner .fill"), "style")?.contains("40%") == true
  })
}
