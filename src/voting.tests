import tasks
import test_tabs { css }
import server/scenarios { anonymous, wait }
import ../share/house_rules { Round, Rules }
import ./ballot_page { cast_on_page, go_as_far_as, Reached }
import ./counts { lines_of }
import ./house {
  at_first_scrutiny, wearmouth, with_named, with_rules_frozen, House, scrutiny_number,
}
import ./main { play }
import ./motions { proposed_by }
import ./presiding

test "an elector votes, and his screen keeps no trace of his choice" with scenarios, test_tabs {
  play(() => {
    abbey = at_first_scrutiny()
    (tab, office) = (abbey.monk("Bede").open_tab("/"), abbey.secretary.open_tab("/"))
    expect tab.texts(css("label:has(:disabled)")) == ["Bede"]
    expect not office.is_visible("Cast my ballot")
    tab.click("Cast my ballot")
    expect not tab.is_visible("Put it in the urn")
    tab.click("Cuthbert")
    tab.click("Cast my ballot")
    expect tab.has_text(css("dialog"), "It's for Cuthbert.")
    tab.click("Put it in the urn")
    expect tab.is_visible("Your ballot is in the urn.") and not tab.is_visible("Cast my ballot")

    other = abbey.monk("Anselm").open_tab("/")
    go_as_far_as(other, :asked, "A blank ballot")
    expect other.has_text(css("dialog"), "It's blank.")
    other.click("Put it in the urn")
    wait(1s)
    expect office.is_visible("2 of 5 have voted")
    expect office.texts(css(".stalls .voted span:not(.sr-only)")) == ["Anselm", "Bede"]
    expect tab.screen().replace("Bede", "Anselm") == other.screen().replace("Bede", "Anselm")
  })
}

test "each ballot is counted for the name that was ticked on the page" with scenarios, test_tabs {
  play(() => {
    abbey = at_first_scrutiny()
    for i, ticked in ["Egbert", "Egbert", "A blank ballot", "Egbert", "Bede"] {
      cast_on_page(abbey.monks()[i].open_tab("/"), ticked)
    }

    abbey.confirm()
    count = abbey.last_count()
    expect lines_of(count) == ["Egbert 3", "Bede 1", "Anselm 0", "Cuthbert 0"]
    expect count.blank == 1
  })
}

test "a choice that wasn't cast isn't kept on the device" with scenarios, test_tabs {
  play(() => {
    tab = at_first_scrutiny().monk("Bede").open_tab("/")
    tab.click("Cuthbert")
    wait(5s)
    tab.reload()
    expect not tab.is_checked("Cuthbert")
  })
}

test "a tablet that was left asking about a ballot doesn't go on showing whom it named"
    with scenarios, test_tabs {
  play(() => {
    abbey = at_first_scrutiny()
    tablet = abbey.monk("Bede").open_tab("/")
    go_as_far_as(tablet, :asked, "Cuthbert")
    abbey.monk("Bede").send(abbey.ballot("Cuthbert"))
    wait(1m)
    expect tablet.is_visible("Your ballot is in the urn.")
    expect not tablet.screen().contains("for Cuthbert")
  })
}

type Interruption = voted_elsewhere | closed | announced | held_again | dissolved

fn interrupt(abbey: House, interruption: Interruption) {
  id = scrutiny_number(1)
  match interruption {
    :voted_elsewhere => abbey.monk("Bede").send(abbey.ballot("Anselm"))
    :dissolved => abbey.monk("Egbert").send(Server.motions.agree(proposed_by(abbey.secretary)))
    :closed | :announced | :held_again => abbey.secretary.send(Server.presiding.close(id))
  }

  if interruption is :announced { abbey.confirm() }
  if interruption is :held_again {
    abbey.set_aside()
    abbey.open()
  }
}

test "however his ballot paper is taken away, a voter's screen is the same whatever he chose"
    with scenarios, test_tabs {
  set_time_limit(3m)
  (reached, interruption) = (each(Reached.all), each(Interruption.all))
  play(() => {
    abbey = at_first_scrutiny()
    for voter in [abbey.monk("Anselm")] + abbey.monks()[2..] { voter.send(abbey.ballot("")) }
    tablets = ["Cuthbert", "Egbert", "A blank ballot"].map(choice => {
      tablet = abbey.monk("Bede").open_tab("/", browser: choice)
      go_as_far_as(tablet, reached, choice)
      tablet
    })

    interrupt(abbey, interruption)
    wait(1m)
    for tablet in tablets[1..] { expect tablet.screen() == tablets[0].screen() }
  })
}

test "a ballot that isn't allowed is explained, and doesn't use up the vote" with scenarios {
  play(() => {
    abbey = at_first_scrutiny()
    expect anonymous().send(abbey.ballot("Bede")) fails e and e.kind is :signed_out
    expect abbey.secretary.send(abbey.ballot("Bede")) fails e
      and e.message == "You have no vote in this scrutiny."
    expect abbey.monk("Bede").send(abbey.ballot("Bede")) fails e
      and e.message.contains("for yourself")
    expect abbey.monk("Bede").send(abbey.ballot("Dunstan")) fails e
      and e.message.contains("isn't on this ballot")
    abbey.monk("Bede").send(abbey.ballot("Anselm"))
    expect abbey.monk("Bede").send(abbey.ballot("Egbert")) fails e
      and e.message.contains("already voted")
    expect abbey.turnout() == 1
  })
}

test "nobody votes before the scrutiny opens, and the rules may allow a vote for oneself"
    with scenarios {
  play(() => {
    abbey = wearmouth()
    abbey.propose(rules: Rules { may_vote_for_self: true })
    abbey.freeze()
    expect abbey.monk("Bede").send(abbey.ballot("Bede")) fails e
      and e.message.contains("hasn't been opened")
    abbey.open()
    abbey.monk("Bede").send(abbey.ballot("Bede"))
  })
}

test "the secretary closes the urn once the quorum has voted, and a late ballot is refused"
    with scenarios, test_tabs {
  play(() => {
    abbey = at_first_scrutiny()
    closing = Server.presiding.close(scrutiny_number(1))
    for voter in abbey.monks()[..3] { voter.send(abbey.ballot("Egbert")) }
    office = abbey.secretary.open_tab("/")
    expect office.is_disabled("Close the scrutiny")
    expect abbey.secretary.send(closing) fails e and e.message.contains("until 4 have voted")
    abbey.monk("Dunstan").send(abbey.ballot("Egbert"))
    expect abbey.monk("Dunstan").send(closing) fails e and e.kind is :forbidden

    late = abbey.monk("Egbert").open_tab("/")
    go_as_far_as(late, :sent, "Bede", network: :late_request(5s))
    wait(1s)
    office.click("Close the scrutiny")
    expect office.has_text(css("dialog"), "Egbert hasn't voted")
    office.click("Close it")
    wait(15s)
    expect late.has_text(css("body"), "That scrutiny has closed.") and abbey.turnout() == 4
  })
}

test "the secretary is told who hasn't voted before he closes, and the record names them"
    with scenarios, test_tabs {
  play(() => {
    abbey = with_named(["Aelred"])
    abbey.open()
    abbey.vote_for("Cuthbert", ["Bede"])
    abbey.vote_for("Bede", ["Cuthbert", "Dunstan", "Felix"])
    office = abbey.secretary.open_tab("/")
    office.click("Close the scrutiny")
    expect office.is_visible("Aelred, Egbert haven't voted, and a scrutiny can't be opened again.")
    office.click("Close it")
    expect abbey.announce() == "Bede 3, Cuthbert 1, with 3 needed, elects Bede"
    office.visit("/records/1")
    expect office.texts(css(".attendance p")) == ["Aelred, Egbert didn't vote."]
  })
}

test "a vote is cast once, whatever the network does" with scenarios, test_tabs {
  play(() => {
    abbey = at_first_scrutiny()
    tab = abbey.monk("Bede").open_tab("/")
    go_as_far_as(tab, :sent, "Anselm", network: each(:lost_request(1), :lost_reply(1), :repeat(5s)))
    wait(45s)
    expect abbey.turnout() == 1 and tab.is_visible("Your ballot is in the urn.")
    expect not tab.has_text(css("body"), "already voted")
  })
}

test "when everyone votes twice at the same moment, each is counted once" with scenarios {
  play(() => {
    abbey = at_first_scrutiny()
    (voters, blank) = (abbey.monks(), abbey.ballot(""))
    simulate(only: [], () => {
      replies = tasks.map_index(10, i => voters[i % 5].post_call(blank))
      expect replies.count(reply => reply.status() == 200) == 5
      expect abbey.turnout() == 5 and abbey.sitting().phase is :counting
    })
  })
}

test "a ballot is counted once, even if the server crashes or its disk fails" with scenarios {
  set_time_limit(3m)
  play(() => {
    abbey = at_first_scrutiny()
    (same_call, ballot) =
      (abbey.monk("Anselm").with_header("idempotency-key", "first"), abbey.ballot("Bede"))
    _ = simulate(() => same_call.post_call(ballot))
    same_call.send(ballot)
    abbey.vote(["", "", "", ""])
    abbey.confirm()
    count = abbey.room().results[0].count else never
    expect (count.lines[0].name, count.lines[0].votes, count.blank) == ("Bede", 1, 4)
  })
}

test "in a runoff, the majority and the quorum leave out the two who stand aside"
    with scenarios, test_tabs {
  play(() => {
    rounds = [Round { majority: :two_thirds }, Round { majority: :two_thirds, narrowing: :two }]
    abbey = at_first_scrutiny(rules: Rules { rounds })
    abbey.vote(["Egbert", "Egbert", "Bede", "Bede", ""])
    abbey.confirm()
    abbey.vote(["Bede"])
    office = abbey.secretary.open_tab("/")
    expect office.has_text(css(".terms"), "That's 2 votes")
      and office.is_visible("1 of 3 have voted")
    expect office.has_text(css(".closing"), "The quorum is 3.")
  })
}

test "in a runoff against a monk of another house, only one elector stands aside"
    with scenarios, test_tabs {
  play(() => {
    abbey = with_rules_frozen(rules: Rules { other_houses: true })
    for _ in 1..=3 {
      abbey.vote(["Bede", "Gregory", "Bede", "Bede", "Gregory", "Gregory"])
      abbey.confirm()
    }

    tab = abbey.monk("Egbert").open_tab("/")
    expect tab.is_visible("Scrutiny 4")
      and tab.is_visible(
        "More than half elects. That's 3 votes if every voter names someone. Bede doesn't vote in this runoff."
      )
  })
}
