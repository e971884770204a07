import test_tabs { css }
import server/scenarios
import ../share/house_rules { Quorum, Round, Seniority }
import ../share/majority { Majority }
import ../share/monks { Particulars }
import ./account { signed_in }
import ./house { House, jarrow, wearmouth, with_rules_entered }
import ./main { play }
import ./roll { entry_for, particulars }

test "the secretary enters the rules, and a brother reads them back" with scenarios, test_tabs {
  play(() => {
    abbey = wearmouth()
    tab = abbey.secretary.open_tab("/")
    tab.click("Enter the rules")
    tab.type("House", "Wearmouth Abbey")
    for name in ["Egbert", "Bede"] {
      tab.type("Tellers", name)
      tab.click(css("[role=option]", text: name))
    }

    tab.type("Minimum years professed", "33")
    tab.click("Canon 119")
    expect tab.value("Seniority goes by") == "age"
      and tab.value("How many have to vote") == "over_half"
    expect tab.value("A majority is a share of") == "ballots"
    tab.type("How many have to vote", "two_thirds")
    tab.click("In a runoff between two, those two vote")
    tab.type("Majority in scrutiny 1", "two_thirds")
    tab.click("Remove the last")
    tab.click("Add a scrutiny")
    tab.type("Names in scrutiny 3", "three")
    tab.click("Save the rules")

    reader = abbey.monk("Anselm").open_tab("/")
    expect reader.is_visible("Rules proposed for the election of March 1, 2027")
    expect reader.texts(css(".rounds > li > .muted"))
      == ["4 of 5", "3 of 5", "3 of 5, or fewer in a runoff"]
    expect reader.texts(css(".rounds small")) == [
      "All who are eligible",
      "All who are eligible",
      "The three leaders, repeated until someone is elected",
    ]
    expect reader.texts(css(".provisions li")) == [
      "The abbot is a priest of this house, at least 30 years old and 33 years professed.",
      "A majority is a share of the ballots cast, blank ones included.",
      "Two thirds of the voters, and at least three, have to vote before a scrutiny closes.",
      "A tie for a place among the leaders goes to the senior by age.",
      "Nobody votes for himself.",
      "In a runoff between two, those two don't vote, unless fewer than three voters would be left.",
    ]
    expect reader.texts(css(`[aria-label="May be chosen"] li`)) == ["Cuthbert", "Bede", "Anselm"]
    expect reader.texts(css("[aria-label=Electors] li"))
      == ["Egbert", "Dunstan", "Cuthbert", "Bede", "Anselm"]
    expect reader.texts(css("[aria-label=Tellers] li")) == ["Egbert", "Bede"]
    expect reader.texts(css(".ineligible li")) == [
      "Egbert Professed for less than 33 years",
      "Dunstan Not a priest",
      "Wilfrid Of another house",
    ]
    expect not reader.is_visible("Change the rules")
  })
}

test "the secretary names who votes before the tellers, and the rules say so"
    with scenarios, test_tabs {
  play(() => {
    abbey = jarrow(without_accounts: ["Aelred", "Egbert"])
    abbey.propose()
    office = abbey.secretary.open_tab("/rules/edit")
    for name in ["Egbert", "Felix", "Aelred"] {
      office.type("Voting before the tellers", name)
      office.click(css("[role=option]", text: name))
    }

    office.click("Save the rules")
    expect office.texts(css(".obstacles li"))
      == ["Felix has an account, so he can't vote before the tellers."]
    office.click("Change the rules")
    office.press_in("Voting before the tellers", "backspace")
    office.click("Save the rules")
    office.click("Freeze the rules")
    office.click("Freeze")
    for path in ["/rules", "/records/1"] {
      expect abbey.monk("Bede").open_tab(path).texts(css(".provisions li"))[6..]
        == ["Aelred votes before the tellers.", "Egbert votes before the tellers."]
    }
  })
}

test "the secretary is told what's missing, and what doesn't fit" with scenarios, test_tabs {
  play(() => {
    secretary = signed_in("admin")
    secretary.send(Server.roll.add(particulars("Odo", is_priest: false)))
    tab = secretary.open_tab("/rules/edit")
    tab.type("Day of the election", "2027-02-27")
    tab.type("Minimum age", "350")
    tab.click("Save the rules")
    expect tab.is_visible("Enter a number of years from 0 to 99.")
    tab.type("Minimum age", "35")
    tab.click("Save the rules")
    expect tab.texts(css(".obstacles li")) == [
      "A secret ballot needs at least three electors.",
      "Odo needs an account to vote.",
      "Nobody on the roll can be chosen under these rules.",
      "Two electors have to be named as tellers.",
      "The day of the election has passed.",
    ]
  })
}

test "only the secretary enters rules, and not over a change that he hasn't seen" with scenarios {
  play(() => {
    abbey = wearmouth()
    blank = abbey.secretary.send(Server.preparing.setup())
    saving = Server.preparing.save(Edit.of(blank, Setup { ..blank, house: "Jarrow" }))
    expect abbey.monk("Bede").send(saving) fails e and e.kind is :forbidden
    abbey.propose()
    expect abbey.secretary.send(saving) fails e and e.code == "changed_elsewhere"
  })
}

test "the secretary can discard rules that haven't been frozen" with scenarios, test_tabs {
  play(() => {
    abbey = wearmouth()
    abbey.propose()
    discarding = Server.preparing.discard(Seen.of(abbey.proposal()))
    expect abbey.monk("Bede").send(discarding) fails e and e.kind is :forbidden
    tab = abbey.secretary.open_tab("/")
    tab.click("Discard")
    tab.click("Discard them")
    expect tab.is_visible("Make up the roll")
    tab.click("Rules")
    expect tab.is_visible("The secretary hasn't entered any yet.")

    abbey.propose()
    abbey.freeze()
    expect abbey.secretary.send(discarding) fails e and e.message.contains("already been frozen")
    tab.reload()
    expect tab.is_visible("These were frozen before the first scrutiny.")
    expect tab.texts(css("[aria-label=Tellers] li")) == ["Dunstan", "Egbert"]
  })
}

test "of those who were professed together, the older is senior, and then the first enrolled"
    with scenarios {
  play(() => {
    abbey = wearmouth()
    for (name, born) in [("Paul", "1962-01-01"), ("Odo", "1962-01-01"), ("Remi", "1961-01-01")] {
      abbey.secretary.send(
        Server.roll.add(particulars(name, born, "1980-01-01", standing: :not_voting))
      )
    }

    abbey.propose()
    expect abbey.proposal().sheet.eligible[..4] == ["Remi", "Paul", "Odo", "Anselm"]
  })
}

test "under Canon 119, a tied runoff goes to the older, and all six vote in it"
    with scenarios, test_tabs {
  play(() => {
    abbey = with_rules_entered()
    office = abbey.secretary.open_tab("/rules/edit")
    office.click("Canon 119")
    office.click("Save the rules")
    abbey.freeze()
    for _ in 1..=3 {
      abbey.vote(["Bede", "Aelred", "Aelred", "Aelred", "Bede", "Bede"])
      abbey.confirm()
    }

    counts = abbey.room().results.map(past => copy (past.count else never))
    expect counts.map(count => count.winner else "") == ["", "", "Aelred"]
    expect counts[..2].all(count => count.needed == 4)
    expect counts[2].lines.map(line => line.votes) == [3, 3]

    record = abbey.monk("Egbert").open_tab("/records/1")
    expect record.has_text(css(".rounds li:nth-child(3)"), "a tie to the senior by age")
    expect record.has_text(css(".provisions"), "at least 30 years old")
  })
}

test "whatever the rules were, each button sets what it stands for, and nothing else" (
  earlier: Rules,
) with scenarios, test_tabs {
  set_time_limit(3m)
  play(() => {
    abbey = wearmouth()
    abbey.propose(rules: earlier)
    office = abbey.secretary.open_tab("/rules/edit")
    office.click("Two thirds, then a runoff")
    office.click("Save the rules")
    expect abbey.proposal().sheet.rules
      == Rules { ..earlier, rounds: house_rules.two_thirds_then_runoff }

    office.visit("/rules/edit")
    office.click("Canon 119")
    office.click("Save the rules")
    expect abbey.proposal().sheet.rules == Rules {
      ..earlier,
      rounds: [
        Round { majority: :over_half },
        Round { majority: :over_half },
        Round { majority: :most_votes_or_senior, narrowing: :two },
      ],
      basis: :ballots,
      quorum: :over_half,
      seniority: :age,
      finalists_vote: true,
    }
  })
}

test "every screen that gives a tie to the senior says by what, and he's the one who wins it"
    with scenarios, test_tabs {
  set_time_limit(3m)
  (seniority, second) = (each(Seniority.all), each(Majority.most_votes_or_senior, :two_thirds))
  play(() => {
    abbey = wearmouth()
    rounds = [Round { majority: :most_votes_or_senior }, Round { majority: second }]
    abbey.propose(rules: Rules { rounds, seniority })
    var screens = ["/", "/rules"].map(path => abbey.monk("Bede").open_tab(path).screen())
    abbey.freeze()
    for path in ["/", "/rules", "/records/1"] {
      screens.push(abbey.monk("Bede").open_tab(path).screen())
    }

    // Anselm was professed first, and Egbert is the oldest.
    abbey.vote(["Egbert", "Egbert", "Anselm", "Anselm", ""])
    screens.push(abbey.monk("Dunstan").open_tab("/").screen())
    abbey.confirm()
    screens.push(abbey.monk("Bede").open_tab("/").screen())
    for screen in screens {
      mentions = screen.split_text("the senior").list()[1..].list()
      expect not mentions.is_empty()
      expect mentions.all(rest => rest.starts_with(" by {seniority.name}"))
    }

    expect abbey.room().status is :awaiting(elect)
      and elect.name == if seniority is :age { "Egbert" } else { "Anselm" }
  })
}

// Leaves this many electors, and sets up a runoff between Anselm and Bede.
// Returns the provisions as a brother reads them.
fn reach_runoff(abbey: House, electors: Int, rules: Rules) -> List<Text> {
  for name in ["Cuthbert", "Anselm"][..5 - electors] {
    monk = entry_for(abbey.secretary, name)
    retired = Particulars { ..monk.particulars, standing: :not_voting }
    _ = abbey.secretary.send(Server.roll.update(monk.id, Edit.of(monk.particulars, retired)))
  }

  rounds = [Round { majority: :two_thirds }, Round { majority: :two_thirds, narrowing: :two }]
  abbey.propose(rules: Rules { ..rules, rounds, may_vote_for_self: true })
  abbey.freeze()
  abbey.vote(["Anselm", "Bede", "", "", ""][..electors])
  abbey.confirm()
  abbey.monk("Egbert").open_tab("/rules").texts(css(".provisions li"))
}

test "a house of four isn't told that the last two don't vote, when they do"
    with scenarios, test_tabs {
  play(() => {
    abbey = wearmouth()
    provisions = reach_runoff(abbey, 4, Rules {})
    expect abbey.sitting().names.size == 2 and abbey.sitting().standing_aside.is_empty()
    expect not provisions.has("In a runoff between two, those two don't vote.")
  })
}

test "who votes in a runoff, and how many have to, is what the house was told"
    with scenarios, test_tabs {
  set_time_limit(3m)
  (electors, quorum, finalists_vote) = (each(3, 4, 5), each(Quorum.all), each(false, true))
  play(() => {
    abbey = wearmouth()
    told = reach_runoff(abbey, electors, Rules { quorum, finalists_vote })
    (on_quorum, on_runoff) = (told[2], told[5])
    is_excepted = on_runoff.contains("fewer than three") and electors - 2 < 3
    voters = if on_runoff.contains("don't vote") and not is_excepted {
      electors - 2
    } else {
      electors
    }

    share = if on_quorum.starts_with("More than half") {
      voters / 2 + 1
    } else if on_quorum.starts_with("Two thirds") {
      (2 * voters).ceil_div(3)
    } else {
      voters
    }

    expect abbey.sitting().stalls.size == voters
    expect abbey.sitting().quorum == max(share, if on_quorum.contains("three") { 3 } else { 0 })
  })
}
