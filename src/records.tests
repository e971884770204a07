import calls { Edit }
import test_tabs { BrowserTab, css }
import server/scenarios { anonymous, wait }
import ../share/house_rules { Round, Rules }
import ./account
import ./answering { recorded_by }
import ./carrying
import ./house {
  at_first_scrutiny, House, offered_by, scrutiny_number, sitting_for, waiting_for_aelred, wearmouth,
  with_rules_entered,
}
import ./main { play }
import ./people { id_of }
import ./presiding
import ./roll { entry_for, particulars }
import ./tellers

test "the record has every announced count, and minutes that name no voter"
    with scenarios, test_tabs {
  play(() => {
    abbey = at_first_scrutiny(rules: Rules { rounds: house_rules.canon_119 })
    abbey.vote(["Egbert", "Egbert", "Bede", "Cuthbert", ""])
    abbey.confirm()
    abbey.vote(["Bede", "Anselm", "Anselm", "Anselm", "Anselm"])
    abbey.monk("Dunstan").send(Server.tellers.object(scrutiny_number(2), "The door was open."))
    abbey.monk("Egbert").send(Server.tellers.object(scrutiny_number(2), "So it was."))
    abbey.vote(["Egbert", "Egbert", "Bede", "Bede"])
    abbey.close()
    abbey.confirm()
    abbey.vote(["Egbert", "Egbert", "Bede"])
    abbey.confirm()
    abbey.monk("Egbert").send(Server.answering.accept(scrutiny_number(4)))

    tab = abbey.monk("Anselm").open_tab("/records")
    tab.click("Egbert was elected, and accepted")
    expect tab.texts(css("tbody td")).chunks(5).map(row => row.join("|")) == [
      "Egbert|2||2|2",
      "Bede|1||2|1",
      "Cuthbert|1||0|–",
      "Blank|1||0|0",
      "Ballots cast|5||4|3",
      "Needed to elect|3||3|Most",
    ]
    expect tab.texts(css(".held-under p")) == [
      "Held under rule 1, by more than half among all who were eligible, with 3 needed.",
      "Held under rule 2, by more than half among all who were eligible, and set aside.",
      "Held under rule 2, by more than half among all who were eligible, with 3 needed.",
      "Held under rule 3, by most votes, a tie to the senior by profession, among the two leaders.",
    ]
    all_voted = "Everyone who was called voted."
    expect tab.texts(css(".attendance p"))
      == [all_voted, all_voted, "Egbert didn't vote.", all_voted]
    expect tab.texts(css(".minutes p")) == [
      "The secretary froze the rules. The tellers are Dunstan, Egbert.",
      "The secretary opened scrutiny 1.",
      "Scrutiny 1 closed, since everyone had voted.",
      "Dunstan confirmed the count of scrutiny 1.",
      "Egbert confirmed the count of scrutiny 1.",
      "Scrutiny 1 elected nobody.",
      "The secretary opened scrutiny 2.",
      "Scrutiny 2 closed, since everyone had voted.",
      "Dunstan objected to the count of scrutiny 2: The door was open.",
      "Egbert objected to the count of scrutiny 2: So it was.",
      "Scrutiny 2 was set aside, to be held again.",
      "The secretary opened scrutiny 3.",
      "The secretary closed scrutiny 3, when 4 of 5 had voted.",
      "Dunstan confirmed the count of scrutiny 3.",
      "Egbert confirmed the count of scrutiny 3.",
      "Scrutiny 3 elected nobody.",
      "The secretary opened scrutiny 4.",
      "Scrutiny 4 closed, since everyone had voted.",
      "Dunstan confirmed the count of scrutiny 4.",
      "Egbert confirmed the count of scrutiny 4.",
      "Scrutiny 4 elected Egbert.",
      "Egbert accepted.",
    ]
  })
}

test "a secretary who gave a monk his own address by mistake isn't minuted as that monk"
    with scenarios {
  play(() => {
    abbey = wearmouth()
    for email in ["admin@example.com", "bede@example.com"] {
      abbey.secretary.send(Server.roll.give_account(abbey.id_of("Bede"), email))
    }

    abbey.propose()
    abbey.freeze()
    expect abbey.monk("Bede").send(Server.records.one(1)).minutes[0].text
      == "The secretary froze the rules. The tellers are Dunstan, Egbert."
    expect abbey.secretary.send(Server.account.my_name()) == "The secretary"
  })
}

test "a change to the roll during an election doesn't change whose acts the minutes record"
    with scenarios {
  play(() => {
    abbey = at_first_scrutiny()
    (office, bede) = (abbey.secretary, entry_for(abbey.secretary, "Bede"))
    office.send(Server.people.set_role(id_of(office, "bede"), :secretary))
    _ = office.send(Server.roll.update(bede.id, Edit.of(bede.particulars, particulars("Odo"))))
    office.send(Server.roll.add(particulars("Bede")))
    office.send(Server.roll.give_account(abbey.id_of("Bede"), "admin@example.com"))

    abbey.monk("Bede").send(Server.presiding.appoint_teller(1, "Anselm"))
    office.send(Server.presiding.appoint_teller(1, "Cuthbert"))
    expect office.send(Server.records.one(1)).minutes[2..].map(line => line.text)
      == ["Bede appointed Anselm as a teller.", "A secretary appointed Cuthbert as a teller."]
  })
}

// Nobody has two thirds until the last of these scrutinies, which elects Egbert.
fn elected_in(scrutinies: Int) -> House {
  abbey = at_first_scrutiny(rules: Rules { rounds: [Round { majority: :two_thirds }] })
  for _ in 1..scrutinies {
    abbey.vote(["Egbert", "Egbert", "Bede", "Cuthbert", ""])
    abbey.confirm()
  }

  abbey.vote(["Egbert", "Egbert", "Egbert", "Egbert", ""])
  abbey.confirm()
  abbey
}

// This is about the width of A4 inside its margins.
fn printed_record(abbey: House) -> BrowserTab {
  tab = abbey.monk("Anselm").open_tab("/records/1")
  tab.resize(680, 1000)
  tab.set_printing(true)
  tab
}

test "the record of an election that took fourteen scrutinies fits the paper"
    with scenarios, test_tabs {
  set_time_limit(3m)
  play(() => {
    tab = printed_record(elected_in(14))
    expect not tab.overflows_horizontally(css("html, .votes-table"))
  })
}

test "a printed record has each scrutiny's own count, however many there are and however long a name"
    with scenarios, test_tabs {
  set_time_limit(3m)
  (scrutinies, name) = (each(1, 6, 7, 13), each(Text("Odo of Cluny"), "W".repeat(100)))
  play(() => {
    abbey = wearmouth()
    abbey.secretary.send(Server.roll.add(particulars(name, standing: :not_voting)))
    abbey.propose(rules: Rules { rounds: [Round { majority: :two_thirds }] })
    abbey.freeze()
    numbers = List.filled_by(scrutinies, i => i + 1)
    for number in numbers {
      abbey.vote(List.filled_by(5, i => if i < number % 4 { name[..] } else { "" }))
      abbey.confirm()
    }

    tab = printed_record(abbey)
    expect not tab.overflows_horizontally(css("html, .votes-table"))
    expect tab.texts(css("th")).filter(text => text != "Name")
      == numbers.map(number => "Scrutiny {number}")
    expect tab.texts(css("tbody tr:nth-last-child(3) td")).filter(text => text != "Blank")
      == numbers.map(number => "{5 - number % 4}")
  })
}

test "a record that's open follows the election into a second table" with scenarios, test_tabs {
  play(() => {
    abbey = at_first_scrutiny(rules: Rules { rounds: [Round { majority: :two_thirds }] })
    tab = abbey.monk("Anselm").open_tab("/records/1")
    for number in 1..=8 {
      abbey.vote(["", "", "", "", if number == 8 { "Bede" } else { "" }])
      abbey.confirm()
      wait(2s)
    }

    expect tab.texts(css("tbody tr:first-child td"))
      == ["Bede", "0", "0", "0", "0", "0", "0", "Bede", "0", "1"]
  })
}

test "there's no record before an election, or for a visitor" with scenarios, test_tabs {
  play(() => {
    tab = wearmouth().monk("Bede").open_tab("/records")
    expect tab.is_visible("A record begins when an election's rules are frozen.")
    tab.visit("/records/1")
    expect tab.is_visible("There's no such election.")
    expect anonymous().send(Server.records.list()) fails e and e.kind is :signed_out
  })
}

test "each election has its own record, and the latest is listed first" with scenarios, test_tabs {
  play(() => {
    abbey = at_first_scrutiny(rules: Rules { other_houses: true })
    tab = abbey.monk("Bede").open_tab("/records/1")
    abbey.vote(["Wilfrid", "Wilfrid", "Wilfrid", "Wilfrid", "Bede"])
    abbey.confirm()
    abbey.monk("Egbert").send(Server.answering.witness(recorded_by(abbey.secretary, :accepted)))
    abbey.propose(on: "2027-04-05")
    abbey.freeze()

    wait(2s)
    expect tab.texts(css("tbody td"))[..4] == ["Wilfrid", "4", "Bede", "1"]
    expect tab.texts(css(".minutes p"))[6..] == [
      "The secretary recorded that Wilfrid accepted.",
      "Egbert witnessed that Wilfrid accepted.",
    ]
    tab.click("Records")
    expect tab.texts(css("main li a")) == ["Under way", "Wilfrid was elected, and accepted"]
    tab.click("Under way")
    expect tab.is_visible("Wearmouth Abbey, April 5, 2027") and tab.count(css("tbody td")) == 0
  })
}

test "the record says who didn't vote, and whose ballot was carried, once a scrutiny is over"
    with scenarios, test_tabs {
  play(() => {
    abbey = waiting_for_aelred()
    abbey.monk("Dunstan").send(Server.carrying.call_off(abbey.send_out()))
    _ = offered_by(abbey.monk("Cuthbert"))
    abbey.close()
    expect abbey.announce() == "Bede 3, Cuthbert 2, with 4 needed, elects nobody"

    abbey.open()
    expect sitting_for(abbey.monk("Cuthbert")).paper is none
    abbey.vote_for("Bede", ["Cuthbert", "Dunstan", "Egbert"])
    abbey.vote_for("Cuthbert", ["Bede", "Felix"])
    abbey.monk("Cuthbert").send(abbey.carried_ballot(abbey.send_out(), "Bede"))
    tab = abbey.monk("Egbert").open_tab("/records/1")
    expect tab.texts(css(".attendance p")) == ["Aelred didn't vote."]
    expect tab.texts(css(".held-under p")).last()
      == "Held under rule 2, by two thirds among all who were eligible."

    abbey.confirm()
    expect abbey.last_count().winner == "Bede"
    wait(2s)
    expect tab.texts(css(".attendance span, .attendance p")) == [
      "Scrutiny 1",
      "Aelred didn't vote.",
      "Scrutiny 2",
      "Everyone who was called voted.",
      "Cuthbert and Dunstan carried the ballot of Aelred.",
    ]
  })
}

const after_a_refusal = "Voting starts again from the first rule after a refusal."
const after_setting_aside = "A scrutiny which is set aside is held again under the same rule."

test "after a refusal or a count that's set aside, the record doesn't have Felix passed over"
    with scenarios, test_tabs {
  is_set_aside = each(false, true)
  play(() => {
    var abbey = with_rules_entered(rules: Rules {})
    abbey.enroll(particulars("Hugh"))
    abbey.freeze()
    abbey.vote(["Bede", "Aelred", "Bede", "Bede", "Bede", "Bede", "Bede"])
    if is_set_aside {
      abbey.set_aside()
    } else {
      abbey.confirm()
      abbey.monk("Bede").send(Server.answering.decline(scrutiny_number(1)))
    }

    for _ in 2..=5 {
      abbey.vote(["Felix", "Felix", "Felix", "Felix", "Aelred", "Aelred", "Egbert"])
      abbey.confirm()
    }

    expect abbey.room().status is :awaiting(elect) and elect.name == "Felix"
    record = abbey.monk("Hugh").open_tab("/records/1")
    (two_thirds, first_ending) = (
      "by two thirds among all who were eligible",
      if is_set_aside { "and set aside" } else { "with 5 needed" },
    )
    expect record.texts(css(".held-under li")) == [
      "Scrutiny 1 Held under rule 1, {two_thirds}, {first_ending}.",
      "Scrutiny 2 Held under rule 1, {two_thirds}, with 5 needed.",
      "Scrutiny 3 Held under rule 2, {two_thirds}, with 5 needed.",
      "Scrutiny 4 Held under rule 3, {two_thirds}, with 5 needed.",
      "Scrutiny 5 Held under rule 4, by more than half among the three leaders, with 4 needed.",
    ]
    expect record.texts(css("tbody td"))[..6]
      == ["Felix", if is_set_aside { "" } else { "0" }, "4", "4", "4", "4"]

    for tab in [record, abbey.monk("Hugh").open_tab("/rules")] {
      expect tab.has_text(css("main"), after_a_refusal)
        and tab.has_text(css("main"), after_setting_aside)
      expect tab.texts(css(".rounds > li > :first-child"))
        == ["Rule 1", "Rule 2", "Rule 3", "Rule 4", "Rule 5"]
      expect not tab.screen().contains("each scrutiny needs")
    }
  })
}

test "the rules don't ask for three of five where the last two stand aside, and two elect"
    with scenarios, test_tabs {
  play(() => {
    abbey = at_first_scrutiny()
    for _ in 1..=3 {
      abbey.vote(["Bede", "Anselm", "Bede", "Bede", "Anselm"])
      abbey.confirm()
    }

    abbey.vote(["Bede", "Bede", "Anselm"])
    abbey.confirm()
    expect abbey.room().status is :awaiting(elect) and elect.name == "Bede"
    record = abbey.monk("Egbert").open_tab("/records/1")
    expect record.texts(css(".rounds > li > .muted"))
      == ["4 of 5", "4 of 5", "4 of 5", "3 of 5, or fewer in a runoff"]
    expect record.texts(css(".held-under p")).last()
      == "Held under rule 4, by more than half among the three leaders, with 2 needed."
  })
}
