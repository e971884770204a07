import tasks
import test_tabs { css }
import server/scenarios { TestClient, kill, start, wait }
import ../share/house_rules { Rules }
import ./house {
  accept_invitation, at_first_scrutiny, House, room_for, scrutiny_number, with_rules_frozen,
}
import ./main { play }
import ./presiding

// Everyone else votes for him, and he casts a blank ballot.
fn elect(abbey: House, name: Str) {
  abbey.vote(["Anselm", "Bede", "Cuthbert", "Dunstan", "Egbert"].map(voter => if voter == name {
    ""
  } else {
    name
  }))

  abbey.confirm()
}

// Returns the answer as everyone is then shown it.
pub fn recorded_by(secretary: TestClient, answer: Answer) -> Seen<ShownAnswer> {
  :awaiting(before) = room_for(secretary).status else panic("nobody has been elected")
  secretary.send(Server.answering.record(before.won, answer))
  :awaiting(after) = room_for(secretary).status else panic("that answer didn't wait")
  Seen.of(after.recorded?.shown else panic("no answer is waiting"))
}

test "the field narrows to a runoff, whose winner accepts" with scenarios, test_tabs {
  play(() => {
    abbey = at_first_scrutiny(rules: Rules { rounds: house_rules.canon_119 })
    for _ in 1..=2 {
      abbey.vote(["Egbert", "Egbert", "Bede", "Cuthbert", ""])
      abbey.confirm()
    }

    // Bede and Cuthbert had one vote each, and Bede is the senior.
    tab = abbey.monk("Bede").open_tab("/")
    expect tab.texts(css(".field-names li")) == ["Bede", "Egbert"]
    expect tab.is_visible(
      "The most votes elect. A tie goes to the senior by profession. Bede and Egbert don't vote in this runoff."
    )
    abbey.vote(["Egbert", "Bede"])
    expect abbey.monk("Bede").send(abbey.ballot("", number: 3)) fails e
      and e.message.contains("no vote in")
    expect abbey.monk("Dunstan").send(abbey.ballot("", number: 2)) fails e
      and e.message.contains("already voted")
    abbey.vote([""])
    abbey.confirm()

    wait(2s)
    expect tab.texts(css(".result h3"))
      == ["Bede is elected", "Nobody is elected", "Nobody is elected"]
    other = abbey.monk("Egbert").open_tab("/")
    expect other.is_visible("The chapter is waiting for his answer.")
      and not other.is_visible("I accept")
    tab.click("I accept")
    tab.click("Accept")
    wait(2s)
    expect other.texts(css(".proclamation h2")) == ["Bede"] and other.is_visible("Habemus abbatem")
    other.click("Read the record")
    expect other.is_visible("Bede was elected, and accepted.")
  })
}

test "when the winner declines, voting starts again from the first rule without him"
    with scenarios, test_tabs {
  play(() => {
    abbey = at_first_scrutiny(rules: Rules { rounds: house_rules.canon_119 })
    for _ in 1..=2 {
      abbey.vote(["Egbert", "Egbert", "Bede", "Bede", ""])
      abbey.confirm()
    }

    abbey.vote(["Egbert", "Egbert", "Bede"])
    abbey.confirm()
    tab = abbey.monk("Egbert").open_tab("/")
    tab.click("I decline")
    tab.click("Decline")
    expect tab.is_visible("Scrutiny 4") and tab.is_visible("Egbert was elected, and declined")
    expect tab.is_visible("More than half elects. That's 3 votes if every voter names someone.")
    expect tab.is_visible(
      "If nobody is elected, the next is among all who are eligible, by more than half."
    )
    expect tab.texts(css(".field-names li")) == ["Anselm", "Bede", "Cuthbert"]
    expect abbey.monk("Egbert").send(Server.answering.accept(scrutiny_number(3))) fails e
      and e.message == "He has already declined."
  })
}

test "nobody answers for a monk who has an account, or before he's elected" with scenarios {
  play(() => {
    abbey = at_first_scrutiny()
    answers = [
      Server.answering.accept(scrutiny_number(1)),
      Server.answering.decline(scrutiny_number(1)),
    ]
    for answer in answers {
      expect abbey.monk("Bede").send(answer) fails e and e.message.contains("hasn't elected")
    }

    elect(abbey, "Bede")
    for answer in answers {
      expect abbey.secretary.send(answer) fails e and e.kind is :forbidden
      expect abbey.monk("Dunstan").send(answer) fails e and e.kind is :forbidden
    }

    expect recorded_by(abbey.secretary, :declined) fails e
      and e.message == "Bede answers for himself."
  })
}

test "the secretary records the answer of a monk from another house" with scenarios, test_tabs {
  play(() => {
    abbey = at_first_scrutiny(rules: Rules { other_houses: true })
    elect(abbey, "Wilfrid")
    expect abbey.monk("Bede").send(Server.answering.accept(scrutiny_number(1))) fails e
      and e.kind is :forbidden
    office = abbey.secretary.open_tab("/")
    office.click("He accepts")
    desk = abbey.monk("Egbert").open_tab("/")
    desk.click("Witness his answer")
    expect desk.has_text(css("dialog"), "Witness that Wilfrid accepted?")
    desk.click("Witness it")
    expect abbey.room().status == :ended(:accepted("Wilfrid"))

    wait(2s)
    office.click("Prepare another election")
    expect office.value("House") == "Wearmouth Abbey"
      and office.is_checked("He may be of another house")
  })
}

test "the secretary alone can't answer for a monk who has no account" with scenarios {
  id = scrutiny_number(1)
  play(() => {
    abbey = with_rules_frozen()
    abbey.elect_gregory()
    for answer in [Server.answering.decline(id), Server.answering.accept(id)] {
      expect abbey.secretary.send(answer) fails e and e.kind is :forbidden
    }

    expect abbey.room().status is :awaiting(elect) and elect.name == "Gregory"
  })
}

// Gregory is given an account after the freezing, and is elected. Felix records that he declines.
fn with_refusal_waiting() -> (House, Seen<ShownAnswer>) {
  abbey = with_rules_frozen()
  gregory = accept_invitation("gregory", abbey.invite("Gregory", "gregory"))
  abbey.elect_gregory()
  id = scrutiny_number(1)
  for answer in [Server.answering.accept(id), Server.answering.decline(id)] {
    expect gregory.send(answer) fails e and e.kind is :forbidden
  }

  (abbey, recorded_by(abbey.secretary, :declined))
}

test "a recorded refusal waits until another teller witnesses it" with scenarios {
  play(() => {
    (abbey, seen) = with_refusal_waiting()
    kill()
    start([])
    expect room_for(abbey.monk("Egbert")).status is :awaiting(elect)
      and elect.recorded?.shown == seen.value
    expect abbey.secretary.send(Server.presiding.open(scrutiny_number(2))) fails e
      and e.kind is :not_found
    abbey.secretary.send(Server.presiding.appoint_teller(1, "Felix"))
    for brother in [copy abbey.secretary, abbey.monk("Egbert")] {
      expect brother.send(Server.answering.witness(seen)) fails e and e.kind is :forbidden
    }

    abbey.monk("Dunstan").send(Server.answering.witness(seen))
    :sitting(next) = abbey.room().status else panic("no scrutiny has followed")
    expect next.id.number == 2 and next.phase is :ready
    expect next.names.map(it => it.name)
      == ["Bede", "Aelred", "Cuthbert", "Dunstan", "Egbert", "Felix"]
    expect abbey.minutes()[6..] == [
      "Felix recorded that Gregory declined.",
      "Felix appointed Felix as a teller.",
      "Dunstan witnessed that Gregory declined.",
    ]
  })
}

test "a signature on a withdrawn refusal doesn't witness the acceptance that replaced it"
    with scenarios {
  play(() => {
    (abbey, refusal) = with_refusal_waiting()
    expect recorded_by(abbey.secretary, :accepted) fails e
      and e.message.contains("already recorded")
    expect abbey.monk("Cuthbert").send(Server.answering.withdraw(refusal)) fails e
      and e.kind is :forbidden
    abbey.secretary.send(Server.answering.withdraw(refusal))
    acceptance = recorded_by(abbey.secretary, :accepted)
    expect abbey.monk("Cuthbert").send(Server.answering.witness(refusal)) fails e
      and e.code == "changed_elsewhere"
    expect abbey.room().status is :awaiting(elect) and elect.recorded?.shown == acceptance.value

    abbey.monk("Cuthbert").send(Server.answering.witness(acceptance))
    expect abbey.room().status == :ended(:accepted("Gregory"))
    expect abbey.minutes()[7..] == [
      "Felix withdrew the record that Gregory declined.",
      "Felix recorded that Gregory accepted.",
      "Cuthbert witnessed that Gregory accepted.",
    ]
  })
}

test "the chapter room shows a recorded answer as waiting, and offers it to the other tellers"
    with scenarios, test_tabs {
  play(() => {
    abbey = with_rules_frozen()
    abbey.elect_gregory()
    (office, stall) = (abbey.secretary.open_tab("/"), abbey.monk("Egbert").open_tab("/"))
    expect not stall.is_visible("He declines")
    office.click("He declines")
    office.click("Appoint another teller")
    office.type("New teller", "Felix")
    office.click("Appoint")
    wait(2s)
    for tab in [copy office, copy stall] {
      expect tab.texts(css(".proclamation [role=status]")) == [
        "Felix has recorded that Gregory declined. That's waiting for a teller other than Felix to witness it.",
      ]
      expect tab.texts(css(".result h3")) == ["Gregory is elected"]
    }

    expect office.texts(css(".proclamation button")) == ["Withdraw the answer"]
    expect stall.count(css(".proclamation button")) == 0

    desk = abbey.monk("Dunstan").open_tab("/")
    desk.click("Witness his answer")
    desk.click("Witness it")
    wait(2s)
    expect stall.is_visible("Scrutiny 2") and stall.is_visible("Gregory was elected, and declined")
  })
}

test "a teller who was asked about one answer doesn't witness the next" with scenarios, test_tabs {
  (is_sent, pause) = (each(false, true), each(0s, 5s))
  play(() => {
    (abbey, _) = with_refusal_waiting()
    (office, desk) = (abbey.secretary.open_tab("/"), abbey.monk("Cuthbert").open_tab("/"))
    desk.click("Witness his answer")
    if is_sent {
      desk.set_network(:late_request(20s))
      desk.click("Witness it")
    }

    office.click("Withdraw the answer")
    wait(pause)
    acceptance = recorded_by(abbey.secretary, :accepted)
    wait(2s)
    if not is_sent and desk.is_visible("Witness it") { desk.click("Witness it") }
    wait(1m)
    expect abbey.room().status is :awaiting(elect) and elect.recorded?.shown == acceptance.value
  })
}

test "of a witness and a withdrawal at the same moment, one counts" with scenarios {
  play(() => {
    (abbey, seen) = with_refusal_waiting()
    (people, acts) = (
      [abbey.monk("Cuthbert"), copy abbey.secretary],
      [Server.answering.witness(seen), Server.answering.withdraw(seen)],
    )
    simulate(only: [], () => {
      replies = tasks.map_index(2, i => people[i].post_call(acts[i]))
      has_declined = abbey.room().status is :sitting(_)
      expect replies.map(reply => reply.status() == 200) == [has_declined, not has_declined]
    })
  })
}

test "if everyone declines, the election ends with no abbot" with scenarios, test_tabs {
  play(() => {
    abbey = at_first_scrutiny(rules: Rules { least_years_professed: 35 })
    elect(abbey, "Bede")
    abbey.monk("Bede").send(Server.answering.decline(scrutiny_number(1)))
    elect(abbey, "Anselm")
    abbey.monk("Anselm").send(Server.answering.decline(scrutiny_number(2)))
    tab = abbey.monk("Egbert").open_tab("/")
    expect tab.is_visible("No abbot was chosen")
    expect tab.texts(css(".result h3"))
      == ["Anselm was elected, and declined", "Bede was elected, and declined"]
  })
}

test "of two answers that are given at the same moment, one counts" with scenarios {
  play(() => {
    abbey = at_first_scrutiny()
    elect(abbey, "Bede")
    answers = [
      Server.answering.accept(scrutiny_number(1)),
      Server.answering.decline(scrutiny_number(1)),
    ]
    simulate(only: [], () => {
      replies = tasks.map_index(2, i => abbey.monk("Bede").post_call(answers[i]))
      has_accepted = abbey.room().status is :ended(_)
      expect replies.map(reply => reply.status() == 200) == [has_accepted, not has_accepted]
    })
  })
}
