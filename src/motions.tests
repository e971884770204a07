import tasks
import test_tabs { css }
import server/scenarios { TestClient, kill, start, wait }
import ./answering
import ./house { bede_by_four_to_two, House, room_for, scrutiny_number, with_rules_frozen }
import ./main { play }
import ./motions
import ./tellers

// Returns the proposal as everyone is then shown it.
pub fn proposed_by(
  secretary: TestClient,
  reason: Str = "The notice was late.",
) -> Seen<ShownMotion> {
  progress = Seen.of(Progress { election: 1, results: room_for(secretary).results.size })
  secretary.send(Server.motions.propose(progress, Reason.of(reason) else panic("give a reason")))
  Seen.of(room_for(secretary).motion?.shown else panic("no proposal stands"))
}

// Felix reads that Bede has won, and proposes to dissolve.
fn with_unwelcome_count() -> (House, Seen<ShownMotion>) {
  abbey = with_rules_frozen()
  abbey.vote(bede_by_four_to_two)
  abbey.secretary.send(Server.presiding.appoint_teller(1, "Felix"))
  (abbey, proposed_by(abbey.secretary))
}

test "a proposal dissolves the election only when another teller agrees" with scenarios {
  play(() => {
    (abbey, seen) = with_unwelcome_count()
    kill()
    start([])
    stall = room_for(abbey.monk("Egbert"))
    expect stall.motion?.shown.reason == "The notice was late." and stall.results.is_empty()
    expect stall.status is :sitting(sitting) and sitting.count_to_check is none
    for brother in [copy abbey.secretary, abbey.monk("Egbert")] {
      expect brother.send(Server.motions.agree(seen)) fails e and e.kind is :forbidden
    }

    abbey.monk("Cuthbert").send(Server.motions.agree(seen))
    expect abbey.monk("Cuthbert").send(Server.tellers.confirm(scrutiny_number(1))) fails e
      and e.message == "That election has ended."
    ended = room_for(abbey.monk("Dunstan"))
    expect ended.status == :ended(:dissolved("The notice was late."))
    expect ended.results.is_empty() and ended.motion is none
    expect abbey.minutes()[4..] == [
      "Felix proposed to dissolve the election: The notice was late.",
      "Cuthbert agreed with Felix, and the election was dissolved: The notice was late.",
    ]
  })
}

test "a proposal lapses when the count is announced, and the election goes on" with scenarios {
  play(() => {
    (abbey, seen) = with_unwelcome_count()
    abbey.confirm()
    expect abbey.room().motion is none
    expect abbey.monk("Dunstan").send(Server.motions.agree(seen)) fails e
      and e.message.contains("lapsed")
    abbey.monk("Bede").send(Server.answering.accept(scrutiny_number(1)))
    expect abbey.room().status == :ended(:accepted("Bede"))
    expect abbey.minutes()[7..] == [
      "Scrutiny 1 elected Bede.",
      "The proposal to dissolve the election lapsed.",
      "Bede accepted.",
    ]
  })
}

test "one proposal stands at a time, and one that's made again is another" with scenarios {
  play(() => {
    (abbey, first) = with_unwelcome_count()
    expect proposed_by(abbey.secretary, reason: "We're tired.") fails e
      and e.message == "Felix has already proposed to dissolve it."
    expect abbey.monk("Cuthbert").send(Server.motions.withdraw(first)) fails e
      and e.kind is :forbidden
    abbey.admin.send(Server.motions.withdraw(first))
    expect abbey.minutes().last() == "The secretary withdrew the proposal to dissolve the election."

    second = proposed_by(abbey.secretary)
    expect abbey.monk("Cuthbert").send(Server.motions.agree(first)) fails e
      and e.code == "changed_elsewhere"
    expect abbey.secretary.send(Server.motions.withdraw(first)) fails e
      and e.code == "changed_elsewhere"
    expect abbey.room().motion?.shown == second.value
  })
}

test "of an agreement and a second confirmation at the same moment, one counts" with scenarios {
  play(() => {
    (abbey, seen) = with_unwelcome_count()
    abbey.monk("Cuthbert").send(Server.tellers.confirm(scrutiny_number(1)))
    acts = [Server.motions.agree(seen), Server.tellers.confirm(scrutiny_number(1))]
    simulate(only: [], () => {
      replies = tasks.map_index(2, i => abbey.monks()[2 + i].post_call(acts[i]))
      is_dissolved = abbey.room().status is :ended(_)
      expect replies.map(reply => reply.status() == 200) == [is_dissolved, not is_dissolved]
      expect abbey.room().results.is_empty() == is_dissolved
    })
  })
}

test "the chapter room shows a proposal to everyone, and offers it to the other tellers"
    with scenarios, test_tabs {
  play(() => {
    abbey = with_rules_frozen()
    abbey.vote(bede_by_four_to_two)
    (office, stall) = (abbey.secretary.open_tab("/"), abbey.monk("Egbert").open_tab("/"))
    office.click("Appoint another teller")
    office.type("New teller", "Felix")
    office.click("Appoint")
    office.click("Propose to dissolve")
    office.type("Reason", "The notice was late.")
    office.click("Propose it")
    wait(2s)
    for tab in [copy office, copy stall] {
      expect tab.is_visible("Felix proposes to dissolve the election")
      expect tab.is_visible("The notice was late.") and tab.is_visible("With the tellers")
      expect not tab.is_visible("Agree to dissolve") and not tab.is_visible("Propose to dissolve")
    }

    expect stall.count(css(".bars")) == 0 and not stall.is_visible("Withdraw the proposal")

    desk = abbey.monk("Cuthbert").open_tab("/")
    desk.click("Agree to dissolve")
    desk.click("Dissolve it")
    wait(2s)
    expect stall.is_visible("The election was dissolved")
      and stall.is_visible("The notice was late.")
    expect stall.count(css(".bars, .motion")) == 0
  })
}

test "a teller who's appointed while a scrutiny is open can agree" with scenarios, test_tabs {
  play(() => {
    abbey = with_rules_frozen()
    abbey.vote(["Bede"])
    office = abbey.secretary.open_tab("/")
    expect not office.is_visible("Appoint another teller")
    seen = proposed_by(abbey.secretary)
    wait(2s)
    office.click("Appoint another teller")
    expect office.texts(css("option")) == ["Bede", "Aelred", "Egbert", "Felix"]
    office.type("New teller", "Egbert")
    office.click("Appoint")
    abbey.monk("Egbert").send(Server.motions.agree(seen))
    expect abbey.room().status is :ended(:dissolved(_))
  })
}

test "a teller who was asked about one proposal doesn't sign the next" with scenarios, test_tabs {
  (is_sent, pause) = (each(false, true), each(0s, 5s))
  play(() => {
    (abbey, _) = with_unwelcome_count()
    (office, desk) = (abbey.secretary.open_tab("/"), abbey.monk("Dunstan").open_tab("/"))
    desk.click("Agree to dissolve")
    if is_sent {
      desk.set_network(:late_request(20s))
      desk.click("Dissolve it")
    }

    office.click("Withdraw the proposal")
    wait(pause)
    second = proposed_by(abbey.secretary, reason: "Bede isn't fit.")
    wait(2s)
    if not is_sent and desk.is_visible("Dissolve it") { desk.click("Dissolve it") }
    wait(1m)
    expect abbey.room().motion?.shown == second.value
  })
}
