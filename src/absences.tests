import calls { Edit, ExportCall }
import tasks
import test_tabs { BrowserTab, css }
import server/scenarios { TestClient, kill, start, wait }
import ../share/house_rules { Round, Rules, Setup }
import ./answering
import ./ballot_page { cast_on_page }
import ./carrying
import ./house {
  House, offered_by, room_for, scrutiny_number, sitting_for, waiting_for_aelred, with_rules_frozen,
  with_two_named,
}
import ./main { play }
import ./preparing
import ./presiding { Progress }
import ./voting

pub fn away(name: Str) -> ExportCall<()> { Server.absences.mark_away(1, name) }

pub fn back(name: Str) -> ExportCall<()> { Server.absences.mark_back(1, name) }

test "only a secretary marks an elector, and the mark lasts as long as the election"
    with scenarios {
  play(() => {
    abbey = with_rules_frozen()
    expect abbey.monk("Cuthbert").send(away("Egbert")) fails e and e.kind is :forbidden
    abbey.secretary.send(away("Egbert"))
    expect abbey.monk("Egbert").send(back("Egbert")) fails e and e.kind is :forbidden
    expect abbey.secretary.send(away("Egbert")) fails e
      and e.message == "Egbert is already marked away."
    expect abbey.secretary.send(back("Bede")) fails e and e.message == "Bede isn't marked away."
    expect abbey.secretary.send(away("Gregory")) fails e and e.message.contains("Only an elector")

    kill()
    start([])
    expect room_for(abbey.monk("Aelred")).away == ["Egbert"]

    progress = calls.Seen.of(Progress { election: 1, results: 0 })
    abbey.secretary.send(Server.presiding.dissolve(progress, "The notice was late."))
    expect abbey.secretary.send(back("Egbert")) fails e and e.message == "That election has ended."
    expect abbey.room().away.is_empty()

    copied = abbey.secretary.send(Server.preparing.setup())
    next = Setup { ..copied, tellers: abbey.tellers.map(name => abbey.id_of(name)) }
    _ = abbey.secretary.send(Server.preparing.save(Edit.of(copied, next)))
    abbey.freeze()
    expect abbey.room().id == 2 and abbey.room().away.is_empty()
  })
}

test "the minutes give each marking, with who made it" with scenarios {
  play(() => {
    abbey = with_rules_frozen()
    for name in ["Egbert", "Felix", "Aelred"] { abbey.secretary.send(away(name)) }
    abbey.admin.send(back("Felix"))
    expect abbey.room().away == ["Aelred", "Egbert"]
    expect abbey.minutes()[1..] == [
      "Felix marked Egbert away.",
      "Felix marked Felix away.",
      "Felix marked Aelred away.",
      "The secretary marked Felix back.",
    ]
  })
}

test "a ballot ends its voter's mark and no other, and one that's refused ends none"
    with scenarios {
  play(() => {
    abbey = with_two_named()
    for name in ["Aelred", "Bede", "Cuthbert", "Egbert"] { abbey.secretary.send(away(name)) }
    expect abbey.vote_for("Bede", ["Bede"]) fails e and e.message.contains("for yourself")
    expect room_for(abbey.monk("Bede")).away.size == 4

    abbey.vote_for("Cuthbert", ["Bede"])
    expect room_for(abbey.monk("Bede")).away.sorted() == ["Aelred", "Cuthbert", "Egbert"]
    abbey.monk("Cuthbert").send(abbey.carried_ballot(abbey.send_out(), "Bede"))
    expect room_for(abbey.monk("Bede")).away.sorted() == ["Cuthbert", "Egbert"]

    // A mark that comes after his ballot outlasts the others' ballots.
    abbey.secretary.send(away("Aelred"))
    abbey.vote_for("Bede", ["Cuthbert"])
    expect room_for(abbey.monk("Bede")).away.sorted() == ["Aelred", "Egbert"]
  })
}

fn opened(marked: [Str], rules: Rules = Rules {}) -> House {
  abbey = with_rules_frozen(rules: rules)
  for name in marked { abbey.secretary.send(away(name)) }
  abbey.open()
  abbey
}

fn is_open(reader: TestClient) -> Bool { sitting_for(reader).phase is :open }

fn attendance(abbey: House) -> List<Text> {
  abbey.monk("Aelred").open_tab("/records/1").texts(css(".attendance p"))
}

test "a scrutiny closes with the last ballot of those who aren't away" with scenarios, test_tabs {
  play(() => {
    abbey = opened(["Egbert"])
    expect room_for(abbey.monk("Aelred")).away == ["Egbert"]
    abbey.vote_for("Bede", ["Aelred", "Cuthbert", "Dunstan"])
    abbey.vote_for("Cuthbert", ["Bede"])
    expect is_open(abbey.secretary)
    abbey.vote_for("Bede", ["Felix"])
    expect abbey.minutes()[3..] == ["Scrutiny 1 closed without Egbert, who was away."]
    expect abbey.vote_for("Bede", ["Egbert"]) fails e and e.message == "That scrutiny has closed."
    expect abbey.announce() == "Bede 4, Cuthbert 1, with 4 needed, elects Bede"
    expect attendance(abbey) == ["Egbert was away."]
  })
}

fn vote_without_egbert(abbey: House) {
  abbey.vote_for("Bede", ["Aelred", "Cuthbert", "Dunstan"])
  abbey.vote_for("Cuthbert", ["Bede", "Felix"])
}

test "a marking can close a scrutiny, and the next waits for him once he's back"
    with scenarios, test_tabs {
  play(() => {
    abbey = opened([])
    vote_without_egbert(abbey)
    abbey.secretary.send(away("Egbert"))
    expect abbey.minutes()[2..]
      == ["Felix marked Egbert away.", "Scrutiny 1 closed without Egbert, who was away."]
    expect abbey.announce() == "Bede 3, Cuthbert 2, with 4 needed, elects nobody"

    abbey.open()
    expect abbey.room().away == ["Egbert"]
    abbey.secretary.send(back("Egbert"))
    vote_without_egbert(abbey)
    expect is_open(abbey.secretary)
    abbey.close()
    abbey.confirm()
    expect attendance(abbey) == ["Egbert was away.", "Egbert didn't vote."]
  })
}

test "one who is marked away keeps his vote" with scenarios, test_tabs {
  play(() => {
    abbey = opened(["Egbert"])
    abbey.vote_for("Bede", ["Egbert"])
    expect abbey.room().away.is_empty()
    vote_without_egbert(abbey)
    expect abbey.minutes().last() == "Scrutiny 1 closed, since everyone had voted."
    expect abbey.announce() == "Bede 4, Cuthbert 2, with 4 needed, elects Bede"
    expect attendance(abbey) == ["Everyone who was called voted."]
  })
}

test "a ballot from before the mark stays in the urn, and its voter can be elected"
    with scenarios, test_tabs {
  play(() => {
    abbey = opened([])
    abbey.vote_for("Cuthbert", ["Bede"])
    abbey.secretary.send(away("Bede"))
    abbey.vote_for("Bede", ["Aelred", "Cuthbert", "Dunstan", "Egbert", "Felix"])
    expect abbey.minutes().last() == "Scrutiny 1 closed, since everyone had voted."
    expect abbey.announce() == "Bede 5, Cuthbert 1, with 4 needed, elects Bede"
    expect attendance(abbey) == ["Everyone who was called voted."]
    abbey.monk("Bede").send(Server.answering.accept(scrutiny_number(1)))
    expect abbey.room().status == :ended(:accepted("Bede"))
  })
}

test "those who are away still count in a majority of all who are called"
    with scenarios, test_tabs {
  play(() => {
    abbey = opened(["Egbert", "Aelred"], rules: Rules { basis: :voters })
    abbey.vote_for("Bede", ["Cuthbert", "Dunstan", "Felix"])
    abbey.vote_for("Cuthbert", ["Bede"])
    expect abbey.minutes().last() == "Scrutiny 1 closed without Aelred and Egbert, who were away."
    expect abbey.announce() == "Bede 3, Cuthbert 1, with 4 needed, elects nobody"
    expect attendance(abbey) == ["Aelred and Egbert were away."]
  })
}

test "the record goes by the marks at the closing, and leaves out one who wasn't called"
    with scenarios, test_tabs {
  play(() => {
    rounds = [Round { majority: :two_thirds }, Round { majority: :most_votes, narrowing: :two }]
    abbey = opened(["Egbert"], rules: Rules { rounds })
    abbey.vote_for("Bede", ["Cuthbert", "Dunstan"])
    abbey.vote_for("Aelred", ["Bede", "Felix"])
    abbey.close()
    abbey.secretary.send(back("Egbert"))
    abbey.secretary.send(away("Aelred"))
    abbey.confirm()

    // Aelred stands aside in the runoff.
    abbey.open()
    abbey.vote_for("Bede", ["Cuthbert", "Dunstan", "Egbert", "Felix"])
    abbey.confirm()
    expect attendance(abbey)
      == ["Egbert was away.", "Aelred didn't vote.", "Everyone who was called voted."]
  })
}

test "a scrutiny stays open until it has its quorum, though everyone is away" with scenarios {
  play(() => {
    abbey = opened(["Aelred", "Bede", "Cuthbert", "Dunstan", "Egbert", "Felix"])
    for voter in ["Aelred", "Egbert", "Felix", "Bede"] {
      expect is_open(abbey.secretary)
      abbey.vote_for("Cuthbert", [voter])
    }

    // The two who are still away are the tellers.
    expect abbey.minutes().last()
      == "Scrutiny 1 closed without Cuthbert and Dunstan, who were away."
    expect abbey.announce() == "Cuthbert 4, with 3 needed, elects Cuthbert"
  })
}

test "the last two stand aside in a runoff, though that leaves too few who aren't away"
    with scenarios {
  play(() => {
    rounds = [Round { majority: :two_thirds }, Round { majority: :most_votes, narrowing: :two }]
    abbey = opened(["Dunstan", "Egbert"], rules: Rules { rounds })
    abbey.vote_for("Bede", ["Aelred", "Cuthbert"])
    abbey.vote_for("Aelred", ["Bede", "Felix"])
    abbey.confirm()
    expect abbey.sitting().standing_aside.sorted() == ["Aelred", "Bede"]
  })
}

test "a marking closes nothing where all have to vote" with scenarios {
  play(() => {
    abbey = opened([], rules: Rules { quorum: :everyone })
    vote_without_egbert(abbey)
    abbey.secretary.send(away("Egbert"))
    expect is_open(abbey.secretary)
  })
}

test "a paper that's out is waited for, until it's cast or called off" with scenarios {
  is_cast = each(true, false)
  play(() => {
    abbey = waiting_for_aelred()
    out = abbey.send_out()
    abbey.secretary.send(away("Aelred"))
    expect is_open(abbey.secretary)
    if is_cast {
      abbey.monk("Cuthbert").send(abbey.carried_ballot(out, "Bede"))
      expect abbey.minutes().last() == "Scrutiny 1 closed, since everyone had voted."
    } else {
      abbey.monk("Dunstan").send(Server.carrying.call_off(out))
      expect abbey.minutes().last() == "Scrutiny 1 closed without Aelred, who was away."
    }

    // Aelred still holds Cuthbert's screen.
    expect sitting_for(abbey.monk("Cuthbert")).count_to_check is none
    abbey.confirm()
    expect abbey.last_count().ballots == 5 + Int(is_cast)
  })
}

test "an offer that nobody has joined lapses when a marking closes the scrutiny" with scenarios {
  play(() => {
    abbey = waiting_for_aelred()
    unjoined = offered_by(abbey.monk("Cuthbert"))
    abbey.secretary.send(away("Aelred"))
    expect sitting_for(abbey.monk("Bede")).paper is none
    expect abbey.monk("Dunstan").send(Server.carrying.join(unjoined)) fails e
      and e.message == "That scrutiny has closed."
  })
}

test "of a marking and his ballot at the same moment, the first closes the scrutiny"
    with scenarios {
  play(() => {
    abbey = opened([])
    vote_without_egbert(abbey)
    people = [abbey.monk("Egbert"), copy abbey.secretary, copy abbey.admin]
    acts = [Server.voting.cast(scrutiny_number(1), none), away("Egbert"), away("Egbert")]
    simulate(only: [], () => {
      are_taken = tasks.map_index(3, i => people[i].post_call(acts[i]).status() == 200)
      expect are_taken[1] != are_taken[2] and abbey.room().away == ["Egbert"]
      expect sitting_for(abbey.monk("Cuthbert")).count_to_check?.ballots == 5 + Int(are_taken[0])
      how = if are_taken[0] {
        ", since everyone had voted"
      } else {
        " without Egbert, who was away"
      }

      expect abbey.minutes().filter(line => line.contains("closed")) == ["Scrutiny 1 closed{how}."]
    })
  })
}

fn mark_on_page(tab: BrowserTab, name: Str) {
  if not tab.is_visible("Mark away") { tab.click("Mark an elector away") }
  tab.type("Elector who is away", name)
  tab.click("Mark away")
}

pub fn shown_away(tab: BrowserTab) -> List<Text> { tab.texts(css(".away li div")) }

test "the secretary marks in the chapter room, and everyone sees there who is away"
    with scenarios, test_tabs {
  play(() => {
    abbey = with_rules_frozen()
    (desk, stall) = (abbey.secretary.open_tab("/"), abbey.monk("Aelred").open_tab("/"))
    expect not stall.is_visible("Away")
    for name in ["Egbert", "Bede"] { mark_on_page(desk, name) }
    wait(2s)
    expect shown_away(stall) == ["Bede is away.", "Egbert is away."]
    expect not stall.is_visible("Mark an elector away") and not stall.is_visible("Mark back Bede")
    expect desk.texts(css("option"))
      == ["Choose an elector", "Aelred", "Cuthbert", "Dunstan", "Felix"]

    desk.click("Open scrutiny 1")
    wait(2s)
    stall.click("Cuthbert")
    desk.click("Mark back Bede")
    wait(2s)
    expect shown_away(stall) == ["Egbert is away."] and stall.is_checked("Cuthbert")
    expect stall.texts(css(".stalls li")).filter(text => text.contains("away"))
      == ["Egbert away hasn't voted"]
    expect desk.is_visible(
      "It closes by itself when all who aren't away have voted, and the quorum of 4 is met."
    )

    own = abbey.monk("Egbert").open_tab("/")
    cast_on_page(own, "Bede")
    wait(2s)
    expect shown_away(stall).is_empty()
  })
}

test "the page asks before a marking that may close the scrutiny" with scenarios, test_tabs {
  play(() => {
    abbey = opened([])
    vote_without_egbert(abbey)
    desk = abbey.secretary.open_tab("/")
    mark_on_page(desk, "Egbert")
    desk.click("Cancel")
    expect is_open(abbey.secretary) and shown_away(desk).is_empty()

    desk.set_network(:lost_reply(1))
    desk.click("Mark away")
    desk.click("Mark him away")
    wait(1m)
    expect desk.is_visible("With the tellers") and shown_away(desk) == ["Egbert is away."]
    expect abbey.minutes().count(line => line.contains("marked")) == 1
  })
}

test "marks can be seen and changed between scrutinies, and until the election ends"
    with scenarios, test_tabs {
  play(() => {
    abbey = opened(["Egbert"])
    vote_without_egbert(abbey)
    abbey.confirm()
    desk = abbey.secretary.open_tab("/")
    expect shown_away(desk) == ["Egbert is away."]

    desk.click("Open scrutiny 2")
    abbey.vote_for("Bede", ["Aelred", "Cuthbert", "Dunstan", "Felix"])
    abbey.vote_for("Cuthbert", ["Bede"])
    abbey.confirm()
    wait(2s)
    mark_on_page(desk, "Bede")
    expect shown_away(desk) == ["Bede is away.", "Egbert is away."]

    abbey.monk("Bede").send(Server.answering.accept(scrutiny_number(2)))
    wait(2s)
    expect shown_away(desk).is_empty() and not desk.is_visible("Mark an elector away")
  })
}
