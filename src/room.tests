// What the chapter room shows while the tellers carry a paper.
import test_tabs { BrowserTab, css }
import server/scenarios { kill, start, wait }
import ./absences { away }
import ./ballot_page { cast_on_page, go_as_far_as, name_on_ballot, Reached }
import ./house { offered_by, scrutiny_number, waiting_for_aelred, with_named, with_two_named }
import ./main { play }
import ./motions { proposed_by }
import ./presiding
import ./tellers
import ./account

const take_back = "I'm the teller: take it back"

fn buttons(tab: BrowserTab) -> List<Text> { tab.texts(css("main button")) }

test "everyone sees who carries a paper, and it's on the first teller's screen alone"
    with scenarios, test_tabs {
  play(() => {
    abbey = with_named(["Aelred"])
    abbey.open()
    (tablet, desk, stall) = (
      abbey.monk("Cuthbert").open_tab("/"),
      abbey.monk("Dunstan").open_tab("/"),
      abbey.monk("Egbert").open_tab("/"),
    )
    expect buttons(stall) == ["Cast my ballot"]
    expect buttons(desk) == ["Cast my ballot", "Offer to carry the paper to Aelred"]
    tablet.click("Felix")
    tablet.click("Offer to carry the paper to Aelred")
    wait(2s)
    expect stall.is_visible("Cuthbert offers to carry the paper to Aelred")
    expect buttons(stall) == ["Cast my ballot"]
      and buttons(tablet) == ["Call it off", "Cast my ballot"]
    expect not tablet.is_visible("The ballot of Aelred")

    desk.click("Join him")
    wait(2s)
    for tab in [copy desk, copy stall] {
      expect tab.is_visible("Cuthbert and Dunstan are carrying the paper to Aelred")
      expect not tab.is_visible("The ballot of Aelred")
    }

    expect desk.texts(css("label:has(:disabled)")) == ["Dunstan"]
    expect tablet.is_visible("The ballot of Aelred") and not tablet.is_checked("Felix")
    expect tablet.texts(css("label:has(:disabled)")) == ["Aelred"]
    cast_on_page(tablet, "Cuthbert")
    wait(2s)
    expect stall.texts(css(".stalls .voted span:not(.sr-only)")) == ["Aelred"]

    tablet.click(take_back)
    expect tablet.texts(css("label:has(:disabled)")) == ["Cuthbert"]
    cast_on_page(tablet, "Bede")
    expect abbey.who_voted() == ["Aelred", "Cuthbert"] and buttons(tablet).is_empty()
  })
}

test "a screen that has an elector's paper offers none of a teller's or a secretary's acts"
    with scenarios, test_tabs {
  play(() => {
    abbey = waiting_for_aelred()
    abbey.secretary.send(Server.presiding.appoint_teller(1, "Felix"))
    abbey.monk("Dunstan").send(Server.carrying.join(offered_by(abbey.secretary)))
    tablet = abbey.secretary.open_tab("/")
    expect buttons(tablet) == ["Cast the ballot of Aelred", "Call it off"]
    _ = proposed_by(account.signed_in("admin"))
    wait(2s)
    expect buttons(tablet) == ["Cast the ballot of Aelred", "Call it off"]
    expect tablet.is_visible("The notice was late.")
      and not tablet.is_visible("Appoint another teller")

    tablet.click("Call it off")
    tablet.click(take_back)
    expect tablet.is_visible("Agree to dissolve") and not tablet.is_disabled("Close the scrutiny")
  })
}

test "the secretary can appoint a teller to join an offer, and can't close once he has"
    with scenarios, test_tabs {
  play(() => {
    abbey = waiting_for_aelred()
    seen = offered_by(abbey.monk("Cuthbert"))
    office = abbey.secretary.open_tab("/")
    office.click("Appoint another teller")
    expect office.texts(css("option")) == ["Bede", "Egbert", "Felix"]
    office.type("New teller", "Egbert")
    office.click("Appoint")
    expect not office.is_disabled("Close the scrutiny")
    abbey.monk("Egbert").send(Server.carrying.join(seen))
    wait(2s)
    expect office.is_disabled("Close the scrutiny")
  })
}

test "a teller's screen doesn't show the choice while it's on its way, or once it has failed"
    with scenarios, test_tabs {
  play(() => {
    abbey = with_two_named()
    _ = abbey.send_out()
    tablet = abbey.monk("Cuthbert").open_tab("/")
    tablet.set_network(:offline)
    cast_on_page(tablet, "Bede")
    wait(each(1s, 2m))
    expect not tablet.is_checked("Bede") and not tablet.screen().contains("for Bede")
  })
}

test "a carried ballot that closes the scrutiny shows no count until the screen is taken back"
    with scenarios, test_tabs {
  play(() => {
    abbey = waiting_for_aelred()
    _ = abbey.send_out()
    tablet = abbey.monk("Cuthbert").open_tab("/")
    tablet.set_network(each(:ok, :lost_request(1), :lost_reply(1), :repeat(5s)))
    cast_on_page(tablet, "Bede")
    wait(45s)
    asking = tablet.screen()
    expect tablet.is_visible("The ballot of Aelred is in the urn.")
      and buttons(tablet) == [take_back]
    expect not asking.contains("Bede")
    kill()
    start([])
    tablet.reload()
    expect tablet.screen() == asking

    tablet.click(take_back)
    for desk in [tablet, abbey.monk("Dunstan").open_tab("/")] {
      expect desk.texts(css(".bars .name, .bars .votes")) == ["Bede", "4", "Cuthbert", "2"]
      desk.click("Confirm the count")
    }

    expect abbey.room().status is :awaiting(elect) and elect.name == "Bede"
  })
}

test "a lent screen shows no count even if others announce it and the election ends"
    with scenarios, test_tabs {
  play(() => {
    abbey = waiting_for_aelred()
    abbey.secretary.send(Server.presiding.appoint_teller(1, "Egbert"))
    abbey.monk("Cuthbert").send(abbey.carried_ballot(abbey.send_out(), "Bede"))
    expect house.sitting_for(abbey.monk("Cuthbert")).count_to_check is none
    for teller in [abbey.monk("Dunstan"), abbey.monk("Egbert")] {
      teller.send(Server.tellers.confirm(scrutiny_number(1)))
    }

    abbey.monk("Bede").send(Server.answering.accept(scrutiny_number(1)))

    tablet = abbey.monk("Cuthbert").open_tab("/")
    expect not tablet.screen().contains("Bede")
    tablet.click(take_back)
    expect tablet.is_visible("Habemus abbatem")
  })
}

test "a paper that another teller calls off doesn't turn into the first teller's own ballot"
    with scenarios, test_tabs {
  play(() => {
    abbey = with_two_named()
    _ = abbey.send_out()
    tablet = abbey.monk("Cuthbert").open_tab("/")
    abbey.monk("Dunstan").open_tab("/").click("Call it off")
    wait(2s)
    expect tablet.is_visible("The paper for Aelred was called off, and nothing was cast.")
    expect buttons(tablet) == [take_back]
    tablet.click(take_back)
    expect buttons(tablet) == [
      "Cast my ballot",
      "Offer to carry the paper to Aelred",
      "Offer to carry the paper to Egbert",
    ]
  })
}

test "a teller who calls off his own paper doesn't leave the count in the elector's hands"
    with scenarios, test_tabs {
  is_from_phone = each(true, false)
  play(() => {
    abbey = waiting_for_aelred()
    _ = abbey.send_out()
    abbey.secretary.send(away("Aelred"))
    (tablet, phone) =
      (abbey.monk("Cuthbert").open_tab("/"), abbey.monk("Cuthbert").open_tab("/", browser: "phone"))
    (if is_from_phone { phone } else { copy tablet }).click("Call it off")
    wait(2s)
    expect abbey.minutes().last() == "Scrutiny 1 closed without Aelred, who was away."
    expect tablet.is_visible("The paper for Aelred was called off, and nothing was cast.")
    asking = tablet.screen()
    expect buttons(tablet) == [take_back] and not asking.contains("Bede")
    tablet.reload()
    expect tablet.screen() == asking

    tablet.click(take_back)
    expect tablet.texts(css(".bars .name, .bars .votes")) == ["Bede", "3", "Cuthbert", "2"]
    expect tablet.has_text(css(".arithmetic"), "takes 4 votes")
  })
}

test "a teller who calls off his own paper has to take his screen back only if it was out"
    with scenarios, test_tabs {
  play(() => {
    abbey = with_named(["Aelred"])
    abbey.open()
    _ = abbey.send_out()
    tablet = abbey.monk("Cuthbert").open_tab("/")
    tablet.click("Call it off")
    expect buttons(tablet) == [take_back]

    own: List<Text> = ["Cast my ballot", "Offer to carry the paper to Aelred"]
    tablet.click(take_back)
    expect buttons(tablet) == own
    tablet.click("Offer to carry the paper to Aelred")
    tablet.click("Call it off")
    expect buttons(tablet) == own
  })
}

test "a paper that's dissolved with its election doesn't turn into the teller's ballot in the next"
    with scenarios, test_tabs {
  play(() => {
    abbey = with_two_named()
    _ = abbey.send_out()
    tablet = abbey.monk("Cuthbert").open_tab("/")
    abbey.monk("Dunstan").send(Server.motions.agree(proposed_by(abbey.secretary)))
    abbey.propose(named: ["Aelred", "Egbert"])
    abbey.freeze()
    abbey.open()
    wait(2s)
    expect buttons(tablet) == [take_back]
    tablet.click(take_back)
    expect tablet.is_visible("Cast my ballot")
  })
}

test "a name that's ticked stays ticked while others vote or carry a paper"
    with scenarios, test_tabs {
  play(() => {
    abbey = with_two_named()
    stall = abbey.monk("Bede").open_tab("/")
    stall.click(name_on_ballot("Felix"))
    _ = abbey.send_out()
    tablet = abbey.monk("Cuthbert").open_tab("/")
    tablet.click(name_on_ballot("Bede"))
    abbey.vote_for("Bede", ["Dunstan"])
    wait(2s)
    expect stall.is_checked("Felix") and tablet.is_checked("Bede")
  })
}

type Interruption = cast_elsewhere | called_off | out_again | dissolved

test "however a carried paper goes, the teller's screen is the same whatever was chosen"
    with scenarios, test_tabs {
  set_time_limit(3m)
  (reached, interruption) = (each(Reached.all), each(Interruption.all))
  play(() => {
    abbey = with_two_named()
    seen = abbey.send_out()
    tablets = ["Bede", "A blank ballot"].map(choice => {
      tablet = abbey.monk("Cuthbert").open_tab("/", browser: choice)
      go_as_far_as(tablet, reached, choice)
      tablet
    })

    match interruption {
      :cast_elsewhere => abbey.monk("Cuthbert").send(abbey.carried_ballot(seen, "Felix"))
      :called_off | :out_again => abbey.monk("Dunstan").send(Server.carrying.call_off(seen))
      :dissolved => abbey.monk("Dunstan").send(Server.motions.agree(proposed_by(abbey.secretary)))
    }

    if interruption is :out_again { _ = abbey.send_out(elector: "Egbert") }
    wait(1m)
    expect tablets[0].screen() == tablets[1].screen()
    abbey.take_back()
    wait(2s)
    expect tablets[0].screen() == tablets[1].screen()
    if interruption is :dissolved { return }
    expect not tablets[0].is_checked("Bede")
    expect abbey.who_voted().size == Int(interruption is :cast_elsewhere)
  })
}
