// The first teller's screen, while an elector holds it: first with his paper on it, and then lent,
// until the teller takes it back.
import calls { Seen }
import test_tabs { BrowserTab, css }
import server/scenarios { TestClient, kill, start, wait }
import ./absences { away, shown_away }
import ./account { sign_in_by_form, signed_in }
import ./answering
import ./ballot_page { cast_button, cast_on_page, go_as_far_as, Hand, name_on_ballot, Reached }
import ./carrying
import ./house {
  jarrow, offered_by, room_for, scrutiny_number, sitting_for, waiting_for_aelred, with_named,
  with_twenty_electors, with_two_named,
}
import ./main { play }
import ./motions { proposed_by }
import ./presiding
import ./roll { particulars }
import ./tellers

const take_back = "I'm the teller: take it back"

const window_height = 800

fn buttons(tab: BrowserTab) -> List<Text> { tab.texts(css("main button")) }

fn small_screen(teller: TestClient, browser: Str = "tablet") -> BrowserTab {
  tab = teller.open_tab("/", browser: browser)
  tab.resize(390, window_height)
  tab
}

// It's in the window, and isn't under the bar at the top or the one at the bottom.
fn is_in_sight(tab: BrowserTab, target: Str) -> Bool {
  (box, bars) = (tab.bounding_box(target), tab.bounding_boxes(css(".shell > header, nav")))
  is_in_window = box.y >= 0.0 and box.y + box.height <= F64(window_height)
  is_in_window and not bars.any(bar => box.overlaps(bar))
}

// All that a teller could learn by looking: the words, how far the page is scrolled, and which
// names are ticked, ringed or under the pointer.
data Appearance { words: Text, scrolled_to: F64, marked: List<List<Text>> }

fn Appearance.new(tab: BrowserTab) -> Appearance {
  Appearance {
    words: tab.screen(),
    scrolled_to: tab.bounding_box(css("main")).y,
    marked: [
      tab.texts(css("label:has(:checked)")),
      tab.texts(css("label:has(:focus)")),
      tab.texts(css("label:hover")),
    ],
  }
}

fn expect_alike(tablets: [BrowserTab]) {
  for tablet in tablets[1..] { expect Appearance(tablet) == Appearance(tablets[0]) }
}

// Cuthbert changes his password on another device, which is returned.
fn end_other_sessions() -> TestClient {
  phone = signed_in("cuthbert")
  changing = Server.account.change_password("a-password", "another-password")
  phone.with_login(phone.post_call(changing))
}

// ## A paper goes out

test "everyone sees who carries a paper, and it's on the first teller's screen alone"
    with scenarios, test_tabs {
  play(() => {
    abbey = with_named(["Aelred"])
    abbey.open()
    (tablet, desk, stall) = (
      abbey.monk("Cuthbert").open_tab("/"),
      abbey.monk("Dunstan").open_tab("/"),
      abbey.monk("Egbert").open_tab("/"),
    )
    expect buttons(stall) == ["Cast my ballot"]
    expect buttons(desk) == ["Cast my ballot", "Offer to carry the paper to Aelred"]
    tablet.click("Felix")
    tablet.click("Offer to carry the paper to Aelred")
    wait(2s)
    expect stall.is_visible("Cuthbert offers to carry the paper to Aelred")
    expect buttons(stall) == ["Cast my ballot"]
      and buttons(tablet) == ["Call it off", "Cast my ballot"]
    expect not tablet.is_visible("The ballot of Aelred")

    desk.click("Join him")
    wait(2s)
    for tab in [copy desk, copy stall] {
      expect tab.is_visible("Cuthbert and Dunstan are carrying the paper to Aelred")
      expect not tab.is_visible("The ballot of Aelred")
    }

    expect desk.texts(css("label:has(:disabled)")) == ["Dunstan"]
    expect tablet.is_visible("The ballot of Aelred") and not tablet.is_checked("Felix")
    expect tablet.texts(css("label:has(:disabled)")) == ["Aelred"]
    cast_on_page(tablet, "Cuthbert")
    wait(2s)
    expect stall.texts(css(".stalls .voted span:not(.sr-only)")) == ["Aelred"]

    tablet.click(take_back)
    expect tablet.texts(css("label:has(:disabled)")) == ["Cuthbert"]
    cast_on_page(tablet, "Bede")
    expect abbey.who_voted() == ["Aelred", "Cuthbert"] and buttons(tablet).is_empty()
  })
}

test "a screen that has an elector's paper offers none of a teller's or a secretary's acts"
    with scenarios, test_tabs {
  play(() => {
    abbey = waiting_for_aelred()
    abbey.secretary.send(Server.presiding.appoint_teller(1, "Felix"))
    abbey.monk("Dunstan").send(Server.carrying.join(offered_by(abbey.secretary)))
    tablet = abbey.secretary.open_tab("/")
    expect buttons(tablet) == ["Cast the ballot of Aelred", "Call it off"]
    _ = proposed_by(abbey.admin)
    wait(2s)
    expect buttons(tablet) == ["Cast the ballot of Aelred", "Call it off"]
    expect tablet.is_visible("The notice was late.")
      and not tablet.is_visible("Appoint another teller")

    tablet.click("Call it off")
    tablet.click(take_back)
    expect tablet.is_visible("Agree to dissolve") and not tablet.is_disabled("Close the scrutiny")
  })
}

test "an elector who holds a secretary's screen can't mark anyone on it" with scenarios, test_tabs {
  play(() => {
    abbey = with_two_named()
    abbey.secretary.send(Server.presiding.appoint_teller(1, "Felix"))
    abbey.secretary.send(away("Egbert"))
    abbey.monk("Dunstan").send(Server.carrying.join(offered_by(abbey.secretary)))
    tablet = abbey.secretary.open_tab("/")
    expect tablet.is_visible("The ballot of Aelred") and shown_away(tablet) == ["Egbert is away."]
    expect not tablet.is_visible("Mark an elector away")
      and not tablet.is_visible("Mark back Egbert")
  })
}

test "a teller who is looking at the last names is told that the ballot is now Aelred's"
    with scenarios, test_tabs {
  set_time_limit(3m)
  play(() => {
    abbey = with_twenty_electors()
    (tablet, desk) = (small_screen(abbey.monk("Cuthbert")), abbey.monk("Dunstan").open_tab("/"))
    tablet.click("Offer to carry the paper to Aelred")
    tablet.hover(name_on_ballot("Thomas"))
    wait(2s)
    desk.click("Join him")
    wait(2s)
    expect is_in_sight(tablet, css("h3", text: "The ballot of Aelred"))

    tablet.click(name_on_ballot("Thomas"))
    tablet.click("Cast the ballot of Aelred")
    expect tablet.has_text(css("dialog"), "Cast the ballot of Aelred?")
      and tablet.has_text(css("dialog"), "It's for Thomas.")
    tablet.click("Cancel")
    expect abbey.who_voted().is_empty()
    expect desk.texts(cast_button) == ["Cast my ballot"]
  })
}

// What the teller is doing with his own ballot as the paper goes out.
type Doing = reading | ticking | answering | finished
type Scroll = Int where 0 <= it <= 1_000

test "whatever the teller was doing, a paper that goes out says whose it is at each step" (
  doing: Doing,
  scroll: Scroll,
  is_for_egbert: Bool,
  is_blank: Bool,
) with scenarios, test_tabs {
  set_time_limit(5m)
  (elector, choice) = (
    if is_for_egbert { "Egbert" } else { "Aelred" },
    if is_blank { "A blank ballot" } else { "Bede" },
  )
  play(() => {
    abbey = with_two_named()
    if doing is :finished { abbey.vote_for("Felix", ["Cuthbert"]) }
    seen = offered_by(abbey.monk("Cuthbert"), elector: elector)
    tablet = small_screen(abbey.monk("Cuthbert"))
    if doing is :ticking | :answering { tablet.click(name_on_ballot("Felix")) }
    tablet.scroll_by(css(".panel"), 0.0, F64(scroll))
    if doing is :answering { tablet.click(cast_button) }
    abbey.monk("Dunstan").send(Server.carrying.join(seen))
    wait(2s)
    expect is_in_sight(tablet, css("h3", text: "The ballot of {elector}"))
    expect tablet.count(css("dialog, :checked")) == 0 and not tablet.screen().contains("for Felix")

    tablet.click(name_on_ballot(choice))
    expect tablet.has_text(cast_button, elector)
    tablet.click(cast_button)
    expect tablet.has_text(css("dialog"), elector)
    tablet.click("Put it in the urn")
    expect abbey.who_voted().filter(name => name != "Cuthbert") == [Text(elector)]
  })
}

test "a name that's ticked stays ticked while others vote or carry a paper"
    with scenarios, test_tabs {
  play(() => {
    abbey = with_two_named()
    stall = abbey.monk("Bede").open_tab("/")
    stall.click(name_on_ballot("Felix"))
    _ = abbey.send_out()
    tablet = abbey.monk("Cuthbert").open_tab("/")
    tablet.click(name_on_ballot("Bede"))
    abbey.vote_for("Bede", ["Dunstan"])
    wait(2s)
    expect stall.is_checked("Felix") and tablet.is_checked("Bede")
  })
}

test "a paper's button and its question fit the screen, however long the elector's name"
    with scenarios, test_tabs {
  play(() => {
    abbey = jarrow(without_accounts: ["Aelred", "Egbert"])
    name = "Aelred of Rievaulx ".repeat(5) + "OSB"
    abbey.add(particulars(name))
    abbey.propose(named: ["Aelred", "Egbert", name])
    abbey.freeze()
    abbey.open()
    _ = abbey.send_out(elector: name)
    tablet = small_screen(abbey.monk("Cuthbert"))
    wait(1s)
    go_as_far_as(tablet, :asked, "Felix")
    expect not tablet.overflows_horizontally(css("html, dialog"))
  })
}

// ## It keeps no trace of a choice

test "a teller's screen doesn't show the choice while it's on its way, or once it has failed"
    with scenarios, test_tabs {
  play(() => {
    abbey = with_two_named()
    _ = abbey.send_out()
    tablet = abbey.monk("Cuthbert").open_tab("/")
    tablet.set_network(:offline)
    cast_on_page(tablet, "Bede")
    wait(each(1s, 2m))
    expect not tablet.is_checked("Bede") and not tablet.screen().contains("for Bede")
  })
}

test "a ballot that's cast by keyboard leaves no ring round its name, and counts if it arrives"
    with scenarios, test_tabs {
  play(() => {
    abbey = waiting_for_aelred()
    _ = abbey.send_out()
    tablet = abbey.monk("Cuthbert").open_tab("/")
    tablet.set_network(:late_request(20s))
    cast_on_page(tablet, "Felix", hand: :keyboard)
    expect not tablet.is_checked("Felix") and not tablet.is_focused("Felix")
    wait(1m)
    expect abbey.announce() == "Bede 3, Cuthbert 2, Felix 1, with 4 needed, elects nobody"
  })
}

// The first name, two others and the last.
const choices: List<Text> = ["Bede", "Felix", "Thomas", "A blank ballot"]

test "once he has said to put it in the urn, the screen looks the same whatever he chose"
    with scenarios, test_tabs {
  set_time_limit(5m)
  (hand, is_offline) = (each(Hand.all), each(true, false))
  play(() => {
    abbey = with_twenty_electors()
    _ = abbey.send_out()
    tablets = choices.map(choice => small_screen(abbey.monk("Cuthbert"), browser: choice))
    for i, tablet in tablets {
      tablet.set_network(if is_offline { :offline } else { :lost_request(100) })
      cast_on_page(tablet, choices[i], hand: hand)
    }

    for pause in [1s, 10s, 2m] {
      wait(pause)
      expect_alike(tablets)
    }

    if is_offline { expect is_in_sight(tablets[0], css(".ballot [role=alert]")) }

    // The browser may remember where the focus was, and go on from there.
    for key in ["shift+tab", "tab", "tab", "tab"] {
      for tablet in tablets { tablet.press(key) }
      expect_alike(tablets)
    }
  })
}

test "a paper comes back unmarked when its teller signs in again" with scenarios, test_tabs {
  reached = each(Reached.ticked, :asked)
  play(() => {
    var abbey = waiting_for_aelred()
    _ = abbey.send_out()
    tablet = abbey.monk("Cuthbert").open_tab("/")
    go_as_far_as(tablet, reached, "Felix")
    abbey.accounts["Cuthbert"] = end_other_sessions()
    wait(1m)
    sign_in_by_form(tablet, "cuthbert", "another-password")
    wait(2s)
    expect tablet.is_visible("The ballot of Aelred") and tablet.count(css(":checked, dialog")) == 0
    expect not tablet.screen().contains("for Felix") and not tablet.screen().contains("Aelred?")

    cast_on_page(tablet, "Bede")
    expect abbey.announce() == "Bede 4, Cuthbert 2, with 4 needed, elects Bede"
  })
}

type Departure = session_ended | reloaded | went_back

test "a paper that leaves the screen and comes back looks the same however it was marked"
    with scenarios, test_tabs {
  set_time_limit(5m)
  (reached, departure) = (each(Reached.all), each(Departure.all))
  play(() => {
    abbey = with_twenty_electors()
    _ = abbey.send_out()
    tablets = ["Bede", "Thomas"].map(choice => {
      tablet = signed_in("cuthbert").open_tab("/rules", browser: choice)
      tablet.resize(390, window_height)
      tablet.click("Chapter")
      go_as_far_as(tablet, reached, choice, hand: :keyboard, network: :lost_request(100))
      tablet
    })

    if departure is :session_ended { _ = end_other_sessions() }
    wait(1m)
    for tablet in tablets {
      tablet.set_network(:ok)
      match departure {
        :session_ended => sign_in_by_form(tablet, "cuthbert", "another-password")
        :reloaded => tablet.reload()
        :went_back => {
          tablet.back()
          tablet.forward()
        }
      }
    }

    wait(1m)
    expect_alike(tablets)
    expect is_in_sight(tablets[0], css("h3", text: "The ballot of Aelred"))
    expect tablets[0].count(css(":checked, dialog")) == 0 and abbey.who_voted().is_empty()
  })
}

type Interruption = cast_elsewhere | called_off | out_again | dissolved

test "however a carried paper goes, the teller's screen is the same whatever was chosen"
    with scenarios, test_tabs {
  set_time_limit(3m)
  (reached, interruption) = (each(Reached.all), each(Interruption.all))
  play(() => {
    abbey = with_two_named()
    seen = abbey.send_out()
    tablets = ["Bede", "A blank ballot"].map(choice => {
      tablet = abbey.monk("Cuthbert").open_tab("/", browser: choice)
      go_as_far_as(tablet, reached, choice)
      tablet
    })

    match interruption {
      :cast_elsewhere => abbey.monk("Cuthbert").send(abbey.carried_ballot(seen, "Felix"))
      :called_off | :out_again => abbey.monk("Dunstan").send(Server.carrying.call_off(seen))
      :dissolved => abbey.monk("Dunstan").send(Server.motions.agree(proposed_by(abbey.secretary)))
    }

    if interruption is :out_again { _ = abbey.send_out(elector: "Egbert") }
    wait(1m)
    expect tablets[0].screen() == tablets[1].screen()
    abbey.take_back()
    wait(2s)
    expect tablets[0].screen() == tablets[1].screen()
    if interruption is :dissolved { return }
    expect not tablets[0].is_checked("Bede")
    expect abbey.who_voted().size == Int(interruption is :cast_elsewhere)
  })
}

// ## It ends, and the screen is lent

test "a carried ballot that closes the scrutiny shows no count until the screen is taken back"
    with scenarios, test_tabs {
  play(() => {
    abbey = waiting_for_aelred()
    _ = abbey.send_out()
    tablet = abbey.monk("Cuthbert").open_tab("/")
    tablet.set_network(each(:ok, :lost_request(1), :lost_reply(1), :repeat(5s)))
    cast_on_page(tablet, "Bede")
    wait(45s)
    asking = tablet.screen()
    expect tablet.is_visible("The ballot of Aelred is in the urn.")
      and buttons(tablet) == [take_back]
    expect not asking.contains("Bede")
    kill()
    start([])
    tablet.reload()
    expect tablet.screen() == asking

    tablet.click(take_back)
    for desk in [tablet, abbey.monk("Dunstan").open_tab("/")] {
      expect desk.texts(css(".bars .name, .bars .votes")) == ["Bede", "4", "Cuthbert", "2"]
      desk.click("Confirm the count")
    }

    expect abbey.room().status is :awaiting(elect) and elect.name == "Bede"
  })
}

test "a lent screen shows no count even if others announce it and the election ends"
    with scenarios, test_tabs {
  play(() => {
    abbey = waiting_for_aelred()
    abbey.secretary.send(Server.presiding.appoint_teller(1, "Egbert"))
    abbey.monk("Cuthbert").send(abbey.carried_ballot(abbey.send_out(), "Bede"))
    expect sitting_for(abbey.monk("Cuthbert")).count_to_check is none
    for teller in [abbey.monk("Dunstan"), abbey.monk("Egbert")] {
      teller.send(Server.tellers.confirm(scrutiny_number(1)))
    }

    abbey.monk("Bede").send(Server.answering.accept(scrutiny_number(1)))

    tablet = abbey.monk("Cuthbert").open_tab("/")
    expect not tablet.screen().contains("Bede")
    tablet.click(take_back)
    expect tablet.is_visible("Habemus abbatem")
  })
}

test "a paper that another teller calls off doesn't turn into the first teller's own ballot"
    with scenarios, test_tabs {
  play(() => {
    abbey = with_two_named()
    _ = abbey.send_out()
    tablet = abbey.monk("Cuthbert").open_tab("/")
    abbey.monk("Dunstan").open_tab("/").click("Call it off")
    wait(2s)
    expect tablet.is_visible("The paper for Aelred was called off, and nothing was cast.")
    expect buttons(tablet) == [take_back]
    tablet.click(take_back)
    expect buttons(tablet) == [
      "Cast my ballot",
      "Offer to carry the paper to Aelred",
      "Offer to carry the paper to Egbert",
    ]
  })
}

test "a teller who calls off his own paper doesn't leave the count in the elector's hands"
    with scenarios, test_tabs {
  is_from_phone = each(true, false)
  play(() => {
    abbey = waiting_for_aelred()
    _ = abbey.send_out()
    abbey.secretary.send(away("Aelred"))
    (tablet, phone) =
      (abbey.monk("Cuthbert").open_tab("/"), abbey.monk("Cuthbert").open_tab("/", browser: "phone"))
    (if is_from_phone { phone } else { copy tablet }).click("Call it off")
    wait(2s)
    expect abbey.minutes().last() == "Scrutiny 1 closed without Aelred, who was away."
    expect tablet.is_visible("The paper for Aelred was called off, and nothing was cast.")
    asking = tablet.screen()
    expect buttons(tablet) == [take_back] and not asking.contains("Bede")
    tablet.reload()
    expect tablet.screen() == asking

    tablet.click(take_back)
    expect tablet.texts(css(".bars .name, .bars .votes")) == ["Bede", "3", "Cuthbert", "2"]
    expect tablet.has_text(css(".arithmetic"), "takes 4 votes")
  })
}

test "a teller who calls off his own paper has to take his screen back only if it was out"
    with scenarios, test_tabs {
  play(() => {
    abbey = with_named(["Aelred"])
    abbey.open()
    _ = abbey.send_out()
    tablet = abbey.monk("Cuthbert").open_tab("/")
    tablet.click("Call it off")
    expect buttons(tablet) == [take_back]

    own: List<Text> = ["Cast my ballot", "Offer to carry the paper to Aelred"]
    tablet.click(take_back)
    expect buttons(tablet) == own
    tablet.click("Offer to carry the paper to Aelred")
    tablet.click("Call it off")
    expect buttons(tablet) == own
  })
}

test "a paper that's dissolved with its election doesn't turn into the teller's ballot in the next"
    with scenarios, test_tabs {
  play(() => {
    abbey = with_two_named()
    _ = abbey.send_out()
    tablet = abbey.monk("Cuthbert").open_tab("/")
    abbey.monk("Dunstan").send(Server.motions.agree(proposed_by(abbey.secretary)))
    abbey.propose(named: ["Aelred", "Egbert"])
    abbey.freeze()
    abbey.open()
    wait(2s)
    expect buttons(tablet) == [take_back]
    tablet.click(take_back)
    expect tablet.is_visible("Cast my ballot")
  })
}

test "a screen is taken back only for the paper that last left it lent" with scenarios, test_tabs {
  play(() => {
    abbey = with_named(["Aelred"])
    abbey.open()
    cuthbert = abbey.monk("Cuthbert")
    abbey.monk("Dunstan").send(Server.carrying.call_off(abbey.send_out()))
    for_first = Server.carrying.take_back(Seen.of(room_for(cuthbert).hand_back else never))
    cuthbert.send(abbey.carried_ballot(abbey.send_out(), ""))
    for_second = Server.carrying.take_back(Seen.of(room_for(cuthbert).hand_back else never))

    expect cuthbert.send(for_first) fails e and e.code == "changed_elsewhere"
    tablet = cuthbert.open_tab("/")
    expect tablet.is_visible("Please hand this back to the teller")
      and buttons(tablet) == [take_back]

    cuthbert.send(for_second)
    wait(2s)
    expect buttons(tablet) == ["Cast my ballot"]
    before = (room_for(cuthbert), abbey.minutes())
    cuthbert.send(for_second)
    expect (room_for(cuthbert), abbey.minutes()) == before
  })
}

test "a dissolution leaves the screen lent only if the paper was out, and minutes no calling off"
    with scenarios, test_tabs {
  is_out = each(true, false)
  play(() => {
    abbey = with_named(["Aelred"])
    abbey.open()
    _ = if is_out { abbey.send_out() } else { offered_by(abbey.monk("Cuthbert")) }
    tablet = abbey.monk("Cuthbert").open_tab("/")
    abbey.monk("Dunstan").send(Server.motions.agree(proposed_by(abbey.secretary)))
    wait(2s)
    if is_out {
      expect tablet.is_visible("The paper for Aelred was called off, and nothing was cast.")
      expect not tablet.is_visible("The election was dissolved")
      tablet.click(take_back)
    }

    expect tablet.is_visible("The election was dissolved")
    expect abbey.minutes()[3 + Int(is_out)..] == [
      "Felix proposed to dissolve the election: The notice was late.",
      "Dunstan agreed with Felix, and the election was dissolved: The notice was late.",
    ]
  })
}
