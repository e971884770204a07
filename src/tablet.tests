// The first teller's screen, at the size of a phone, while a carried paper is on it.
import test_tabs { BrowserTab, css, role }
import server/scenarios { TestClient, wait }
import ./account { sign_in_by_form, signed_in }
import ./ballot_page { cast_button, cast_on_page, go_as_far_as, Hand, name_on_ballot, Reached }
import ./carrying
import ./house { jarrow, offered_by, waiting_for_aelred, with_twenty_electors, with_two_named }
import ./main { play }
import ./roll { particulars }

const window_height = 800

fn small_screen(teller: TestClient, browser: Str = "tablet") -> BrowserTab {
  tab = teller.open_tab("/", browser: browser)
  tab.resize(390, window_height)
  tab
}

// It's in the window, and isn't under the bar at the top or the one at the bottom.
fn is_in_sight(tab: BrowserTab, target: Str) -> Bool {
  (box, bars) = (tab.bounding_box(target), tab.bounding_boxes(css(".shell > header, nav")))
  is_in_window = box.y >= 0.0 and box.y + box.height <= F64(window_height)
  is_in_window and not bars.any(bar => box.overlaps(bar))
}

test "a teller who is looking at the last names is told that the ballot is now Aelred's"
    with scenarios, test_tabs {
  set_time_limit(3m)
  play(() => {
    abbey = with_twenty_electors()
    (tablet, desk) = (small_screen(abbey.monk("Cuthbert")), abbey.monk("Dunstan").open_tab("/"))
    tablet.click("Offer to carry the paper to Aelred")
    tablet.hover(name_on_ballot("Thomas"))
    wait(2s)
    desk.click("Join him")
    wait(2s)
    expect is_in_sight(tablet, css("h3", text: "The ballot of Aelred"))

    tablet.click(name_on_ballot("Thomas"))
    tablet.click("Cast the ballot of Aelred")
    expect tablet.has_text(css("dialog"), "Cast the ballot of Aelred?")
      and tablet.has_text(css("dialog"), "It's for Thomas.")
    tablet.click("Cancel")
    expect abbey.who_voted().is_empty()
    expect desk.texts(cast_button) == ["Cast my ballot"]
  })
}

// What the teller is doing with his own ballot as the paper goes out.
type Doing = reading | ticking | answering | finished
type Scroll = Int where 0 <= it <= 1_000

test "whatever the teller was doing, a paper that goes out says whose it is at each step" (
  doing: Doing,
  scroll: Scroll,
  is_for_egbert: Bool,
  is_blank: Bool,
) with scenarios, test_tabs {
  set_time_limit(5m)
  (elector, choice) = (
    if is_for_egbert { "Egbert" } else { "Aelred" },
    if is_blank { "A blank ballot" } else { "Bede" },
  )
  play(() => {
    abbey = with_two_named()
    if doing is :finished { abbey.vote_for("Felix", ["Cuthbert"]) }
    seen = offered_by(abbey.monk("Cuthbert"), elector: elector)
    tablet = small_screen(abbey.monk("Cuthbert"))
    if doing is :ticking | :answering { tablet.click(name_on_ballot("Felix")) }
    tablet.scroll_by(css(".panel"), 0.0, F64(scroll))
    if doing is :answering { tablet.click(cast_button) }
    abbey.monk("Dunstan").send(Server.carrying.join(seen))
    wait(2s)
    expect is_in_sight(tablet, css("h3", text: "The ballot of {elector}"))
    expect tablet.count(css("dialog, :checked")) == 0 and not tablet.screen().contains("for Felix")

    tablet.click(name_on_ballot(choice))
    expect tablet.has_text(cast_button, elector)
    tablet.click(cast_button)
    expect tablet.has_text(css("dialog"), elector)
    tablet.click("Put it in the urn")
    expect abbey.who_voted().filter(name => name != "Cuthbert") == [Text(elector)]
  })
}

test "a ballot that's cast by keyboard leaves no ring round its name, and counts if it arrives"
    with scenarios, test_tabs {
  play(() => {
    abbey = waiting_for_aelred()
    _ = abbey.send_out()
    tablet = abbey.monk("Cuthbert").open_tab("/")
    tablet.set_network(:late_request(20s))
    cast_on_page(tablet, "Felix", hand: :keyboard)
    expect not tablet.is_checked("Felix") and not tablet.is_focused("Felix")
    wait(1m)
    expect abbey.announce() == "Bede 3, Cuthbert 2, Felix 1, with 4 needed, elects nobody"
  })
}

// All that a teller could learn by looking: the words, how far the page is scrolled, and which
// names are ticked, ringed or under the pointer.
data Appearance { words: Text, scrolled_to: F64, marked: List<List<Text>> }

fn Appearance.new(tab: BrowserTab) -> Appearance {
  Appearance {
    words: tab.screen(),
    scrolled_to: tab.bounding_box(css("main")).y,
    marked: [
      tab.texts(css("label:has(:checked)")),
      tab.texts(css("label:has(:focus)")),
      tab.texts(css("label:hover")),
    ],
  }
}

fn expect_alike(tablets: [BrowserTab]) {
  for tablet in tablets[1..] { expect Appearance(tablet) == Appearance(tablets[0]) }
}

// The first name, two others and the last.
const choices: List<Text> = ["Bede", "Felix", "Thomas", "A blank ballot"]

test "once he has said to put it in the urn, the screen looks the same whatever he chose"
    with scenarios, test_tabs {
  set_time_limit(5m)
  (hand, is_offline) = (each(Hand.all), each(true, false))
  play(() => {
    abbey = with_twenty_electors()
    _ = abbey.send_out()
    tablets = choices.map(choice => small_screen(abbey.monk("Cuthbert"), browser: choice))
    for i, tablet in tablets {
      tablet.set_network(if is_offline { :offline } else { :lost_request(100) })
      cast_on_page(tablet, choices[i], hand: hand)
    }

    for pause in [1s, 10s, 2m] {
      wait(pause)
      expect_alike(tablets)
    }

    if is_offline { expect is_in_sight(tablets[0], css(".ballot [role=alert]")) }

    // The browser may remember where the focus was, and go on from there.
    for key in ["shift+tab", "tab", "tab", "tab"] {
      for tablet in tablets { tablet.press(key) }
      expect_alike(tablets)
    }
  })
}

// Cuthbert changes his password on another device, which is returned.
fn end_other_sessions() -> TestClient {
  phone = signed_in("cuthbert")
  changing = Server.account.change_password("a-password", "another-password")
  phone.with_login(phone.post_call(changing))
}

test "a paper comes back unmarked when its teller signs in again" with scenarios, test_tabs {
  reached = each(Reached.ticked, :asked)
  play(() => {
    var abbey = waiting_for_aelred()
    _ = abbey.send_out()
    tablet = abbey.monk("Cuthbert").open_tab("/")
    go_as_far_as(tablet, reached, "Felix")
    abbey.accounts["Cuthbert"] = end_other_sessions()
    wait(1m)
    sign_in_by_form(tablet, "cuthbert", "another-password")
    wait(2s)
    expect tablet.is_visible("The ballot of Aelred") and tablet.count(css(":checked, dialog")) == 0
    expect not tablet.screen().contains("for Felix") and not tablet.screen().contains("Aelred?")

    cast_on_page(tablet, "Bede")
    expect abbey.announce() == "Bede 4, Cuthbert 2, with 4 needed, elects Bede"
  })
}

type Interruption = session_ended | reloaded | went_back

test "a paper that leaves the screen and comes back looks the same however it was marked"
    with scenarios, test_tabs {
  set_time_limit(5m)
  (reached, interruption) = (each(Reached.all), each(Interruption.all))
  play(() => {
    abbey = with_twenty_electors()
    _ = abbey.send_out()
    tablets = ["Bede", "Thomas"].map(choice => {
      tablet = signed_in("cuthbert").open_tab("/rules", browser: choice)
      tablet.resize(390, window_height)
      tablet.click("Chapter")
      go_as_far_as(tablet, reached, choice, hand: :keyboard, network: :lost_request(100))
      tablet
    })

    if interruption is :session_ended { _ = end_other_sessions() }
    wait(1m)
    for tablet in tablets {
      tablet.set_network(:ok)
      match interruption {
        :session_ended => sign_in_by_form(tablet, "cuthbert", "another-password")
        :reloaded => tablet.reload()
        :went_back => {
          tablet.back()
          tablet.forward()
        }
      }
    }

    wait(1m)
    expect_alike(tablets)
    expect is_in_sight(tablets[0], css("h3", text: "The ballot of Aelred"))
    expect tablets[0].count(css(":checked, dialog")) == 0 and abbey.who_voted().is_empty()
  })
}

test "a paper's button and its question fit the screen, however long the elector's name"
    with scenarios, test_tabs {
  play(() => {
    abbey = jarrow(without_accounts: ["Aelred", "Egbert"])
    name = "Aelred of Rievaulx ".repeat(5) + "OSB"
    abbey.add(particulars(name))
    abbey.propose(named: ["Aelred", "Egbert", name])
    abbey.freeze()
    abbey.open()
    _ = abbey.send_out(elector: name)
    tablet = small_screen(abbey.monk("Cuthbert"))
    wait(1s)
    go_as_far_as(tablet, :asked, "Felix")
    expect not tablet.overflows_horizontally(css("html, dialog"))
  })
}
