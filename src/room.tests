// What the chapter room shows while the tellers carry a paper.
import test_tabs { BrowserTab, css }
import server/scenarios { wait }
import ./carrying { votes_in }
import ./infirmary { offered_by, waiting_for_aelred, with_aelred_named, with_two_named }
import ./main { play }
import ./motions { proposed_by }
import ./presiding
import ./account

fn cast_for(tab: BrowserTab, choice: Str) {
  tab.click(css(".ballot label", text: choice))
  tab.click("Cast my ballot")
  tab.click("Put it in the urn")
}

fn buttons(tab: BrowserTab) -> List<Text> { tab.texts(css("main button")) }

test "everyone sees who carries a paper, and it's on the first teller's screen alone"
    with scenarios, test_tabs {
  play(() => {
    (abbey, egbert) = with_aelred_named()
    abbey.open()
    (tablet, desk, stall) =
      (abbey.cuthbert.open_tab("/"), abbey.dunstan.open_tab("/"), egbert.open_tab("/"))
    expect buttons(stall) == ["Cast my ballot"]
    expect buttons(desk) == ["Cast my ballot", "Offer to carry the paper to Aelred"]
    tablet.click("Felix")
    tablet.click("Offer to carry the paper to Aelred")
    wait(2s)
    expect stall.is_visible("Cuthbert offers to carry the paper to Aelred")
    expect buttons(stall) == ["Cast my ballot"]
      and buttons(tablet) == ["Call it off", "Cast my ballot"]
    expect not tablet.is_visible("The ballot of Aelred")

    desk.click("Join him")
    wait(2s)
    for tab in [copy desk, copy stall] {
      expect tab.is_visible("Cuthbert and Dunstan are carrying the paper to Aelred")
      expect not tab.is_visible("The ballot of Aelred")
    }

    expect desk.texts(css("label:has(:disabled)")) == ["Dunstan"]
    expect tablet.is_visible("The ballot of Aelred") and not tablet.is_checked("Felix")
    expect tablet.texts(css("label:has(:disabled)")) == ["Aelred"]
    cast_for(tablet, "Cuthbert")
    wait(2s)
    expect stall.texts(css(".stalls .voted span:not(.sr-only)")) == ["Aelred"]

    expect tablet.texts(css("label:has(:disabled)")) == ["Cuthbert"]
    cast_for(tablet, "Bede")
    expect abbey.who_voted() == ["Aelred", "Cuthbert"] and buttons(tablet).is_empty()
  })
}

test "a screen that has an elector's paper offers none of a teller's or a secretary's acts"
    with scenarios, test_tabs {
  play(() => {
    (abbey, _) = waiting_for_aelred()
    abbey.felix.send(Server.presiding.appoint_teller(1, "Felix"))
    abbey.dunstan.send(Server.carrying.join(offered_by(abbey.felix)))
    tablet = abbey.felix.open_tab("/")
    expect buttons(tablet) == ["Cast my ballot", "Call it off"]
    _ = proposed_by(account.signed_in("admin"))
    wait(2s)
    expect buttons(tablet) == ["Cast my ballot", "Call it off"]
    expect tablet.is_visible("The notice was late.")
      and not tablet.is_visible("Appoint another teller")

    tablet.click("Call it off")
    expect tablet.is_visible("Agree to dissolve") and not tablet.is_disabled("Close the scrutiny")
  })
}

test "the secretary can appoint a teller to join an offer, and can't close once he has"
    with scenarios, test_tabs {
  play(() => {
    (abbey, egbert) = waiting_for_aelred()
    seen = offered_by(abbey.cuthbert)
    office = abbey.felix.open_tab("/")
    office.click("Appoint another teller")
    expect office.texts(css("option")) == ["Bede", "Egbert", "Felix"]
    office.type("New teller", "Egbert")
    office.click("Appoint")
    expect not office.is_disabled("Close the scrutiny")
    egbert.send(Server.carrying.join(seen))
    wait(2s)
    expect office.is_disabled("Close the scrutiny")
  })
}

test "a teller's screen doesn't show the choice while it's on its way, or once it has failed"
    with scenarios, test_tabs {
  play(() => {
    abbey = with_two_named()
    _ = abbey.send_out()
    tablet = abbey.cuthbert.open_tab("/")
    tablet.set_network(:offline)
    cast_for(tablet, "Bede")
    wait(each(1s, 2m))
    expect not tablet.is_checked("Bede") and not tablet.screen().contains("for Bede")
  })
}
