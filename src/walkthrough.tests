// This follows "Holding a small election" in README.md, so change the two together.
import test_tabs { BrowserTab, css, open_tab }
import server/scenarios { checkpoint }
import ./account { mailed_code, sign_in_by_form }
import ./ballot_page { cast_on_page }
import ./main { play }

const monks: List<Text> = ["Aelred", "Bede", "Cuthbert"]

fn change_to(tab: BrowserTab, login: Str) {
  tab.click("Sign out")
  sign_in_by_form(tab, login, "a-password")
}

fn make_up_roll(tab: BrowserTab) {
  tab.click("Make up the roll")
  for name in monks {
    tab.click("Add a monk")
    tab.type("Name", name)
    tab.type("Born", "1970-01-01")
    tab.type("Professed", "2000-01-01")
    tab.click("Ordained priest")
    tab.click("Save")
  }
}

fn invite_everyone(tab: BrowserTab) {
  since = checkpoint()
  for name in monks {
    tab.click("Invite {name}")
    tab.type("His email", "{name.lower_ascii()}@example.com")
    tab.click("Save")
  }

  for name in monks {
    tab.visit("/reset#{mailed_code(name, since)}")
    tab.type("Password", "a-password")
    tab.click("Set password")
  }

  tab.click("Sign in with it")
  sign_in_by_form(tab, "admin", "a-password")
}

test "the election in README.md goes as it says" with scenarios, test_tabs {
  play(() => {
    tab = open_tab("/")
    sign_in_by_form(tab, "admin", "a-password")
    expect tab.has_text(css("main"), "No election has been called.")
    make_up_roll(tab)
    invite_everyone(tab)

    tab.click("Enter the rules")
    for name in ["Aelred", "Cuthbert"] {
      tab.type("Tellers", name)
      tab.click(css("[role=option]", text: name))
    }

    tab.click("Save the rules")
    expect tab.texts(css(".rounds li"))[0] == "Rule 1 Two thirds All who are eligible 2 of 3"
    for step in ["Freeze the rules", "Freeze", "Open scrutiny 1"] { tab.click(step) }
    expect tab.is_visible("0 of 3 have voted")

    for (login, choice) in [("aelred", "Bede"), ("bede", "Aelred"), ("cuthbert", "Bede")] {
      change_to(tab, login)
      cast_on_page(tab, choice)
      expect tab.is_visible("Your ballot is in the urn.") == (login != "cuthbert")
    }

    expect tab.is_visible("If it's confirmed: Bede is elected.")
    tab.click("Confirm the count")
    change_to(tab, "aelred")
    tab.click("Confirm the count")
    expect tab.is_visible("Bede is elected")

    change_to(tab, "bede")
    for step in ["I accept", "Accept"] { tab.click(step) }
    expect tab.is_visible("Habemus abbatem")
    tab.click("Read the record")
    expect tab.is_visible("Bede was elected, and accepted.") and tab.is_visible("Print")
    expect tab.texts(css("th, td")).chunks(2).map(row => row.join("|"))
      == ["Name|Scrutiny 1", "Bede|2", "Aelred|1", "Blank|0", "Ballots cast|3", "Needed to elect|2"]
  })
}
