import test_tabs { css }
import time
import server/scenarios { anonymous }
import ../share/monks { Standing }
import ./account { joined, signed_in }
import ./main { play }

pub fn day(text: Str) -> time.Date { time.Date.parse(text) else panic("that isn't a date") }

pub fn particulars(
  name: Str,
  born: Str = "1970-01-01",
  professed: Str = "2000-01-01",
  standing: Standing = :elector,
  is_priest: Bool = true,
) -> Particulars {
  Particulars { name, standing, born: day(born), professed: day(professed), is_priest }
}

test "the secretary adds a monk, and the roll is in order of profession" with scenarios, test_tabs {
  play(() => {
    secretary = signed_in("admin")
    tab = secretary.open_tab("/roll")
    expect tab.is_visible("Nobody is on the roll yet.")
    secretary.send(Server.roll.add(particulars("Anselm", "1950-05-06", "2001-03-21")))
    tab.click("Add a monk")
    tab.type("Name", "Bede")
    tab.type("Standing", "not_voting")
    tab.type("Born", "1961-02-03")
    tab.type("Professed", "1985-07-11")
    tab.click("Save")
    expect tab.texts(css("tbody td")).filter(text => not text.is_empty()) == [
      "Bede", "In chapter, not voting", "Jul 11, 1985", "Feb 3, 1961", "No",
      "Anselm", "Elector", "Mar 21, 2001", "May 6, 1950", "Yes",
    ]
  })
}

test "a name that's taken, or a date that can't be right, is explained" with scenarios {
  play(() => {
    secretary = signed_in("admin")
    secretary.send(Server.roll.add(particulars("Bede")))
    expect secretary.send(Server.roll.add(particulars(" BEDE"))) fails e
      and e.message.contains("has that name")
    expect secretary.send(Server.roll.add(particulars("Odo", "2000-01-01", "1970-01-01"))) fails e
      and e.message.contains("after his birth")
    expect secretary.send(Server.roll.add(particulars("Odo", professed: "2027-03-03"))) fails e
      and e.message.contains("hasn't come yet")
  })
}

test "a brother reads the roll but can't add to it, and a visitor can do neither"
    with scenarios, test_tabs {
  play(() => {
    bede = joined("bede")
    expect not bede.open_tab("/roll").is_visible("Add a monk")
    expect bede.send(Server.roll.add(particulars("Odo"))) fails e and e.kind is :forbidden
    expect anonymous().send(Server.roll.list()) fails e and e.kind is :signed_out
  })
}
