import test_tabs { css }
import time
import server/scenarios { TestClient, anonymous, becomes_true, checkpoint }
import ../share/monks { Standing }
import ./account { mailed_code, signed_in }
import ./main { play }
import ./people { id_of }
import ./reset

pub fn day(text: Str) -> time.Date { time.Date.parse(text) else panic("that isn't a date") }

pub fn particulars(
  name: Str,
  born: Str = "1970-01-01",
  professed: Str = "2000-01-01",
  standing: Standing = :elector,
  is_priest: Bool = true,
) -> Particulars {
  Particulars { name, standing, born: day(born), professed: day(professed), is_priest }
}

pub fn entry_for(reader: TestClient, name: Str) -> Entry {
  entries = reader.send(Server.roll.list())
  copy (entries.first_where(entry => entry.particulars.name == name) else panic("not on the roll"))
}

// Puts a monk on the roll, invites him, and signs him in.
pub fn enrolled(secretary: TestClient, monk: Particulars) -> TestClient {
  secretary.send(Server.roll.add(monk))
  (login, since) = (monk.name.lower_ascii(), checkpoint())
  secretary.send(
    Server.roll.give_account(entry_for(secretary, monk.name).id, "{login}@example.com")
  )
  anonymous().send(Server.reset.set_password(mailed_code(login, since), "a-password"))
  signed_in(login)
}

test "the secretary adds a monk, and the roll is in order of profession" with scenarios, test_tabs {
  play(() => {
    secretary = signed_in("admin")
    tab = secretary.open_tab("/roll")
    expect tab.is_visible("Nobody is on the roll yet.")
    secretary.send(Server.roll.add(particulars("Anselm", "1950-05-06", "2001-03-21")))
    tab.click("Add a monk")
    tab.type("Name", "Bede")
    tab.type("Standing", "not_voting")
    tab.type("Born", "1961-02-03")
    tab.type("Professed", "1985-07-11")
    tab.click("Save")
    expect tab.texts(css("tbody td")).filter(text => not text.is_empty()) == [
      "Bede", "In chapter, not voting", "Jul 11, 1985", "Feb 3, 1961", "No", "Invite",
      "Anselm", "Elector", "Mar 21, 2001", "May 6, 1950", "Yes", "Invite",
    ]
  })
}

test "a name that's taken, or a date that can't be right, is explained" with scenarios {
  play(() => {
    secretary = signed_in("admin")
    secretary.send(Server.roll.add(particulars("Bede")))
    expect secretary.send(Server.roll.add(particulars(" BEDE"))) fails e
      and e.message.contains("has that name")
    expect secretary.send(Server.roll.add(particulars("Odo", "2000-01-01", "1970-01-01"))) fails e
      and e.message.contains("after his birth")
    expect secretary.send(Server.roll.add(particulars("Odo", professed: "2027-03-03"))) fails e
      and e.message.contains("hasn't come yet")
  })
}

test "a name that's typed again with two spaces in it is still taken" with scenarios {
  play(() => {
    secretary = signed_in("admin")
    secretary.send(Server.roll.add(particulars("Bede Smith")))
    expect secretary.send(Server.roll.add(particulars("Bede  Smith"))) fails e
      and e.message.contains("has that name")
  })
}

type Word = bede | de | odo

table Gap  | text: Str {
  space    | " "
  doubled  | "  "
  no_break | "\u{a0}"
  tab      | "\t"
  new_line | "\n"
  thin     | "\u{2009}"
}

table Unseen  | text: Str {
  nothing     | ""
  zero_width  | "\u{200b}"
  soft_hyphen | "\u{ad}"
  direction   | "\u{200e}"
}

data Typed { word: Word, is_in_capitals: Bool, unseen: Unseen, gap: Gap }

fn spelling(name: [Typed]) -> Text {
  name
    .map(typed => {
      word = if typed.is_in_capitals {
        typed.word.name.upper_ascii()
      } else {
        Text(typed.word.name)
      }

      "{word.first_bytes(1)}{typed.unseen.text}{word[1..]}{typed.gap.text}{typed.unseen.text}"
    })
    .join("")
}

test "a name is taken exactly when it reads the same as one on the roll" (
  first: [Typed; 2],
  second: [Typed; 2],
) {
  var db = State {}
  db.monks.put("1", Monk { particulars: particulars(spelling(first)) })
  (newcomer, now) = (particulars(spelling(second)), Moment.epoch() + 500_000h)
  if first.map(it => it.word) == second.map(it => it.word) {
    expect check_particulars(db, "2", newcomer, now) fails e and e.message.contains("has that name")
  } else {
    check_particulars(db, "2", newcomer, now)
  }
}

test "the secretary invites a monk, corrects his name, and removes him" with scenarios, test_tabs {
  play(() => {
    (secretary, since) = (signed_in("admin"), checkpoint())
    secretary.send(Server.roll.add(particulars("Bead")))
    tab = secretary.open_tab("/roll")
    tab.click("Invite Bead")
    tab.type("His email", "bede@example.com")
    tab.click("Save")
    expect tab.is_visible("Invited")
    anonymous().send(Server.reset.set_password(mailed_code("bede", since), "a-password"))
    expect becomes_true(5s, () => not tab.is_visible("Invited"))

    tab.click("Change Bead")
    tab.click("Edit")
    tab.type("Name", "Bede")
    tab.click("Save")
    expect signed_in("bede").send(Server.account.my_name()) == "Bede"

    tab.click("Change Bede")
    tab.click("Take off the roll")
    tab.click("Remove")
    expect tab.is_visible("Nobody is on the roll yet.")
  })
}

test "an account belongs to one monk, however its address is typed" with scenarios {
  play(() => {
    secretary = signed_in("admin")
    _ = enrolled(secretary, particulars("Bede"))
    secretary.send(Server.roll.add(particulars("Odo")))
    odo = entry_for(secretary, "Odo").id
    for email in ["bede@example.com", "Bede@Example.com"] {
      expect secretary.send(Server.roll.give_account(odo, email)) fails e
        and e.message == "Bede signs in with that address."
    }

    secretary.send(Server.roll.give_account(odo, "admin@example.com"))
    expect secretary.send(Server.account.my_name()) == "Odo"
  })
}

test "correcting a monk's address ends the invitation that went to the wrong one" with scenarios {
  play(() => {
    (secretary, since) = (signed_in("admin"), checkpoint())
    secretary.send(Server.roll.add(particulars("Bede")))
    bede = entry_for(secretary, "Bede").id
    secretary.send(Server.roll.give_account(bede, "stranger@example.com"))
    stray_code = mailed_code("stranger", since)
    secretary.send(Server.roll.give_account(bede, "bede@example.com"))

    expect anonymous().send(Server.reset.set_password(stray_code, "a-password")) fails _
    anonymous().send(Server.reset.set_password(mailed_code("bede", since), "a-password"))
    expect signed_in("bede").send(Server.account.my_name()) == "Bede"
  })
}

type Brother = bede | odo
type Mailbox = first | second | third
data Addressing { monk: Brother, mailbox: Mailbox, is_accepted: Bool }

test "whatever addresses are tried, the invitations that stand are just those on the roll" (
  steps: [Addressing; 6],
) with scenarios {
  set_time_limit(3m)
  play(() => {
    secretary = signed_in("admin")
    for monk in Brother.all { secretary.send(Server.roll.add(particulars(monk.name))) }
    var addresses = Map<Brother, Text>(), accepted = Set.of([Text("admin@example.com")])
    for step in steps {
      (email, since) = (Text("{step.mailbox.name}@example.com"), checkpoint())
      giving = Server.roll.give_account(entry_for(secretary, step.monk.name).id, email)
      if addresses.any((monk, his) => monk != step.monk and his == email) {
        expect secretary.send(giving) fails _
      } else {
        secretary.send(giving)
        addresses[step.monk] = email
        if not accepted.has(email) {
          code = mailed_code(step.mailbox.name, since)
          if step.is_accepted {
            anonymous().send(Server.reset.set_password(code, "a-password"))
            accepted.add(email)
          }
        }
      }

      (everyone, on_roll) = (secretary.send(Server.people.list()), addresses.values())
      expect everyone.filter(it => it.is_invited).map(it => it.email).sorted()
        == on_roll.filter(it => not accepted.has(it)).sorted()
      expect everyone.count(it => not it.is_invited and not it.is_disabled) == accepted.size
    }
  })
}

test "a monk whose account is disabled is shown as having none" with scenarios {
  play(() => {
    secretary = signed_in("admin")
    _ = enrolled(secretary, particulars("Bede"))
    secretary.send(Server.people.set_disabled(id_of(secretary, "bede"), true))
    bede = entry_for(secretary, "Bede")
    expect bede.account is :missing
    expect secretary.send(Server.roll.give_account(bede.id, "bede@example.com")) fails e
      and e.message.contains("is disabled")
  })
}

test "a brother reads the roll but can't change it, and a visitor can do neither"
    with scenarios, test_tabs {
  play(() => {
    bede = enrolled(signed_in("admin"), particulars("Bede"))
    tab = bede.open_tab("/roll")
    expect tab.has_text(css("tbody"), "Bede")
    expect not tab.is_visible("Add a monk") and not tab.is_visible("Change Bede")

    entry = entry_for(bede, "Bede")
    change = Edit.of(entry.particulars, particulars("Odo"))
    expect bede.send(Server.roll.add(particulars("Odo"))) fails e and e.kind is :forbidden
    expect bede.send(Server.roll.update(entry.id, change)) fails e and e.kind is :forbidden
    expect bede.send(Server.roll.remove(entry.id, Seen.of(entry.particulars))) fails e
      and e.kind is :forbidden
    expect bede.send(Server.roll.give_account(entry.id, "odo@example.com")) fails e
      and e.kind is :forbidden
    expect anonymous().send(Server.roll.list()) fails e and e.kind is :signed_out
  })
}
