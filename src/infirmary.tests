// A third community for the scenes, in which Aelred has no account.
import calls { Edit, Seen }
import server/scenarios { TestClient, checkpoint }
import ../share/house_rules { Rules, Setup }
import ./account { mailed_code, signed_in }
import ./house { room_for, scrutiny_number }
import ./people { id_of }
import ./preparing
import ./presiding
import ./proposal { Proposal }
import ./roll { day, enrolled, entry_for, particulars }
import ./room { Sitting }

// Felix is the secretary. Aelred and Egbert are electors too, and start with no account.
pub data Infirmary {
  bede: TestClient,
  cuthbert: TestClient,
  dunstan: TestClient,
  felix: TestClient,
}

pub fn with_roll_made_up() -> Infirmary {
  admin = signed_in("admin")
  admin.send(Server.roll.add(particulars("Aelred", "1950-01-01", "1990-01-01")))
  bede = enrolled(admin, particulars("Bede", "1960-01-01", "1980-01-01"))
  cuthbert = enrolled(admin, particulars("Cuthbert"))
  dunstan = enrolled(admin, particulars("Dunstan"))
  admin.send(Server.roll.add(particulars("Egbert")))
  felix = enrolled(admin, particulars("Felix"))
  admin.send(Server.people.set_role(id_of(admin, "felix"), :secretary))
  Infirmary { bede, cuthbert, dunstan, felix }
}

pub fn Infirmary.id_of(self, name: Str) -> Text { copy entry_for(@felix, name).id }

// Mails a monk an invitation, and returns its code.
pub fn Infirmary.invite(self, name: Str) -> Text {
  (login, since) = (name.lower_ascii(), checkpoint())
  @felix.send(Server.roll.give_account(@id_of(name), "{login}@example.com"))
  mailed_code(login, since)
}

pub fn Infirmary.propose(
  self,
  named: [Str],
  tellers: [Str] = ["Cuthbert", "Dunstan"],
  rules: Rules = Rules {},
) {
  setup = Setup {
    house: "Jarrow",
    day: day("2027-03-01"),
    rules,
    tellers: tellers.map(name => @id_of(name)),
    before_tellers: named.map(name => @id_of(name)),
  }

  _ = @felix.send(Server.preparing.save(Edit.of(@felix.send(Server.preparing.setup()), setup)))
}

pub fn Infirmary.proposal(self) -> Proposal {
  @felix.send(Server.preparing.proposed()) else panic("no rules have been entered")
}

pub fn Infirmary.freeze(self) { @felix.send(Server.presiding.freeze(Seen.of(@proposal()))) }

pub fn Infirmary.open(self, number: Int = 1) {
  @felix.send(Server.presiding.open(scrutiny_number(number)))
}

pub fn sitting_for(reader: TestClient) -> Sitting {
  :sitting(sitting) = room_for(reader).status else panic("no scrutiny is being held")
  sitting
}
