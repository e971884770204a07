// A second community for the scenes, whose secretary is one of its electors.
import calls { Edit, Seen }
import server/scenarios { TestClient, anonymous, checkpoint }
import ../share/house_rules { Rules, Setup }
import ./account { mailed_code, signed_in }
import ./house { room_for, scrutiny_number }
import ./people { id_of }
import ./preparing
import ./presiding
import ./proposal { Proposal }
import ./records
import ./reset
import ./roll { day, enrolled, entry_for, particulars }
import ./room { Room }
import ./tellers
import ./voting

// Felix is the secretary. Aelred is the oldest, and Bede was professed first. Gregory is of another
// house, and has no account. `admin` is a second secretary, who isn't a monk.
pub data Jarrow {
  admin: TestClient,
  aelred: TestClient,
  bede: TestClient,
  cuthbert: TestClient,
  dunstan: TestClient,
  egbert: TestClient,
  felix: TestClient,
}

// The rules have been entered, with Cuthbert and Dunstan as tellers.
pub fn with_rules_entered(rules: Rules = Rules { other_houses: true }) -> Jarrow {
  admin = signed_in("admin")
  admin.send(Server.roll.add(particulars("Gregory", standing: :other_house)))
  abbey = Jarrow {
    aelred: enrolled(admin, particulars("Aelred", "1950-01-01", "1990-01-01")),
    bede: enrolled(admin, particulars("Bede", "1960-01-01", "1980-01-01")),
    cuthbert: enrolled(admin, particulars("Cuthbert")),
    dunstan: enrolled(admin, particulars("Dunstan")),
    egbert: enrolled(admin, particulars("Egbert")),
    felix: enrolled(admin, particulars("Felix")),
    admin,
  }

  abbey.admin.send(Server.people.set_role(id_of(abbey.admin, "felix"), :secretary))
  setup = Setup {
    house: "Jarrow",
    day: day("2027-03-01"),
    rules,
    tellers: [abbey.id_of("Cuthbert"), abbey.id_of("Dunstan")],
  }

  blank = abbey.felix.send(Server.preparing.setup())
  _ = abbey.felix.send(Server.preparing.save(Edit.of(blank, setup)))
  abbey
}

pub fn with_rules_frozen(rules: Rules = Rules { other_houses: true }) -> Jarrow {
  abbey = with_rules_entered(rules: rules)
  abbey.freeze()
  abbey
}

pub fn Jarrow.id_of(self, name: Str) -> Text { copy entry_for(@felix, name).id }

pub fn Jarrow.proposal(self) -> Proposal {
  @felix.send(Server.preparing.proposed()) else panic("no rules have been entered")
}

pub fn Jarrow.freeze(self) { @felix.send(Server.presiding.freeze(Seen.of(@proposal()))) }

pub fn Jarrow.room(self) -> Room { room_for(@felix) }

pub fn Jarrow.minutes(self) -> List<Text> {
  @egbert.send(Server.records.one(1)).minutes.map(line => line.text)
}

pub fn Jarrow.electors(self) -> List<TestClient> {
  [@aelred, @bede, @cuthbert, @dunstan, @egbert, @felix]
}

// Opens a scrutiny, and has the electors vote for these names, from Aelred to Felix.
pub fn Jarrow.vote(self, names: [Str], number: Int = 1) {
  id = scrutiny_number(number)
  @felix.send(Server.presiding.open(id))
  for i, name in names { @electors()[i].send(Server.voting.cast(id, @id_of(name))) }
}

pub const bede_by_four_to_two: [Str] = ["Bede", "Aelred", "Bede", "Bede", "Bede", "Aelred"]

pub fn Jarrow.confirm(self, number: Int = 1) {
  @cuthbert.send(Server.tellers.confirm(scrutiny_number(number)))
  @dunstan.send(Server.tellers.confirm(scrutiny_number(number)))
}

// Mails a monk an invitation, and returns its code.
pub fn Jarrow.invite(self, name: Str, login: Str) -> Text {
  since = checkpoint()
  @felix.send(Server.roll.give_account(@id_of(name), "{login}@example.com"))
  mailed_code(login, since)
}

pub fn accept_invitation(login: Str, code: Str) -> TestClient {
  anonymous().send(Server.reset.set_password(code, "a-password"))
  signed_in(login)
}

pub fn Jarrow.elect_gregory(self) {
  @vote(["Bede", "Gregory", "Gregory", "Gregory", "Gregory", "Bede"])
  @confirm()
}
