// A third community for the scenes, in which Aelred has no account.
import calls { Edit, ExportCall, Seen }
import server/scenarios { TestClient, checkpoint }
import ../share/house_rules { Rules, Setup }
import ./account { mailed_code, signed_in }
import ./carrying { ShownOffer }
import ./counts { Count }
import ./house { accept_invitation, room_for, scrutiny_number }
import ./people { id_of }
import ./preparing
import ./presiding
import ./proposal { Proposal }
import ./records
import ./roll { day, enrolled, entry_for, particulars }
import ./room { Sitting }
import ./tellers
import ./voting

// Felix is the secretary. Aelred and Egbert are electors too, and start with no account.
pub data Infirmary {
  bede: TestClient,
  cuthbert: TestClient,
  dunstan: TestClient,
  felix: TestClient,
}

pub fn with_roll_made_up() -> Infirmary {
  admin = signed_in("admin")
  admin.send(Server.roll.add(particulars("Aelred", "1950-01-01", "1990-01-01")))
  bede = enrolled(admin, particulars("Bede", "1960-01-01", "1980-01-01"))
  cuthbert = enrolled(admin, particulars("Cuthbert"))
  dunstan = enrolled(admin, particulars("Dunstan"))
  admin.send(Server.roll.add(particulars("Egbert")))
  felix = enrolled(admin, particulars("Felix"))
  admin.send(Server.people.set_role(id_of(admin, "felix"), :secretary))
  Infirmary { bede, cuthbert, dunstan, felix }
}

pub fn Infirmary.id_of(self, name: Str) -> Text { copy entry_for(@felix, name).id }

// Mails a monk an invitation, and returns its code.
pub fn Infirmary.invite(self, name: Str) -> Text {
  (login, since) = (name.lower_ascii(), checkpoint())
  @felix.send(Server.roll.give_account(@id_of(name), "{login}@example.com"))
  mailed_code(login, since)
}

pub fn Infirmary.propose(
  self,
  named: [Str],
  tellers: [Str] = ["Cuthbert", "Dunstan"],
  rules: Rules = Rules {},
) {
  setup = Setup {
    house: "Jarrow",
    day: day("2027-03-01"),
    rules,
    tellers: tellers.map(name => @id_of(name)),
    before_tellers: named.map(name => @id_of(name)),
  }

  _ = @felix.send(Server.preparing.save(Edit.of(@felix.send(Server.preparing.setup()), setup)))
}

pub fn Infirmary.proposal(self) -> Proposal {
  @felix.send(Server.preparing.proposed()) else panic("no rules have been entered")
}

pub fn Infirmary.freeze(self) { @felix.send(Server.presiding.freeze(Seen.of(@proposal()))) }

pub fn Infirmary.open(self, number: Int = 1) {
  @felix.send(Server.presiding.open(scrutiny_number(number)))
}

pub fn sitting_for(reader: TestClient) -> Sitting {
  :sitting(sitting) = room_for(reader).status else panic("no scrutiny is being held")
  sitting
}

// Only Aelred is named. This also returns Egbert, who has accepted an account.
pub fn with_aelred_named(rules: Rules = Rules {}) -> (Infirmary, TestClient) {
  abbey = with_roll_made_up()
  egbert = accept_invitation("egbert", abbey.invite("Egbert"))
  abbey.propose(["Aelred"], rules: rules)
  abbey.freeze()
  (abbey, egbert)
}

// Thomas is the last of twenty names. Only Aelred is named, and the first scrutiny is open.
pub fn with_twenty_electors() -> Infirmary {
  abbey = with_roll_made_up()
  _ = accept_invitation("egbert", abbey.invite("Egbert"))
  juniors = "Gregory Hugh Ivo John Kevin Leo Mark Ninian Odo Paul Quentin Robert Simon Thomas"
  for name in juniors.words() { _ = enrolled(abbey.felix, particulars(name)) }
  abbey.propose(["Aelred"])
  abbey.freeze()
  abbey.open()
  abbey
}

// Egbert is named too, and the first scrutiny is open.
pub fn with_two_named() -> Infirmary {
  abbey = with_roll_made_up()
  abbey.propose(["Aelred", "Egbert"])
  abbey.freeze()
  abbey.open()
  abbey
}

// Bede has three votes and Cuthbert two, and only Aelred hasn't voted.
pub fn waiting_for_aelred() -> (Infirmary, TestClient) {
  (abbey, egbert) = with_aelred_named()
  abbey.open()
  abbey.vote([abbey.cuthbert, abbey.dunstan, egbert], "Bede")
  abbey.vote([abbey.bede, abbey.felix], "Cuthbert")
  (abbey, egbert)
}

pub fn Infirmary.vote(self, voters: List<TestClient>, name: Str) {
  ballot = Server.voting.cast(sitting_for(@felix).id, @id_of(name))
  for voter in voters { voter.send(ballot) }
}

// Returns the offer as everyone is then shown it.
pub fn offered_by(teller: TestClient, elector: Str = "Aelred") -> Seen<ShownOffer> {
  teller.send(Server.carrying.offer(sitting_for(teller).id, elector))
  Seen.of(sitting_for(teller).errand?.offer else panic("no paper is offered"))
}

// Cuthbert offers, and Dunstan joins.
pub fn Infirmary.send_out(self, elector: Str = "Aelred") -> Seen<ShownOffer> {
  seen = offered_by(@cuthbert, elector: elector)
  @dunstan.send(Server.carrying.join(seen))
  seen
}

// Returns the call that casts that paper for this name, or blank if it's "".
pub fn Infirmary.marked(self, seen: Seen<ShownOffer>, name: Str) -> ExportCall<()> {
  candidate = if name.is_empty() { none } else { some(@id_of(name)) }
  Server.voting.cast(seen.value.scrutiny, candidate, paper: seen.value.id)
}

pub fn Infirmary.take_back(self) {
  @cuthbert.send(Server.carrying.take_back(Seen.of(room_for(@cuthbert).hand_back else return)))
}

// Returns the count that's then announced.
pub fn Infirmary.confirm(self) -> Count {
  @take_back()
  confirming = Server.tellers.confirm(sitting_for(@felix).id)
  @cuthbert.send(confirming)
  @dunstan.send(confirming)
  room_for(@felix).results.last()?.count else panic("no count was announced")
}

pub fn Infirmary.minutes(self) -> List<Text> {
  @bede.send(Server.records.one(1)).minutes.map(line => line.text)
}

pub fn Infirmary.who_voted(self) -> List<Text> {
  sitting_for(@bede).stalls.filter(stall => stall.has_voted).map(stall => stall.name)
}
