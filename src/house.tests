// The community that the scenes share, and the steps that they take in it.
import calls { Edit, ExportCall, Seen }
import server/scenarios { TestClient, anonymous, checkpoint }
import ../share/house_rules { Rules, Setup }
import ../share/monks { Particulars }
import ./account { mailed_code, signed_in }
import ./carrying { ShownPaper }
import ./counts { Count, in_words }
import ./election { ScrutinyId }
import ./people
import ./preparing
import ./presiding
import ./proposal { Proposal }
import ./records
import ./reset
import ./roll { day, enrolled, entry_for, particulars }
import ./room { Room, Sitting }
import ./tellers
import ./voting

pub data House {
  name: Text,
  admin: TestClient,  // the secretary whom the server starts with, who isn't a monk
  secretary: TestClient,  // the one who presides
  tellers: List<Text>,  // those whom `propose` names
  accounts: Map<Text, TestClient> = Map(),  // by name, each monk who is signed in
}

fn House.new(name: Str, tellers: List<Text>) -> House {
  admin = signed_in("admin")
  House { name, admin, secretary: admin, tellers }
}

// ## Where a scene starts

// The secretary isn't a monk. The five electors, from Anselm to Egbert, are in order of profession,
// and by age it's the reverse. Dunstan isn't a priest, so there are four eligible names, and
// Wilfrid if other houses count.
pub fn wearmouth() -> House {
  var abbey = House("Wearmouth Abbey", ["Dunstan", "Egbert"])
  abbey.add(particulars("Wilfrid", standing: :other_house))

  // They aren't added in order of seniority, so that a missing sort would show.
  abbey.enroll(particulars("Egbert", "1951-01-01", "1995-01-01"))
  abbey.enroll(particulars("Bede", "1954-01-01", "1992-01-01"))
  abbey.enroll(particulars("Anselm", "1955-01-01", "1991-01-01"))
  abbey.enroll(particulars("Dunstan", "1952-01-01", "1994-01-01", is_priest: false))
  abbey.enroll(particulars("Cuthbert", "1953-01-01", "1993-01-01"))
  abbey
}

pub fn at_first_scrutiny(rules: Rules = Rules {}) -> House {
  abbey = wearmouth()
  abbey.propose(rules: rules)
  abbey.freeze()
  abbey.open()
  abbey
}

// The six electors are Aelred to Felix, who is the secretary. Aelred is the oldest, and Bede was
// professed first. Gregory is of another house, and has no account.
pub fn jarrow(without_accounts: [Str] = []) -> House {
  var abbey = House("Jarrow", ["Cuthbert", "Dunstan"])
  abbey.add(particulars("Gregory", standing: :other_house))
  electors = [
    particulars("Aelred", "1950-01-01", "1990-01-01"),
    particulars("Bede", "1960-01-01", "1980-01-01"),
    particulars("Cuthbert"),
    particulars("Dunstan"),
    particulars("Egbert"),
    particulars("Felix"),
  ]
  for monk in electors {
    if without_accounts.has(monk.name) { abbey.add(monk) } else { abbey.enroll(monk) }
  }

  abbey.admin.send(Server.people.set_role(people.id_of(abbey.admin, "felix"), :secretary))
  abbey.secretary = abbey.monk("Felix")
  abbey
}

pub fn with_rules_entered(rules: Rules = Rules { other_houses: true }) -> House {
  abbey = jarrow()
  abbey.propose(rules: rules)
  abbey
}

pub fn with_rules_frozen(rules: Rules = Rules { other_houses: true }) -> House {
  abbey = with_rules_entered(rules: rules)
  abbey.freeze()
  abbey
}

// These electors have no account, and vote before the tellers.
pub fn with_named(named: [Str], rules: Rules = Rules {}) -> House {
  abbey = jarrow(without_accounts: named)
  abbey.propose(rules: rules, named: named)
  abbey.freeze()
  abbey
}

// In each of the next three, the first scrutiny is open.
pub fn with_two_named() -> House {
  abbey = with_named(["Aelred", "Egbert"])
  abbey.open()
  abbey
}

// Bede has three votes and Cuthbert two, and only Aelred, who is named, hasn't voted.
pub fn waiting_for_aelred() -> House {
  abbey = with_named(["Aelred"])
  abbey.open()
  abbey.vote_for("Bede", ["Cuthbert", "Dunstan", "Egbert"])
  abbey.vote_for("Cuthbert", ["Bede", "Felix"])
  abbey
}

// Aelred is named, and Thomas is the last of twenty names.
pub fn with_twenty_electors() -> House {
  var abbey = jarrow(without_accounts: ["Aelred"])
  juniors = "Gilbert Hugh Ivo John Kevin Leo Mark Ninian Odo Paul Quentin Robert Simon Thomas"
  for name in juniors.words() { abbey.enroll(particulars(name)) }
  abbey.propose(named: ["Aelred"])
  abbey.freeze()
  abbey.open()
  abbey
}

// These are ballots for `vote` at Jarrow.
pub const bede_by_four_to_two: [Str] = ["Bede", "Aelred", "Bede", "Bede", "Bede", "Aelred"]

pub fn House.elect_gregory(self) {
  @vote(["Bede", "Gregory", "Gregory", "Gregory", "Gregory", "Bede"])
  @confirm()
}

// ## The monks

// Puts a monk on the roll, with no account.
pub fn House.add(self, monk: Particulars) { @secretary.send(Server.roll.add(monk)) }

pub fn House.enroll(edit self, monk: Particulars) {
  @accounts[monk.name] = enrolled(@secretary, monk)
}

pub fn House.monk(self, name: Str) -> TestClient {
  copy (@accounts.get(name) else panic("he isn't signed in"))
}

// Those who are signed in, in alphabetical order.
pub fn House.monks(self) -> List<TestClient> { @accounts.keys().sorted().map(name => @monk(name)) }

pub fn House.id_of(self, name: Str) -> Text { copy entry_for(@secretary, name).id }

// Mails a monk an invitation, and returns its code.
pub fn House.invite(self, name: Str, login: Str) -> Text {
  since = checkpoint()
  @secretary.send(Server.roll.give_account(@id_of(name), "{login}@example.com"))
  mailed_code(login, since)
}

pub fn accept_invitation(login: Str, code: Str) -> TestClient {
  anonymous().send(Server.reset.set_password(code, "a-password"))
  signed_in(login)
}

// ## What they're shown

pub fn House.proposal(self) -> Proposal {
  @secretary.send(Server.preparing.proposed()) else panic("no rules have been entered")
}

pub fn room_for(reader: TestClient) -> Room {
  reader.send(Server.room.latest()) else panic("no rules have been frozen")
}

pub fn sitting_for(reader: TestClient) -> Sitting {
  :sitting(sitting) = room_for(reader).status else panic("no scrutiny is being held")
  sitting
}

pub fn House.room(self) -> Room { room_for(@secretary) }

pub fn House.sitting(self) -> Sitting { sitting_for(@secretary) }

pub fn House.who_voted(self) -> List<Text> {
  sitting_for(@monk("Bede")).stalls.filter(stall => stall.has_voted).map(stall => stall.name)
}

pub fn House.turnout(self) -> Int { @who_voted().size }

pub fn House.last_count(self) -> Count {
  @room().results.last()?.count else panic("no count was announced")
}

pub fn House.minutes(self) -> List<Text> {
  @monk("Bede").send(Server.records.one(1)).minutes.map(line => line.text)
}

// ## Holding an election

pub fn scrutiny_number(number: Int) -> ScrutinyId { ScrutinyId { election: 1, number } }

// Enters the rules. `named` has those who vote before the tellers.
pub fn House.propose(self, rules: Rules = Rules {}, named: [Str] = [], on: Str = "2027-03-01") {
  setup = Setup {
    house: @name,
    day: day(on),
    rules,
    tellers: @tellers.map(name => @id_of(name)),
    before_tellers: named.map(name => @id_of(name)),
  }

  earlier = @secretary.send(Server.preparing.setup())
  _ = @secretary.send(Server.preparing.save(Edit.of(earlier, setup)))
}

pub fn House.freeze(self) {
  @secretary.send(Server.presiding.freeze(Seen.of(@proposal())))
}

pub fn House.open(self) { @secretary.send(Server.presiding.open(@sitting().id)) }

pub fn House.close(self) { @secretary.send(Server.presiding.close(@sitting().id)) }

// Returns the call that votes for this name, or casts a blank ballot if it's "".
pub fn House.ballot(self, name: Str, number: Int = 1) -> ExportCall<()> {
  Server.voting.cast(scrutiny_number(number), @choice(name))
}

fn House.choice(self, name: Str) -> Text? {
  if name.is_empty() { none } else { @id_of(name) }
}

// Opens the scrutiny if need be, and has those who are still to vote choose these names, in the
// order of `monks`.
pub fn House.vote(self, names: [Str]) {
  sitting = @sitting()
  if sitting.phase is :ready { @open() }
  called = @monks().filter(monk => sitting_for(monk).own_vote is :to_cast)
  for i, name in names { called[i].send(@ballot(name, number: sitting.id.number)) }
}

// Has these monks all vote for one name.
pub fn House.vote_for(self, name: Str, voters: [Str]) {
  ballot = @ballot(name, number: @sitting().id.number)
  for voter in voters { @monk(voter).send(ballot) }
}

// Both tellers confirm the count, once the first has his screen back.
pub fn House.confirm(self) {
  @take_back()
  confirming = Server.tellers.confirm(@sitting().id)
  for teller in @tellers { @monk(teller).send(confirming) }
}

// Confirms the count, and returns it in words.
pub fn House.announce(self) -> Text {
  @confirm()
  in_words(@last_count())
}

pub fn House.set_aside(self) {
  objecting = Server.tellers.object(@sitting().id, "I doubt it.")
  for teller in @tellers { @monk(teller).send(objecting) }
}

// ## Carrying a paper

// Returns the paper as everyone is then shown it.
pub fn offered_by(teller: TestClient, elector: Str = "Aelred") -> Seen<ShownPaper> {
  teller.send(Server.carrying.offer(sitting_for(teller).id, elector))
  Seen.of(sitting_for(teller).paper?.shown else panic("no paper is offered"))
}

// The first teller offers, and the second joins.
pub fn House.send_out(self, elector: Str = "Aelred") -> Seen<ShownPaper> {
  seen = offered_by(@monk(@tellers[0]), elector: elector)
  @monk(@tellers[1]).send(Server.carrying.join(seen))
  seen
}

// Returns the call that casts that paper for this name, or blank if it's "".
pub fn House.carried_ballot(self, seen: Seen<ShownPaper>, name: Str) -> ExportCall<()> {
  Server.voting.cast(seen.value.scrutiny, @choice(name), paper_id: seen.value.id)
}

// The first teller takes his screen back, if it's lent.
pub fn House.take_back(self) {
  teller = @monk(@tellers[0])
  teller.send(Server.carrying.take_back(Seen.of(room_for(teller).hand_back else return)))
}
