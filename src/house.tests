// The community that the scenes share.
import calls { Edit, ExportCall, Seen }
import server/scenarios { TestClient }
import ../share/house_rules { Rules, Setup }
import ./account { signed_in }
import ./election { ScrutinyId }
import ./preparing
import ./presiding
import ./proposal { Proposal }
import ./roll { day, enrolled, entry_for, particulars }
import ./room { Room, Sitting }
import ./tellers
import ./voting

// The secretary isn't a monk. Five electors are listed by profession, and by age it's the reverse.
// Dunstan isn't a priest, so there are four eligible names, and Wilfrid if other houses count.
pub data House {
  secretary: TestClient,
  anselm: TestClient,
  bede: TestClient,
  cuthbert: TestClient,
  dunstan: TestClient,
  egbert: TestClient,
}

pub fn founded() -> House {
  secretary = signed_in("admin")
  secretary.send(Server.roll.add(particulars("Wilfrid", standing: :other_house)))

  // They aren't added in order of seniority, so that a missing sort would show.
  House {
    egbert: enrolled(secretary, particulars("Egbert", "1951-01-01", "1995-01-01")),
    bede: enrolled(secretary, particulars("Bede", "1954-01-01", "1992-01-01")),
    anselm: enrolled(secretary, particulars("Anselm", "1955-01-01", "1991-01-01")),
    dunstan: enrolled(
      secretary,
      particulars("Dunstan", "1952-01-01", "1994-01-01", is_priest: false),
    ),
    cuthbert: enrolled(secretary, particulars("Cuthbert", "1953-01-01", "1993-01-01")),
    secretary,
  }
}

pub fn House.id_of(self, name: Str) -> Text { copy entry_for(@secretary, name).id }

// Enters the rules, with Dunstan and Egbert as tellers.
pub fn House.propose(self, rules: Rules = Rules {}, on: Str = "2027-03-01") {
  tellers = [@id_of("Dunstan"), @id_of("Egbert")]
  setup = Setup { house: "Wearmouth Abbey", day: day(on), rules, tellers }
  _ = @secretary.send(
    Server.preparing.save(Edit.of(@secretary.send(Server.preparing.setup()), setup))
  )
}

pub fn House.proposal(self) -> Proposal {
  @secretary.send(Server.preparing.proposed()) else panic("no rules have been entered")
}

pub fn House.freeze(self) {
  @secretary.send(Server.presiding.freeze(Seen.of(@proposal())))
}

pub fn House.room(self) -> Room { room_for(@secretary) }

pub fn room_for(reader: TestClient) -> Room {
  reader.send(Server.room.latest()) else panic("no rules have been frozen")
}

pub fn scrutiny_number(number: Int) -> ScrutinyId { ScrutinyId { election: 1, number } }

pub fn at_first_scrutiny(rules: Rules = Rules {}) -> House {
  abbey = founded()
  abbey.propose(rules: rules)
  abbey.freeze()
  abbey.secretary.send(Server.presiding.open(scrutiny_number(1)))
  abbey
}

pub fn House.electors(self) -> List<TestClient> { [@anselm, @bede, @cuthbert, @dunstan, @egbert] }

pub fn House.sitting(self) -> Sitting {
  :sitting(sitting) = @room().status else panic("no scrutiny is being held")
  sitting
}

pub fn House.turnout(self) -> Int { @sitting().stalls.count(stall => stall.has_voted) }

// Returns the call that votes for this name, or casts a blank ballot if it's "".
pub fn House.ballot(self, name: Str, number: Int = 1) -> ExportCall<()> {
  Server.voting.cast(scrutiny_number(number), if name.is_empty() { none } else { @id_of(name) })
}

// Has those who are called to the current scrutiny vote for these names, in order of profession.
pub fn House.vote(self, names: [Str]) {
  current = @sitting()
  if current.phase is :ready { @secretary.send(Server.presiding.open(current.id)) }
  called = @electors().filter(elector => {
    room_for(elector).status is :sitting(own) and own.own_vote is :to_cast
  })

  for i, name in names { called[i].send(@ballot(name, number: current.id.number)) }
}

pub fn House.confirm(self) {
  confirming = Server.tellers.confirm(@sitting().id)
  @dunstan.send(confirming)
  @egbert.send(confirming)
}
