// One secret ballot, from its opening to its announcement. Those who act are known by their
// accounts.
import calls
import ../share/house_rules { Quorum }
import ../share/majority { Basis }
import ./charter { Candidate, Charter, Elector, Plan }
import ./tally { Tally }

// The first teller to confirm and the first to object. A second of either kind settles the count.
pub data Review { confirmed_by: Text? = none, objected_by: Text? = none }

// `winner` is a place in the plan's field.
pub data Announcement { tally: Tally, winner: Size?, first_teller: Text, second_teller: Text }
  where first_teller != second_teller

pub type Stage = ready | open | counting(Review) | announced(Announcement) | set_aside

pub data Carrier { account: Text, name: Text }

// What two tellers carry to an elector, for him to mark. Each has a new `id`, even if it reads the
// same as one that was called off. carrying.stet tells how one goes from its offer to its end.
pub data Paper { id: Text, elector: Elector, first: Carrier, second: Carrier? = none }

pub fn Paper.is_out(self) -> Bool { @second is not none }

pub data CarriedBallot { elector: Elector, first: Carrier, second: Carrier }

// Whose ballot an account casts: its own, or that of the elector whose paper is out on its screen.
pub type Voter = own(account: Text) | carried(Elector)

pub fn Voter.is_elector(self, elector: Elector) -> Bool {
  match self {
    :own(account) => elector.account == account
    :carried(carried_to) => elector == carried_to
  }
}

pub fn Voter.is_candidate(self, candidate: Candidate) -> Bool {
  match self {
    :own(account) => candidate.account == account
    :carried(elector) => candidate.id == elector.id
  }
}

// `voted` has the accounts that have cast their own ballots, and `carried` those who have voted
// before the tellers. How they voted is added up in the urn, which is saved apart. `away` has those
// who hadn't voted and were marked away when it closed.
pub data Scrutiny {
  plan: Plan,
  stage: Stage = :ready,
  voted: List<Text> = [],
  paper: Paper? = none,
  carried: List<CarriedBallot> = [],
  away: List<Elector> = [],
}

pub fn Scrutiny.calls_on(self, account: Str) -> Bool {
  claim result == any voter in @plan.voters { voter.account == account }

  @plan.voters.any(voter => voter.account == account)
}

pub fn Scrutiny.has_vote_of(self, voter: Elector) -> Bool {
  claim result
    == if voter.account is none {
      any ballot in @carried { ballot.elector.id == voter.id }
    } else {
      any own in @voted { own == voter.account }
    }

  account = voter.account else return @carried.any(ballot => ballot.elector.id == voter.id)
  @voted.has(account)
}

pub fn Scrutiny.turnout(self) -> Int { @voted.size + @carried.size }

pub fn Scrutiny.has_every_vote(self) -> Bool {
  claim result == every voter in @plan.voters { @has_vote_of(voter) }

  @plan.voters.all(voter => @has_vote_of(voter))
}

// Returns the place of the name that this count would elect.
pub fn Scrutiny.winner_by(self, tally: Tally, basis: Basis) -> Size? {
  // The rule about announcements calls this too, so only these claims would notice a mistake in it.
  spec out_of = tally.out_of(basis, @plan.voters.size)
  claim if result is some(place) { @plan.majority.is_reached(tally.votes[place], out_of) }
  claim every place, votes in tally.votes {
    if @plan.majority.is_a_share and @plan.majority.is_reached(votes, out_of) { result == place }
  }

  // Under every majority, the result is the one name that the count elects, or none if there's
  // none.
  claim if result is some(place) { place < tally.votes.size }
  claim every place in 0..tally.votes.size { (result == place) == @elects(tally, basis, place) }

  tally.winner(@plan.majority, tally.out_of(basis, @plan.voters.size))
}

// A name is elected if it has the majority, and is ahead of every other. Only one rule breaks a
// tie, and gives it to the name that's higher on the ballot.
pub spec fn Scrutiny.elects(self, tally: Tally, basis: Basis, place: Int) -> Bool {
  own = tally.votes.get(place) else return false
  @plan.majority.is_reached(own, @whole(tally, basis)) and every rival, theirs in tally.votes {
    rival == place
      or theirs < own
      or (theirs == own and @plan.majority is :most_votes_or_senior and place < rival)
  }
}

// What the majority is a share of.
pub spec fn Scrutiny.whole(self, tally: Tally, basis: Basis) -> Int {
  match basis {
    :ballots => tally.votes.sum() + tally.blank
    :named_ballots => tally.votes.sum()
    :voters => @plan.voters.size
  }
}

pub fn Scrutiny.elected(self) -> Candidate? {
  claim if @stage is :announced(announced) and announced.winner is some(place) {
    result == @plan.field.get(place)
  } else {
    result is none
  }

  :announced(announcement) = @stage else return none
  @plan.field[try announcement.winner]
}

// Returns the plan for the scrutiny after this one, or none while this one isn't over. If it
// elected someone, that's the plan for if he declines.
pub fn Scrutiny.sequel(self, charter: Charter) -> Plan? {
  // Someone who declines isn't on the next ballot.
  claim if @elected() is some(elect) {
    result is some(plan)
      and plan.declined.has(elect.id)
      and every name in plan.field { not plan.declined.has(name.id) }
  }

  // It's planned from this scrutiny's own plan and count, and nobody who declined earlier is lost.
  claim match @stage {
    :announced(counted) => if counted.winner is some(place) {
      @plan.field.get(place) is some(elect)
        and result is some(plan)
        and plan.declined == @plan.declined + [elect.id]
        and plan == charter.first_plan(plan.declined)
    } else {
      result == charter.next_plan(@plan, counted.tally)
    }
    :set_aside => result == @plan
    :ready | :open | :counting(_) => result is none
  }

  if @elected() is some(elect) { return charter.first_plan(@plan.declined + [copy elect.id]) }
  match @stage {
    :announced(announcement) => charter.next_plan(@plan, announcement.tally)
    :set_aside => @plan
    else => none
  }
}

pub fn Scrutiny.open(edit self) {
  if @stage is not :ready { fail calls.invalid("That scrutiny has already been opened.") }
  @stage = :open
}

pub fn Scrutiny.mark_voted(edit self, account: Str) {
  // An elector who is called can always vote once, and never twice.
  claim succeeds == old (@stage is :open and @calls_on(account) and not @voted.has(account))
  claim if succeeds { @voted.has(account) }

  if not @calls_on(account) { fail calls.forbidden("You have no vote in this scrutiny.") }
  if @voted.has(account) {
    fail calls.invalid("You have already voted in that scrutiny.")
  }

  @check_open()
  @voted.push(account)
}

// Does the same for the elector whose paper is out, when its first teller's account casts it.
pub fn Scrutiny.mark_carried(edit self, account: Str, paper_id: Str) -> CarriedBallot {
  paper = @standing_paper()
  if paper.id != paper_id { fail calls.invalid(paper_is_gone) }
  if paper.first.account != account {
    fail calls.forbidden("That paper is on the screen of {paper.first.name}.")
  }

  second = paper.second else fail calls.invalid("A second teller has to join you first.")
  @check_may_carry_to(paper.elector)
  ballot = CarriedBallot { elector: paper.elector, first: paper.first, second }
  @carried.push(ballot)
  @paper = none
  ballot
}

pub fn Scrutiny.offer(edit self, paper: Paper) {
  @check_may_carry_to(paper.elector)
  if @paper is some(standing) {
    fail calls.invalid(
      "{standing.first.name} has the paper for {standing.elector.name}, and only one goes at a time."
    )
  }

  @paper = paper
}

fn Scrutiny.check_may_carry_to(self, elector: Elector) {
  @check_open()
  if not elector.votes_before_tellers() {
    fail calls.invalid("{elector.name} votes from his own account.")
  }

  if not @plan.voters.has(elector) {
    fail calls.invalid("{elector.name} has no vote in this scrutiny.")
  }

  if @has_vote_of(elector) { fail calls.invalid("{elector.name} has already voted.") }
}

const paper_is_gone = "That paper has been cast or called off."

pub fn Scrutiny.standing_paper(self) -> Paper {
  @check_open()
  @paper else fail calls.invalid(paper_is_gone)
}

// Returns whether it should close by itself. It doesn't wait for those who are away, but it still
// needs its quorum, and waits for a paper that's out.
pub fn Scrutiny.is_due_to_close(self, away: [Elector], quorum: Quorum) -> Bool {
  if @stage is not :open { return false }
  if @has_every_vote() { return true }
  @paper?.is_out() != true
    and @turnout() >= quorum.ballots_needed(@plan.voters.size)
    and @plan.voters.all(voter => @has_vote_of(voter) or away.has(voter))
}

pub fn Scrutiny.close(edit self, away: [Elector], quorum: Quorum) {
  // The secretary can't expose a voter by closing an urn that's nearly empty.
  claim if succeeds { @turnout() >= 3 and 2 * @turnout() > @plan.voters.size }

  @check_open()
  if @paper is some(paper) and paper.is_out() {
    fail calls.invalid("It can't close while the paper for {paper.elector.name} is out.")
  }

  needed = quorum.ballots_needed(@plan.voters.size)
  if @turnout() < needed {
    fail calls.invalid("It can't close until {needed} have voted. The urn has {@turnout()} so far.")
  }

  @pass_to_tellers(away)
}

pub fn Scrutiny.pass_to_tellers(edit self, away: [Elector]) {
  @away = @plan.voters.filter(voter => away.has(voter) and not @has_vote_of(voter))
  @paper = none
  @stage = :counting(Review {})
}

// A teller who had objected takes that back by confirming.
pub fn Scrutiny.confirm(edit self, teller: Str, tally: Tally, basis: Basis) {
  // No teller is turned away from a count that he hasn't confirmed, and the second announces it.
  claim succeeds == old (@stage is :counting(so_far) and so_far.confirmed_by != teller)
  claim if succeeds {
    (@stage is :announced(_)) == old (@stage is :counting(Review { confirmed_by: some(_), .. }))
  }

  review = @review()
  if review.confirmed_by == teller {
    fail calls.invalid("You have already confirmed this count. A second teller has to as well.")
  }

  @stage = if review.confirmed_by is some(first_teller) {
    winner = @winner_by(tally, basis)
    :announced(Announcement { tally, winner, first_teller, second_teller: teller })
  } else {
    :counting(Review {
      confirmed_by: Text(teller),
      objected_by: unless(review.objected_by, teller),
    })
  }
}

// A teller who had confirmed takes that back by objecting.
pub fn Scrutiny.object(edit self, teller: Str) {
  review = @review()
  if review.objected_by == teller {
    fail calls.invalid("You have already objected to this count.")
  }

  @stage = if review.objected_by is none {
    :counting(Review {
      confirmed_by: unless(review.confirmed_by, teller),
      objected_by: Text(teller),
    })
  } else {
    :set_aside
  }
}

fn unless(signed_by: Text?, teller: Str) -> Text? {
  if signed_by == teller { none } else { signed_by }
}

fn Scrutiny.check_open(self) {
  if @stage is :ready { fail calls.invalid("That scrutiny hasn't been opened yet.") }
  if @stage is not :open { fail calls.invalid("That scrutiny has closed.") }
}

pub fn Scrutiny.review(self) -> Review {
  match @stage {
    :counting(review) => review
    :ready | :open => fail calls.invalid("There's no count until the scrutiny has closed.")
    :announced(_) => fail calls.invalid("That count has already been announced.")
    :set_aside => fail calls.invalid("That count has been set aside.")
  }
}
