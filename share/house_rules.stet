// The rules that a house elects by.
import time
import ./majority { Basis, Majority }
import ./monks { Name, Particulars }

// With fewer ballots than this in the urn, a voter could subtract his own and read another's.
pub const fewest_ballots = 3

pub const most_rounds = 12

pub type Years = Int where 0 <= it <= 99, "Enter a number of years from 0 to 99."

// Who stays on the ballot, going by the scrutiny before.
pub table Narrowing | label: Str             | leaders: Int? {
  everyone          | "All who are eligible" | none
  voted_for         | "All who got a vote"   | none
  five              | "The five leaders"     | 5
  four              | "The four leaders"     | 4
  three             | "The three leaders"    | 3
  two               | "The two leaders"      | 2
}

pub table Quorum | label: Str {
  over_half      | "More than half"
  two_thirds     | "Two thirds"
  everyone       | "All"
}

pub type Seniority = profession | age

// The rule for one scrutiny.
pub data Round { majority: Majority, narrowing: Narrowing = :everyone }

pub type Rounds = List<Round>
  where 1 <= it.size <= most_rounds and it[0].narrowing is :everyone,
    "Give 1 to 12 scrutinies, and open the first to all who are eligible."

pub data Rules {
  least_age: Years = 30,
  least_years_professed: Years = 7,
  priests_only: Bool = true,
  other_houses: Bool = false,
  rounds: Rounds = two_thirds_then_runoff,
  basis: Basis = :ballots,
  quorum: Quorum = :two_thirds,
  seniority: Seniority = :profession,
  may_vote_for_self: Bool = false,
  finalists_vote: Bool = false,
}

// All that the secretary enters for one election. Both lists have ids on the roll, and
// `before_tellers` names the electors to whom the tellers carry the ballot.
pub data Setup {
  house: Name,
  day: time.Date,
  rules: Rules,
  tellers: List<Text> = [],
  before_tellers: List<Text> = [],
}

pub const two_thirds_then_runoff: List<Round> = [
  Round { majority: :two_thirds },
  Round { majority: :two_thirds },
  Round { majority: :two_thirds },
  Round { majority: :over_half, narrowing: :three },
  Round { majority: :most_votes_or_senior, narrowing: :two },
]

// These are the scrutinies that canon 119 provides for a body that has no rule of its own. The
// form's button sets the rest of its terms.
pub const canon_119: List<Round> = [
  Round { majority: :over_half },
  Round { majority: :over_half },
  Round { majority: :most_votes_or_senior, narrowing: :two },
]

// `step` counts from 0. The last rule is repeated until someone is elected.
pub fn Rules.round(self, step: Size) -> Round {
  claim result == (@rounds.get(step) else @rounds[@rounds.size - 1])

  @rounds[min(step, @rounds.size - 1)]
}

// Returns how many have to vote before the secretary may close a scrutiny.
pub fn Quorum.ballots_needed(self, voters: Size) -> Int {
  claim result >= fewest_ballots and 2 * result > voters
  claim if self is :two_thirds { 3 * result >= 2 * voters }
  claim if self is :everyone { result >= voters }
  claim if voters >= fewest_ballots { result <= voters }

  // It's no more than the rule asks.
  claim result == 3 or match self {
    :over_half => 2 * (result - 1) <= voters
    :two_thirds => 3 * (result - 1) < 2 * voters
    :everyone => result == voters
  }

  share = match self {
    :over_half => Majority.over_half.votes_needed(voters)
    :two_thirds => Majority.two_thirds.votes_needed(voters)
    :everyone => voters
  }

  max(share, fewest_ballots)
}

// Returns why a monk can't be chosen on that day, or none if he can.
pub fn Rules.impediment(self, monk: Particulars, day: time.Date) -> Text? {
  claim (result is none) == @admits(monk, day)

  if monk.standing is :junior { return "In temporary vows" }
  if monk.standing is :other_house and not @other_houses { return "Of another house" }
  if @priests_only and not monk.is_priest { return "Not a priest" }
  if whole_years(monk.born, day) < @least_age { return "Under {@least_age} years of age" }
  if whole_years(monk.professed, day) < @least_years_professed {
    return "Professed for less than {@least_years_professed.with_noun("year", "years")}"
  }

  none
}

fn whole_years(since: time.Date, day: time.Date) -> Int {
  is_before_anniversary = (day.month, day.day) < (since.month, since.day)
  Int(day.year) - Int(since.year) - (if is_before_anniversary { 1 } else { 0 })
}

pub spec fn Rules.admits(self, monk: Particulars, day: time.Date) -> Bool {
  (monk.standing is :elector | :not_voting or (monk.standing is :other_house and @other_houses))
    and (monk.is_priest or not @priests_only)
    and has_anniversary_come(monk.born, @least_age, day)
    and has_anniversary_come(monk.professed, @least_years_professed, day)
}

// In a common year, 1 March is the first day that isn't before 29 February.
spec fn has_anniversary_come(since: time.Date, years: Int, day: time.Date) -> Bool {
  year = since.year + years
  year < day.year
    or (year == day.year
      and (since.month < day.month or (since.month == day.month and since.day <= day.day)))
}
