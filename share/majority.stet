// How many votes elect. There's no fraction or rounding here that a house could dispute: the claim
// below states each majority by multiplying whole numbers.

pub table Majority     | label: Str                        | is_a_share: Bool {
  three_quarters       | "Three quarters"                  | true
  over_two_thirds      | "More than two thirds"            | true
  two_thirds           | "Two thirds"                      | true
  over_half            | "More than half"                  | true
  most_votes           | "Most votes"                      | false
  most_votes_or_senior | "Most votes, a tie to the senior" | false
}

// What a majority is a share of.
pub table Basis | label: Str {
  ballots       | "the ballots cast, blank ones included"
  named_ballots | "the ballots that bear a name"
  voters        | "all who are called to vote, whether they do or not"
}

pub spec fn Majority.is_reached(self, votes: Int, out_of: Int) -> Bool {
  votes > 0 and match self {
    :three_quarters => 4 * votes >= 3 * out_of
    :over_two_thirds => 3 * votes > 2 * out_of
    :two_thirds => 3 * votes >= 2 * out_of
    :over_half => 2 * votes > out_of
    :most_votes | :most_votes_or_senior => true
  }
}

// Returns the fewest votes that can elect.
pub fn Majority.votes_needed(self, out_of: Size) -> Int {
  claim every votes: Int { (votes >= result) == @is_reached(votes, out_of) }

  // It never takes more than the whole, though that may have to include the winner's own vote.
  claim result <= max(out_of, 1)

  least = match self {
    :three_quarters => (3 * out_of).ceil_div(4)
    :over_two_thirds => 2 * out_of / 3 + 1
    :two_thirds => (2 * out_of).ceil_div(3)
    :over_half => out_of / 2 + 1
    :most_votes | :most_votes_or_senior => 1
  }

  max(least, 1)
}

expect [12, 13, 14, 15].map(n => Majority.three_quarters.votes_needed(n)) == [9, 10, 11, 12]
expect [12, 13, 14, 15].map(n => Majority.over_two_thirds.votes_needed(n)) == [9, 9, 10, 11]
expect [12, 13, 14, 15].map(n => Majority.two_thirds.votes_needed(n)) == [8, 9, 10, 10]
expect [12, 13, 14, 15].map(n => Majority.over_half.votes_needed(n)) == [7, 7, 8, 8]
