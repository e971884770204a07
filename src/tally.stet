// The count of one scrutiny, and whom it elects. A name is known here by its place on the ballot,
// which lists the most senior first.
part tally_proofs

import ../share/majority { Basis, Majority }

// No ballot is kept, only these totals. They're the same whatever order the votes came in.
pub data Tally { votes: List<Size>, blank: Size = 0 }

pub type Choice = name(Size) | blank

pub fn Tally.empty(names: Size) -> Tally {
  claim result.votes.size == names and result.ballots() == 0

  Tally { votes: List.filled(names, Size(0)) }
}

pub fn Tally.ballots(self) -> Int { @votes.sum() + @blank }

pub fn Tally.add(edit self, choice: Choice) {
  require if choice is :name(place) { place < @votes.size }
  claim @ballots() == old @ballots() + 1
  claim @votes.size == old @votes.size
  claim @blank == old @blank + (if choice is :blank { 1 } else { 0 })
  claim every place, before in old @votes {
    @votes[place] == before + (if choice == :name(place) { 1 } else { 0 })
  }

  match choice {
    :name(place) => @votes[place] += 1
    :blank => @blank += 1
  }
}

// Says whether no total is lower than it was.
pub fn Tally.has_all_of(self, earlier: Tally) -> Bool {
  claim result
    == (@votes.size == earlier.votes.size
      and @blank >= earlier.blank
      and every place, votes in @votes { votes >= earlier.votes[place] })

  if @votes.size != earlier.votes.size or @blank < earlier.blank { return false }
  for place, votes in @votes {
    if votes < earlier.votes[place] { return false }
  }

  true
}

// Returns the number that the majority is a share of.
pub fn Tally.out_of(self, basis: Basis, voters: Size) -> Size {
  claim if basis is :ballots { result == @votes.sum() + @blank }
  claim if basis is :named_ballots { result == @votes.sum() }
  claim if basis is :voters { result == voters }

  match basis {
    :ballots => Size(@ballots())
    :named_ballots => Size(@votes.sum())
    :voters => voters
  }
}

// Returns the place of the name that's elected, if one is.
pub fn Tally.winner(self, majority: Majority, out_of: Size) -> Size? {
  require @votes.sum() <= out_of

  // Nobody is elected with too few votes, or ahead of someone who has more.
  claim if result is some(place) {
    place < @votes.size
      and majority.is_reached(@votes[place], out_of)
      and every votes in @votes { votes <= @votes[place] }
  }

  // A tie elects nobody, unless the rule gives it to the senior.
  claim if result is some(place) {
    every rival, votes in @votes {
      if rival != place and votes == @votes[place] {
        majority is :most_votes_or_senior and place < rival
      }
    }
  }

  // Nobody who has enough is passed over.
  claim every place, votes in @votes {
    if majority.is_reached(votes, out_of) {
      match majority {
        :most_votes => result == place
          or any rival, theirs in @votes { rival != place and theirs >= votes }
        :most_votes_or_senior => result is not none
        else => result == place
      }
    }
  }

  most = try @votes.max()
  if most < majority.votes_needed(out_of) { return none }
  first = try @votes.find(most)
  is_tied = @votes[first + 1..].has(most)
  if is_tied and majority is not :most_votes_or_senior { none } else { first }
}

// Says whether a name got a vote, and is among the first `limit`. A tie goes to the senior.
pub fn Tally.is_leader(self, place: Size, limit: Int) -> Bool {
  require place < @votes.size
  claim result == (@votes[place] > 0 and @rank(place) < limit) by {
    rank_counts_those_ahead(self, place, @votes.size)
  }

  @votes[place] > 0 and @names_ahead_of(place) < limit
}

fn Tally.names_ahead_of(self, place: Size) -> Int {
  require place < @votes.size

  own = @votes[place]
  @votes.count(votes => votes > own) + @votes[..place].count(votes => votes == own)
}

// More votes come first, and then the name that's higher on the ballot.
pub spec fn Tally.is_ahead(self, place: Int, other: Int) -> Bool {
  (own, theirs) = (@votes.get(place) else 0, @votes.get(other) else 0)
  own > theirs or (own == theirs and place < other)
}

pub spec fn Tally.rank(self, place: Int) -> Int {
  range_list(0, @votes.size).count(rival => @is_ahead(rival, place))
}

// The places of the leaders. Only one list meets these claims.
pub spec fn Tally.leading_places(self, limit: Int) -> [Int] {
  // Each got a vote, and they stay in the ballot's order.
  claim every place in result { 0 <= place < @votes.size and @votes[place] > 0 }
  claim result.strictly_sorted((a, b) => a < b)

  // There are as many as the rule says, unless fewer names got a vote.
  claim if limit >= 0 { result.size == min(limit, @votes.count(votes => votes > 0)) } by {
    if limit >= 0 { leaders_fill_the_limit(self, limit) }
  }

  // Each is ahead of everyone who's left out.
  claim every kept in result {
    every other in 0..@votes.size { result.has(other) or @is_ahead(kept, other) }
  } by {
    ranks_follow_order(self)
  }

  range_list(0, @votes.size).filter(place => @votes.get(place) != 0 and @rank(place) < limit)
}
