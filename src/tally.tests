fn winner_of(
  votes: List<Size>,
  majority: Majority,
  blank: Size = 0,
  basis: Basis = :ballots,
) -> Size? {
  tally = Tally { votes, blank }
  tally.winner(majority, tally.out_of(basis, 15))
}

fn leaders(votes: List<Size>, limit: Int) -> List<Size> {
  var places = List<Size>()
  for place in 0..votes.size {
    if (Tally { votes }).is_leader(place, limit) { places.push(place) }
  }

  places
}

test "exactly two thirds is two thirds, but isn't more" {
  expect winner_of([4, 8], :two_thirds) == 1
  expect winner_of([4, 8], :over_two_thirds) is none
  expect winner_of([5, 8], :two_thirds) is none
}

test "exactly half isn't a majority" {
  expect winner_of([6, 3, 3], :over_half) is none
  expect winner_of([7, 3, 3], :over_half) == 0
}

test "blank ballots and absent voters count only if the rules say so" {
  expect winner_of([8, 4], :two_thirds, blank: 1, basis: :named_ballots) == 0
  expect winner_of([8, 4], :two_thirds, blank: 1, basis: :ballots) is none
  expect winner_of([9, 1], :two_thirds, basis: :voters) is none
  expect winner_of([10, 0], :two_thirds, basis: :voters) == 0
}

test "a tie for the most votes elects the senior, or nobody" {
  expect winner_of([1, 5, 5], :most_votes) is none
  expect winner_of([1, 5, 5], :most_votes_or_senior) == 1
  expect winner_of([4, 3, 5], :most_votes) == 2
}

test "blank ballots elect nobody" {
  for majority in Majority.all {
    for basis in Basis.all {
      expect winner_of([0, 0], majority, blank: 5, basis: basis) is none
    }

    expect winner_of([0], majority, blank: 5) is none and winner_of([], majority) is none
  }
}

expect leaders([3, 5, 3, 0], 2) == [0, 1]
expect leaders([0, 5, 0, 0], 2) == [1]

type FewVotes = Int where 0 <= it <= 3

test "the leaders are the top of the list when it's sorted by votes and then by seniority" (
  counts: List<FewVotes>,
  limit: FewVotes,
) {
  var ranked = List<(Int, Size)>()
  for place, votes in counts {
    if votes > 0 { ranked.push((-votes, place)) }
  }

  ranked.sort()
  ranked.truncate(limit)
  expect leaders(counts.map(votes => Size(votes)), limit) == ranked.map(line => line.1).sorted()
}
