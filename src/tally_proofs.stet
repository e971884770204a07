// The lemmas behind tally.stet's claims about the leaders.
part of tally

proof fn rank_counts_those_ahead(tally: Tally, place: Int, upto: Int) {
  require 0 <= place < tally.votes.size and 0 <= upto <= tally.votes.size

  spec own = tally.votes[place]
  claim range_list(0, upto).count(rival => tally.is_ahead(rival, place))
    == tally.votes[..upto].count(votes => votes > own)
      + tally.votes[..min(upto, place)].count(votes => votes == own)

  if upto > 0 { rank_counts_those_ahead(tally, place, upto - 1) }
}

proof fn ranks_follow_order(tally: Tally) {
  claim every place in 0..tally.votes.size {
    every other in 0..tally.votes.size {
      if tally.is_ahead(place, other) { tally.rank(place) < tally.rank(other) }
    }
  }
}

proof fn rank_is_among_voted_for(tally: Tally, place: Int, upto: Int) {
  require 0 <= place < tally.votes.size and tally.votes[place] > 0 and 0 <= upto <= tally.votes.size
  claim range_list(0, upto).count(rival => tally.is_ahead(rival, place)) + Int(place < upto)
    <= tally.votes[..upto].count(votes => votes > 0)

  if upto > 0 { rank_is_among_voted_for(tally, place, upto - 1) }
}

proof fn leaders_and_others(tally: Tally, limit: Int, upto: Int) {
  require 0 <= upto <= tally.votes.size
  claim range_list(0, upto)
        .count(place => tally.votes.get(place) != 0 and tally.rank(place) < limit)
      + range_list(0, upto)
        .count(place => tally.votes.get(place) != 0 and tally.rank(place) >= limit)
    == tally.votes[..upto].count(votes => votes > 0)

  if upto > 0 { leaders_and_others(tally, limit, upto - 1) }
}

// No two names share a rank, so the ranks on each side of the limit have just enough room.
proof fn leaders_fill_the_limit(tally: Tally, limit: Int) {
  require limit >= 0

  spec places = range_list(0, tally.votes.size)
  spec voted_for = tally.votes.count(votes => votes > 0)
  spec kept = places.filter(place => tally.votes.get(place) != 0 and tally.rank(place) < limit)
  claim kept.size == min(limit, voted_for)

  dropped = places.filter(place => tally.votes.get(place) != 0 and tally.rank(place) >= limit)
  ranks_follow_order(tally)
  prove every place in 0..tally.votes.size {
    if tally.votes[place] > 0 { 0 <= tally.rank(place) < voted_for }
  } by {
    rank_is_among_voted_for(tally, place, tally.votes.size)
  }

  leaders_and_others(tally, limit, tally.votes.size)
  prove places.all_distinct(place => tally.rank(place))
  pigeonhole_in_range(kept, place => tally.rank(place), 0, min(limit, voted_for))
  pigeonhole_in_range(dropped, place => tally.rank(place), min(limit, voted_for), voted_for)
}
