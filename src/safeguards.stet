// The tests that `State.rules` applies to each row that changes. A row is none before it's added,
// and after it's removed.
import server/private_rows { Reader }
import ./election { Election }
import ./scrutiny { Review, Scrutiny }
import ./state { State }

pub fn keeps_charter(was: Election?, now: Election?) -> Bool {
  before = was else return true
  now is some(after) and after.charter == before.charter
}

pub fn follows_charter(db: State, key: (Int, Int), was: Scrutiny?, now: Scrutiny?) -> Bool {
  after = now else return false
  if was is some(before) { return after.plan == before.plan }

  (election_id, number) = key
  charter = db.elections.get(election_id)?.charter else return false
  is_planned = if number <= 1 {
    after.plan == charter.first_plan([])
  } else {
    db.scrutinies.get((election_id, number - 1)) is some(last)
      and last.sequel(charter) == after.plan
  }

  is_planned and after.stage is :ready and after.voted.is_empty()
}

pub fn moves_forward(was: Scrutiny?, now: Scrutiny?) -> Bool {
  (some(before), some(after)) = (was, now) else return true
  match before.stage {
    :ready => after.stage is :ready | :open
    :open => after.stage is :open | :counting(_)
    :counting(_) => after.stage is not (:ready | :open)
    :announced(_) | :set_aside => after == before
  }
}

pub fn votes_once(user_id: Str, was: Scrutiny?, now: Scrutiny?) -> Bool {
  (some(before), some(after)) = (was, now) else return true
  may_vote = before.stage is :open and before.calls_on(user_id) and not before.voted.has(user_id)
  after.voted == before.voted or (may_vote and after.voted == before.voted + [Text(user_id)])
}

// An urn only changes when someone is marked as having voted, and then it gains one ballot.
pub fn fills_urn(before: State, after: State, key: (Int, Int), reader: Reader) -> Bool {
  (was, now) = (before.urn(key, reader), after.urn(key, reader))
  if turnout(after, key) == turnout(before, key) { return now == was }

  filled = now else return false
  earlier = was else return filled.ballots() == 1
  filled.ballots() == earlier.ballots() + 1 and filled.has_all_of(earlier)
}

fn turnout(db: State, key: (Int, Int)) -> Size {
  if db.scrutinies.get(key) is some(found) { found.voted.size } else { 0 }
}

// A count is announced or set aside only by a teller who joins another that's already on that side.
pub fn has_two_tellers(
  db: State,
  user_id: Str,
  key: (Int, Int),
  was: Scrutiny?,
  now: Scrutiny?,
) -> Bool {
  (some(before), some(after)) = (was, now) else return true
  if after.stage == before.stage { return true }
  :counting(review) =
    before.stage else return after.stage is :open or after.stage == :counting(Review {})
  is_teller = db.elections.get(key.0) is some(held) and held.has_teller(user_id)
  is_teller and match after.stage {
    :counting(revised) => signs_for_self(user_id, review.confirmed_by, revised.confirmed_by)
      and signs_for_self(user_id, review.objected_by, revised.objected_by)
    :announced(announcement) =>
      review.confirmed_by == announcement.first_teller and announcement.second_teller == user_id
    :set_aside => review.objected_by is some(first) and first != user_id
    :ready | :open => false
  }
}

fn signs_for_self(user_id: Str, was: Text?, now: Text?) -> Bool {
  now == was or (was is none and now == user_id) or (was == user_id and now is none)
}

pub fn announces_urn(
  db: State,
  key: (Int, Int),
  was: Scrutiny?,
  now: Scrutiny?,
  reader: Reader,
) -> Bool {
  after = now else return true
  :announced(announcement) = after.stage else return true
  if was == after { return true }
  held = db.elections.get(key.0) else return false
  db.urn(key, reader) == announcement.tally
    and announcement.winner == after.winner_by(announcement.tally, held.charter.rules.basis)
}

pub fn closes_with_quorum(db: State, key: (Int, Int), was: Scrutiny?, now: Scrutiny?) -> Bool {
  (some(before), some(after)) = (was, now) else return true
  if before.stage is not :open or after.stage is :open or after.has_every_vote() { return true }
  held = db.elections.get(key.0) else return false
  after.voted.size >= held.charter.rules.quorum.ballots_needed(after.plan.voters.size)
}
