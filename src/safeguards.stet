// The tests that `State.rules` applies to each row that changes. A row is none before it's added,
// and after it's removed.
import server/private_rows { Reader }
import ./election { Election }
import ./scrutiny { Scrutiny }
import ./state { State }

pub fn keeps_charter(was: Election?, now: Election?) -> Bool {
  before = was else return true
  now is some(after) and after.charter == before.charter
}

pub fn follows_charter(db: State, key: (Int, Int), was: Scrutiny?, now: Scrutiny?) -> Bool {
  after = now else return false
  if was is some(before) { return after.plan == before.plan }

  (election_id, number) = key
  charter = db.elections.get(election_id)?.charter else return false
  is_planned = if number <= 1 {
    after.plan == charter.first_plan([])
  } else {
    db.scrutinies.get((election_id, number - 1)) is some(last)
      and last.sequel(charter) == after.plan
  }

  is_planned and after.stage is :ready and after.voted.is_empty()
}

pub fn moves_forward(was: Scrutiny?, now: Scrutiny?) -> Bool {
  (some(before), some(after)) = (was, now) else return true
  match before.stage {
    :ready => after.stage is :ready | :open
    :open => after.stage is :open | :counting(_)
    :counting(_) => after.stage is not (:ready | :open)
    :announced(_) | :set_aside => after == before
  }
}

pub fn votes_once(user_id: Str, was: Scrutiny?, now: Scrutiny?) -> Bool {
  (some(before), some(after)) = (was, now) else return true
  may_vote = before.stage is :open and before.calls_on(user_id) and not before.voted.has(user_id)
  after.voted == before.voted or (may_vote and after.voted == before.voted + [Text(user_id)])
}

// An urn only changes when someone is marked as having voted, and then it gains one ballot.
pub fn fills_urn(before: State, after: State, key: (Int, Int), reader: Reader) -> Bool {
  (was, now) = (before.urn(key, reader), after.urn(key, reader))
  if turnout(after, key) == turnout(before, key) { return now == was }

  filled = now else return false
  earlier = was else return filled.ballots() == 1
  filled.ballots() == earlier.ballots() + 1 and filled.has_all_of(earlier)
}

fn turnout(db: State, key: (Int, Int)) -> Size {
  if db.scrutinies.get(key) is some(found) { found.voted.size } else { 0 }
}
