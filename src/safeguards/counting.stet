// The rules on the urn, on the two tellers who settle its count, and on what follows that.
import server/private_rows { Reader }
import server/saved_state { Tx }
import ../scrutiny { Announcement, Review, Stage }
import ../state { State }

pub fn rules(before: State, after: State, edit tx: Tx, reader: Reader) {
  urns_match = urns_match_voters(before, after, reader)
  kept_urns = tx.keeps_rule("the urn has one ballot for each who has voted", urns_match)
  proved require kept_urns

  is_confirmed = two_tellers_settle(before, after, tx.user_id)
  kept_tellers = tx.keeps_rule("it takes two different tellers to settle a count", is_confirmed)
  proved require kept_tellers

  is_true = announcements_are_true(before, after, reader)
  kept_counts = tx.keeps_rule("what's announced is the urn's count, and its winner", is_true)
  proved require kept_counts

  goes_on = voting_goes_on(before, after)
  kept_going = tx.keeps_rule("voting goes on while there's no abbot, and a name is left", goes_on)
  proved require kept_going
}

fn urns_match_voters(before: State, after: State, reader: Reader) -> Bool {
  after.urns.all_changes(before.urns, (key, _, _) => urn_matches(before, after, key, reader))
    and after.scrutinies.all_changes(
      before.scrutinies,
      (key, _, _) => urn_matches(before, after, key, reader),
    )
}

// An urn only changes when someone is marked as having voted, and then it gains one ballot.
fn urn_matches(before: State, after: State, key: (Int, Int), reader: Reader) -> Bool {
  (was, now) = (before.urn(key, reader), after.urn(key, reader))
  if turnout(after, key) == turnout(before, key) { return now == was }

  later = now else return false
  earlier = was else return later.ballots() == 1
  later.ballots() == earlier.ballots() + 1 and later.has_all_of(earlier)
}

fn turnout(db: State, key: (Int, Int)) -> Int {
  if db.scrutinies.get(key) is some(found) { found.voted.size + found.carried.size } else { 0 }
}

// A count is announced or set aside only by a teller who joins another on that side.
fn two_tellers_settle(before: State, after: State, user_id: Str) -> Bool {
  after.scrutinies.all_changes(before.scrutinies, (key, was, now) => {
    (some(earlier), some(later)) = (was, now) else return true
    :counting(review) =
      earlier.stage else return later.stage is :open or later.stage == :counting(Review {})
    is_teller = before.elections.get(key.0) is some(held) and held.has_teller(user_id)
    is_teller and is_own_verdict(user_id, review, later.stage)
  })
}

fn is_own_verdict(teller: Str, review: Review, next: Stage) -> Bool {
  match next {
    :counting(revised) => signs_for_self(teller, review.confirmed_by, revised.confirmed_by)
      and signs_for_self(teller, review.objected_by, revised.objected_by)
    :announced(announcement) =>
      review.confirmed_by == announcement.first_teller and announcement.second_teller == teller
    :set_aside => review.objected_by is some(first) and first != teller
    :ready | :open => false
  }
}

fn signs_for_self(teller: Str, was: Text?, now: Text?) -> Bool {
  now == was or (was is none and now == teller) or (was == teller and now is none)
}

fn announcements_are_true(before: State, after: State, reader: Reader) -> Bool {
  after.scrutinies.all_changes(before.scrutinies, (key, _, now) => {
    later = now else return true
    :announced(announcement) = later.stage else return true
    held = before.elections.get(key.0) else return false
    before.urn(key, reader) == announcement.tally
      and announcement.winner == later.winner_by(announcement.tally, held.charter.rules.basis)
  })
}

// A count that elects nobody is followed by another scrutiny, and so is a refusal while any
// eligible name is left.
fn voting_goes_on(before: State, after: State) -> Bool {
  after.scrutinies.all_changes(before.scrutinies, (key, _, now) => {
    is_undecided = now?.stage is some(:set_aside | :announced(Announcement { winner: none, .. }))
    not is_undecided or after.scrutinies.has((key.0, key.1 + 1))
  })
    and after.elections.all_changes(before.elections, (id, was, now) => {
      later = now else return true
      if was is none { return after.scrutinies.has((id, 1)) }
      if later.ending is not some(:all_declined) { return true }
      last = before.scrutinies.get((id, before.scrutinies.count_under(id))) else return false
      later.charter.candidates.all(
        name => last.plan.declined.has(name.id) or last.elected()?.id == name.id
      )
    })
}
