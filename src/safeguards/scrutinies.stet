// The rules on how a scrutiny is planned, voted in and closed.
import server/saved_state { Tx }
import ../charter { Plan }
import ../state { State }

pub fn rules(before: State, after: State, edit tx: Tx) {
  is_planned = plans_follow_charter(before, after)
  kept_plans = tx.keeps_rule("each scrutiny follows from the frozen rules", is_planned)
  proved require kept_plans

  is_in_order = scrutinies_move_forward(before, after)
  kept_order = tx.keeps_rule("a scrutiny never goes back", is_in_order)
  proved require kept_order

  has_quorum = closing_has_quorum(before, after)
  kept_quorum = tx.keeps_rule("a scrutiny closes only with its quorum", has_quorum)
  proved require kept_quorum

  once = electors_vote_once(before, after, tx.user_id)
  kept_votes = tx.keeps_rule("an elector votes once, in person, while the scrutiny is open", once)
  proved require kept_votes

  is_set_down = closings_record_who_was_away(before, after)
  kept_away = tx.keeps_rule("who was away is fixed when a scrutiny closes", is_set_down)
  proved require kept_away
}

fn plans_follow_charter(before: State, after: State) -> Bool {
  after.scrutinies.all_changes(before.scrutinies, (key, was, now) => {
    later = now else return false
    if was is some(earlier) { return later.plan == earlier.plan }
    later.stage is :ready
      and later.voted.is_empty()
      and later.carried.is_empty()
      and plan_for(after, key) == later.plan
  })
}

fn plan_for(db: State, key: (Int, Int)) -> Plan? {
  held = try db.elections.get(key.0)
  if key.1 < 1 { return none }
  if key.1 == 1 { return held.charter.first_plan([]) }
  last = try db.scrutinies.get((key.0, key.1 - 1))
  last.sequel(held.charter)
}

fn scrutinies_move_forward(before: State, after: State) -> Bool {
  after.scrutinies.all_changes(before.scrutinies, (_, was, now) => {
    (some(earlier), some(later)) = (was, now) else return true
    match earlier.stage {
      :ready => later.stage is :ready | :open
      :open => later.stage is :open | :counting(_)
      :counting(_) => later.stage is not (:ready | :open)
      :announced(_) | :set_aside => later == earlier
    }
  })
}

fn closing_has_quorum(before: State, after: State) -> Bool {
  after.scrutinies.all_changes(before.scrutinies, (key, was, now) => {
    (some(earlier), some(later)) = (was, now) else return true
    if earlier.stage is not :open or later.stage is :open or later.has_every_vote() { return true }
    held = before.elections.get(key.0) else return false
    later.voted.size + later.carried.size
      >= held.charter.rules.quorum.ballots_needed(later.plan.voters.size)
  })
}

fn electors_vote_once(before: State, after: State, user_id: Str) -> Bool {
  after.scrutinies.all_changes(before.scrutinies, (_, was, now) => {
    (some(earlier), some(later)) = (was, now) else return true
    may_vote =
      earlier.stage is :open and earlier.calls_on(user_id) and not earlier.voted.has(user_id)
    later.voted == earlier.voted or (may_vote and later.voted == earlier.voted + [Text(user_id)])
  })
}

// Who was away is set down as a scrutiny closes, and at no other time.
fn closings_record_who_was_away(before: State, after: State) -> Bool {
  after.scrutinies.all_changes(before.scrutinies, (key, was, now) => {
    later = now else return true
    earlier = was else return later.away.is_empty()
    if earlier.stage is not :open or later.stage is :open { return later.away == earlier.away }
    marked = after.elections.get(key.0)?.away else []
    later.away == later.plan.voters.filter(it => marked.has(it) and not later.has_vote_of(it))
  })
}
