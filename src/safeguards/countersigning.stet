// The rules on dissolving an election and answering for the one elected, which take a secretary and
// a teller.
import server/saved_state { Tx }
import ../charter { Candidate }
import ../election { Answer }
import ../roles
import ../state { State }

pub fn rules(before: State, after: State, edit tx: Tx) {
  takes_two = dissolving_takes_two(before, after, tx.user_id, tx.role)
  kept_dissolving =
    tx.keeps_rule("once voting has begun, a secretary and another teller dissolve", takes_two)
  proved require kept_dissolving

  is_own_motion = secretaries_make_motions(before, after, tx.user_id, tx.role)
  kept_motions =
    tx.keeps_rule("a proposal to dissolve is a secretary's own, one at a time", is_own_motion)
  proved require kept_motions

  have_lapsed = motions_lapse(before, after)
  kept_lapsing = tx.keeps_rule("a proposal to dissolve lapses with a result", have_lapsed)
  proved require kept_lapsing

  is_his_answer = elect_answers(before, after, tx.user_id)
  kept_answer = tx.keeps_rule("the one elected answers for himself, or two do", is_his_answer)
  proved require kept_answer

  is_own_record = secretaries_record_answers(before, after, tx.user_id, tx.role)
  kept_records =
    tx.keeps_rule("a recorded answer is a secretary's own, one at a time", is_own_record)
  proved require kept_records
}

// ## Dissolving

// Whoever dissolves it is a teller, and agrees to someone else's proposal, with that reason.
fn dissolving_takes_two(before: State, after: State, user_id: Str, rank: Int) -> Bool {
  after.elections.all_changes(before.elections, (id, was, now) => {
    some(:dissolved(reason)) = now?.ending else return true
    earlier = was else return false
    is_before_voting = before.scrutinies.get((id, 1))?.stage is some(:ready)
    if is_before_voting and roles.with_rank(rank) is :secretary { return true }
    motion = earlier.motion else return false
    earlier.has_teller(user_id) and motion.by.account != user_id and motion.reason == reason
  })
}

fn secretaries_make_motions(before: State, after: State, user_id: Str, rank: Int) -> Bool {
  after.elections.all_changes(before.elections, (_, was, now) => {
    motion = now?.motion else return true
    if was?.motion is some(standing) { return motion == standing }
    roles.with_rank(rank) is :secretary and motion.by.account == user_id
  })
}

// None outlasts a count that's settled or an answer, which adds a scrutiny or ends the election.
fn motions_lapse(before: State, after: State) -> Bool {
  after.elections.all_changes(before.elections, (_, _, now) => {
    now?.ending is none or now?.motion is none
  })
    and after.scrutinies.all_changes(before.scrutinies, (key, was, now) => {
      has_moved_on = was is none or now?.stage is some(:announced(_) | :set_aside)
      not has_moved_on or after.elections.get(key.0)?.motion is none
    })
}

// ## Answering

// He accepts by ending the election. He declines by adding a scrutiny, unless he was the last name.
fn elect_answers(before: State, after: State, user_id: Str) -> Bool {
  after.elections.all_changes(before.elections, (id, _, now) => {
    ending = now?.ending else return true
    if ending is :dissolved(_) { return true }
    won = (id, before.scrutinies.count_under(id))
    elect = before.scrutinies.get(won)?.elected() else return false
    if ending is :all_declined { return is_his_answer(before, won, elect, :declined, user_id) }
    ending == :accepted(elect.name) and is_his_answer(before, won, elect, :accepted, user_id)
  })
    and after.scrutinies.all_changes(before.scrutinies, (key, was, _) => {
      if was is not none or key.1 <= 1 { return true }
      won = (key.0, key.1 - 1)
      elect = after.scrutinies.get(won)?.elected() else return true
      is_his_answer(before, won, elect, :declined, user_id)
    })
}

// It comes from his own account. If he has none, it's what someone else recorded, and comes from a
// teller.
fn is_his_answer(
  db: State,
  won: (Int, Int),
  elect: Candidate,
  answer: Answer,
  user_id: Str,
) -> Bool {
  if elect.account is some(his_own) { return user_id == his_own }
  held = db.elections.get(won.0) else return false
  recorded = held.recorded else return false
  recorded.scrutiny == won.1
    and recorded.answer == answer
    and recorded.by.account != user_id
    and held.has_teller(user_id)
}

fn secretaries_record_answers(before: State, after: State, user_id: Str, rank: Int) -> Bool {
  after.elections.all_changes(before.elections, (id, was, now) => {
    recorded = now?.recorded else return true
    if was?.recorded is some(waiting) { return recorded == waiting }
    elect = before.scrutinies.get((id, recorded.scrutiny))?.elected() else return false
    elect.account is none and roles.with_rank(rank) is :secretary and recorded.by.account == user_id
  })
}
