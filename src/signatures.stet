// The tests behind the rules in `State.rules` that keep one man from acting alone. They're written
// as those in safeguards.stet are.
import ./roles
import ./state { State }

// ## Dissolving

// Whoever dissolves it is a teller, and agrees to someone else's proposal, with that reason.
pub fn dissolving_takes_two(before: State, after: State, user_id: Str, rank: Int) -> Bool {
  after.elections.all_changes(before.elections, (id, was, now) => {
    some(:dissolved(reason)) = now?.ending else return true
    earlier = was else return false
    if not before.has_voting_begun(id) and roles.with_rank(rank) is :secretary { return true }
    motion = earlier.motion else return false
    earlier.has_teller(user_id) and motion.by.account != user_id and motion.reason == reason
  })
}

pub fn secretaries_make_motions(before: State, after: State, user_id: Str, rank: Int) -> Bool {
  after.elections.all_changes(before.elections, (_, was, now) => {
    motion = now?.motion else return true
    if was?.motion is some(standing) { return motion == standing }
    roles.with_rank(rank) is :secretary and motion.by.account == user_id
  })
}

// None outlasts a count that's settled or an answer, which adds a scrutiny or ends the election.
pub fn motions_lapse(before: State, after: State) -> Bool {
  after.elections.all_changes(before.elections, (_, _, now) => {
    now?.ending is none or now?.motion is none
  })
    and after.scrutinies.all_changes(before.scrutinies, (key, was, now) => {
      has_moved_on = was is none or now?.stage is some(:announced(_) | :set_aside)
      not has_moved_on or after.elections.get(key.0)?.motion is none
    })
}
