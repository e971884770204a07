// The tests behind the rules in `State.rules` that keep one man from acting alone. They're written
// as those in safeguards.stet are.
import ./charter { Candidate }
import ./election { Answer }
import ./roles
import ./safeguards
import ./scrutiny { CarriedBallot, Paper }
import ./state { State }

// ## Dissolving

// Whoever dissolves it is a teller, and agrees to someone else's proposal, with that reason.
pub fn dissolving_takes_two(before: State, after: State, user_id: Str, rank: Int) -> Bool {
  after.elections.all_changes(before.elections, (id, was, now) => {
    some(:dissolved(reason)) = now?.ending else return true
    earlier = was else return false
    is_before_voting = before.scrutinies.get((id, 1))?.stage is some(:ready)
    if is_before_voting and roles.with_rank(rank) is :secretary { return true }
    motion = earlier.motion else return false
    earlier.has_teller(user_id) and motion.by.account != user_id and motion.reason == reason
  })
}

pub fn secretaries_make_motions(before: State, after: State, user_id: Str, rank: Int) -> Bool {
  after.elections.all_changes(before.elections, (_, was, now) => {
    motion = now?.motion else return true
    if was?.motion is some(standing) { return motion == standing }
    roles.with_rank(rank) is :secretary and motion.by.account == user_id
  })
}

// None outlasts a count that's settled or an answer, which adds a scrutiny or ends the election.
pub fn motions_lapse(before: State, after: State) -> Bool {
  after.elections.all_changes(before.elections, (_, _, now) => {
    now?.ending is none or now?.motion is none
  })
    and after.scrutinies.all_changes(before.scrutinies, (key, was, now) => {
      has_moved_on = was is none or now?.stage is some(:announced(_) | :set_aside)
      not has_moved_on or after.elections.get(key.0)?.motion is none
    })
}

// ## Answering

// He accepts by ending the election. He declines by adding a scrutiny, unless he was the last name.
pub fn elect_answers(before: State, after: State, user_id: Str) -> Bool {
  after.elections.all_changes(before.elections, (id, _, now) => {
    ending = now?.ending else return true
    if ending is :dissolved(_) { return true }
    won = (id, before.scrutinies.count_under(id))
    elect = before.scrutinies.get(won)?.elected() else return false
    if ending is :all_declined { return is_his_answer(before, won, elect, :declined, user_id) }
    ending == :accepted(elect.name) and is_his_answer(before, won, elect, :accepted, user_id)
  })
    and after.scrutinies.all_changes(before.scrutinies, (key, was, _) => {
      if was is not none or key.1 <= 1 { return true }
      won = (key.0, key.1 - 1)
      elect = after.scrutinies.get(won)?.elected() else return true
      is_his_answer(before, won, elect, :declined, user_id)
    })
}

// It comes from his own account. If he has none, it's what someone else recorded, and comes from a
// teller.
fn is_his_answer(
  db: State,
  won: (Int, Int),
  elect: Candidate,
  answer: Answer,
  user_id: Str,
) -> Bool {
  if elect.account is some(his_own) { return user_id == his_own }
  held = db.elections.get(won.0) else return false
  recorded = held.recorded else return false
  recorded.scrutiny == won.1
    and recorded.answer == answer
    and recorded.by.account != user_id
    and held.has_teller(user_id)
}

pub fn secretaries_record_answers(before: State, after: State, user_id: Str, rank: Int) -> Bool {
  after.elections.all_changes(before.elections, (id, was, now) => {
    recorded = now?.recorded else return true
    if was?.recorded is some(waiting) { return recorded == waiting }
    elect = before.scrutinies.get((id, recorded.scrutiny))?.elected() else return false
    elect.account is none and roles.with_rank(rank) is :secretary and recorded.by.account == user_id
  })
}

// ## Carrying a ballot

// A teller offers a paper in his own name, to a named elector. All that can change in it afterwards
// is that a different teller adds his own.
pub fn tellers_sign_papers(before: State, after: State, user_id: Str) -> Bool {
  after.scrutinies.all_changes(before.scrutinies, (key, was, now) => {
    paper = now?.paper else return true
    (some(earlier), some(held)) = (was, before.elections.get(key.0)) else return false
    if earlier.paper == paper { return true }
    if earlier.stage is not :open or not held.has_teller(user_id) { return false }
    if earlier.paper is some(offered) {
      offered == Paper { ..paper, second: none }
        and paper.second?.account == user_id
        and paper.first.account != user_id
    } else {
      paper.first.account == user_id
        and paper.second is none
        and paper.elector.account is none
        and held.charter.electors.has(paper.elector)
    }
  })
}

// It's the one paper that both tellers signed, cast by the first, and it uses that paper up. It's
// for an elector who's called and hasn't voted, and nobody else's vote is used or given back.
pub fn carried_ballots_use_papers(before: State, after: State, user_id: Str) -> Bool {
  after.scrutinies.all_changes(before.scrutinies, (_, was, now) => {
    (some(earlier), some(later)) = (was, now) else return true
    if later.carried == earlier.carried { return true }
    some(Paper { elector, first, second: some(second), .. }) = earlier.paper else return false
    earlier.stage is :open
      and first.account == user_id
      and elector.account is none
      and earlier.plan.voters.has(elector)
      and earlier.carried.all(ballot => ballot.elector.id != elector.id)
      and later.carried == earlier.carried + [CarriedBallot { elector, first, second }]
      and later.paper is none
      and later.voted == earlier.voted
  })
}

// A paper goes by a teller's act, or lapses at the closing if nobody has joined. While one is out,
// its scrutiny closes only as it's cast or called off, and only if all who haven't voted were
// already marked away.
pub fn papers_are_waited_for(before: State, after: State, user_id: Str) -> Bool {
  after.scrutinies.all_changes(before.scrutinies, (key, was, now) => {
    (some(earlier), some(later)) = (was, now) else return true
    paper = earlier.paper else return true
    is_teller = before.elections.get(key.0) is some(held) and held.has_teller(user_id)
    may_end_it = is_teller or paper.first.account == user_id
    if earlier.stage is :open and later.stage is not :open {
      if paper.second is none or later.has_every_vote() { return true }
      return later.paper is none
        and may_end_it
        and safeguards.lacks_only_those_away(before, key.0, later)
    }

    later.paper is not none or may_end_it
  })
}

// A carried ballot leaves the screen that cast it with the elector.
pub fn tellers_take_screens_back(before: State, after: State, user_id: Str) -> Bool {
  after.scrutinies.all_changes(before.scrutinies, (_, was, now) => {
    (some(earlier), some(later)) = (was, now) else return true
    later.carried == earlier.carried or after.lent_screens.has(user_id)
  })
    and after.lent_screens.all_changes(before.lent_screens, (teller, _, now) => {
      now is not none or teller == user_id
    })
}

// However a paper that's out ends, and whoever ends it, the elector may still hold the first
// teller's screen.
pub fn ended_papers_leave_screens_lent(before: State, after: State) -> Bool {
  after.scrutinies.all_changes(before.scrutinies, (_, was, now) => {
    (some(earlier), some(later)) = (was, now) else return true

    // If everyone has voted, the paper was cast, and the test above covers that.
    later.paper == earlier.paper or later.has_every_vote() or is_lent_if_out(after, earlier.paper)
  })
    and after.elections.all_changes(before.elections, (id, _, now) => {
      if now?.ending is not some(:dissolved(_)) or not before.has_voting_begun(id) { return true }
      is_lent_if_out(after, before.scrutinies.get((id, before.scrutinies.count_under(id)))?.paper)
    })
}

fn is_lent_if_out(db: State, paper: Paper?) -> Bool {
  some(Paper { first, second: some(_), .. }) = paper else return true
  db.lent_screens.has(first.account)
}
