// The rules on carried papers, and the screens that they leave lent.
import server/saved_state { Tx }
import ../scrutiny { CarriedBallot, Paper }
import ../state { State }
import ./secretary

pub fn rules(before: State, after: State, edit tx: Tx) {
  is_signed = tellers_sign_papers(before, after, tx.user_id)
  kept_papers = tx.keeps_rule("two different tellers sign for a named elector's paper", is_signed)
  proved require kept_papers

  is_from_paper = carried_ballots_use_papers(before, after, tx.user_id)
  kept_ballots =
    tx.keeps_rule("a carried ballot is cast once, on the paper that's out", is_from_paper)
  proved require kept_ballots

  stays_lent = tellers_take_screens_back(before, after, tx.user_id)
  kept_screens = tx.keeps_rule("a screen stays lent until its teller takes it back", stays_lent)
  proved require kept_screens

  is_waited_for = papers_are_waited_for(before, after, tx.user_id)
  kept_waiting = tx.keeps_rule("only a teller stops a paper that's out", is_waited_for)
  proved require kept_waiting

  is_lent = ended_papers_leave_screens_lent(before, after)
  kept_lent = tx.keeps_rule("however a paper that's out ends, its screen is left lent", is_lent)
  proved require kept_lent
}

// A teller offers a paper in his own name, to a named elector. All that can change in it afterwards
// is that a different teller adds his own.
fn tellers_sign_papers(before: State, after: State, user_id: Str) -> Bool {
  after.scrutinies.all_changes(before.scrutinies, (key, was, now) => {
    paper = now?.paper else return true
    (some(earlier), some(held)) = (was, before.elections.get(key.0)) else return false
    if earlier.paper == paper { return true }
    if earlier.stage is not :open or not held.has_teller(user_id) { return false }
    if earlier.paper is some(offered) {
      offered == Paper { ..paper, second: none }
        and paper.second?.account == user_id
        and paper.first.account != user_id
    } else {
      paper.first.account == user_id
        and paper.second is none
        and paper.elector.account is none
        and held.charter.electors.has(paper.elector)
    }
  })
}

// It's the one paper that both tellers signed, cast by the first, and it uses that paper up. It's
// for an elector who's called and hasn't voted, and nobody else's vote is used or given back.
fn carried_ballots_use_papers(before: State, after: State, user_id: Str) -> Bool {
  after.scrutinies.all_changes(before.scrutinies, (_, was, now) => {
    (some(earlier), some(later)) = (was, now) else return true
    if later.carried == earlier.carried { return true }
    some(Paper { elector, first, second: some(second), .. }) = earlier.paper else return false
    earlier.stage is :open
      and first.account == user_id
      and elector.account is none
      and earlier.plan.voters.has(elector)
      and earlier.carried.all(ballot => ballot.elector.id != elector.id)
      and later.carried == earlier.carried + [CarriedBallot { elector, first, second }]
      and later.paper is none
      and later.voted == earlier.voted
  })
}

// A carried ballot leaves the screen that cast it with the elector.
fn tellers_take_screens_back(before: State, after: State, user_id: Str) -> Bool {
  after.scrutinies.all_changes(before.scrutinies, (_, was, now) => {
    (some(earlier), some(later)) = (was, now) else return true
    later.carried == earlier.carried or after.lent_screens.has(user_id)
  })
    and after.lent_screens.all_changes(before.lent_screens, (teller, _, now) => {
      now is not none or teller == user_id
    })
}

// A paper goes by a teller's act, or lapses at the closing if nobody has joined. While one is out,
// its scrutiny closes only as it's cast or called off, and only if all who haven't voted were
// already marked away.
fn papers_are_waited_for(before: State, after: State, user_id: Str) -> Bool {
  after.scrutinies.all_changes(before.scrutinies, (key, was, now) => {
    (some(earlier), some(later)) = (was, now) else return true
    paper = earlier.paper else return true
    is_teller = before.elections.get(key.0) is some(held) and held.has_teller(user_id)
    may_end_it = is_teller or paper.first.account == user_id
    if earlier.stage is :open and later.stage is not :open {
      if paper.second is none or later.has_every_vote() { return true }
      return later.paper is none
        and may_end_it
        and secretary.lacks_only_those_away(before, key.0, later)
    }

    later.paper is not none or may_end_it
  })
}

// However a paper that's out ends, and whoever ends it, the elector may still hold the first
// teller's screen.
fn ended_papers_leave_screens_lent(before: State, after: State) -> Bool {
  after.scrutinies.all_changes(before.scrutinies, (_, was, now) => {
    (some(earlier), some(later)) = (was, now) else return true

    // If everyone has voted, the paper was cast, which `tellers_take_screens_back` covers.
    later.paper == earlier.paper or later.has_every_vote() or is_lent_if_out(after, earlier.paper)
  })
    and after.elections.all_changes(before.elections, (id, _, now) => {
      if now?.ending is not some(:dissolved(_)) or not before.has_voting_begun(id) { return true }
      is_lent_if_out(after, before.scrutinies.get((id, before.scrutinies.count_under(id)))?.paper)
    })
}

fn is_lent_if_out(db: State, paper: Paper?) -> Bool {
  some(Paper { first, second: some(_), .. }) = paper else return true
  db.lent_screens.has(first.account)
}
