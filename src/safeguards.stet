// The tests behind `State.rules`. Each is given the State as it was before a change and after it,
// and looks only at the rows that differ. A row is none before it's added, and after it's removed.
import server/members { Members }
import server/private_rows { Reader }
import ./charter { Elector, Plan }
import ./freezing
import ./scrutiny { Announcement, Review, Scrutiny, Stage }
import ./state { State }

// ## The roll

pub fn monks_are_distinct(db: State) -> Bool {
  claim if result { db.has_distinct_monks() }

  roll = db.monks.all().to_list()
  var names = Set<Text>(), accounts = Set<Text>()
  for done, (_, monk) in roll {
    invariant every i in 0..done {
      names.has(roll[i].1.particulars.name)
        and if roll[i].1.account is some(account) { accounts.has(account) }
    }

    invariant every j in 0..done {
      every i in 0..j { roll[i].1.is_unlike(roll[j].1) }
    }

    if names.has(monk.particulars.name) { return false }
    names.add(monk.particulars.name)
    account = monk.account else continue
    if accounts.has(account) { return false }
    accounts.add(account)
  }

  true
}

// ## Elections

pub fn new_elections_follow_roll(before: State, after: State, accounts: Members) -> Bool {
  after.elections.all_changes(before.elections, (_, was, now) => {
    (none, some(frozen)) = (was, now) else return true
    before.upcoming is some(upcoming)
      and freezing.is_as_proposed(frozen, upcoming.setup)
      and freezing.has_roll_electors(frozen.charter, before)
      and freezing.leaves_out_no_account(frozen.charter, before, accounts)
      and freezing.has_roll_candidates(frozen.charter, before, accounts)
      and freezing.is_in_order_of_seniority(frozen.charter, before)
  })
}

pub fn new_elections_can_be_held(before: State, after: State) -> Bool {
  after.elections.all_changes(before.elections, (_, was, now) => {
    (none, some(frozen)) = (was, now) else return true
    freezing.can_be_held(frozen)
  })
}

pub fn new_electors_have_own_accounts(before: State, after: State) -> Bool {
  after.elections.all_changes(before.elections, (_, was, now) => {
    (none, some(frozen)) = (was, now) else return true
    freezing.has_distinct_electors(frozen.charter.electors)
  })
}

pub fn new_accounts_are_accepted(before: State, after: State, accounts: Members) -> Bool {
  after.elections.all_changes(before.elections, (_, was, now) => {
    (none, some(frozen)) = (was, now) else return true
    freezing.has_only_accepted_accounts(frozen.charter, accounts)
  })
}

pub fn charters_are_frozen(before: State, after: State) -> Bool {
  after.elections.all_changes(before.elections, (_, was, now) => {
    was is none or now?.charter == was?.charter
  })
}

// A new election takes the next number, once the last has ended. So only the latest is under way.
pub fn elections_take_turns(before: State, after: State) -> Bool {
  latest = before.elections.size()
  is_under_way = before.elections.get(latest) is some(last) and last.ending is none
  after.elections.all_changes(before.elections, (id, was, _) => {
    was is not none or (id == latest + 1 and not is_under_way)
  })
}

pub fn tellers_are_electors_and_stay(before: State, after: State) -> Bool {
  after.elections.all_changes(before.elections, (_, was, now) => {
    later = now else return false
    earlier = was?.tellers else []
    earlier.all(teller => later.tellers.has(teller))
      and later.tellers.all(teller => earlier.has(teller) or later.charter.electors.has(teller))
  })
}

pub fn new_tellers_have_accounts(before: State, after: State) -> Bool {
  after.elections.all_changes(before.elections, (_, was, now) => {
    earlier = was?.tellers else []
    (now?.tellers else []).all(teller => earlier.has(teller) or teller.account is not none)
  })
}

pub fn ended_elections_stay(before: State, after: State) -> Bool {
  after.elections.all_old_rows(before.elections, was => was.ending is none)
    and after.scrutinies.all_changes(before.scrutinies, (key, _, _) => {
      before.elections.get(key.0)?.ending is none
    })
    and after.minutes.all_changes(before.minutes, (key, _, _) => {
      before.elections.get(key.0)?.ending is none
    })
}

// Who may end an election is left to signatures.stet.
pub fn members_do_not_preside(before: State, after: State) -> Bool {
  after.elections.all_changes(before.elections, (_, was, now) => {
    (some(earlier), some(later)) = (was, now) else return false
    later.tellers == earlier.tellers
  })
    and after.scrutinies.all_changes(before.scrutinies, (key, was, now) => {
      (some(earlier), some(later)) = (was, now) else return true
      match earlier.stage {
        :ready => later.stage is :ready
        :open => later.stage is :open or lacks_only_those_away(before, key.0, later)
        else => true
      }
    })
}

// ## Scrutinies

pub fn plans_follow_charter(before: State, after: State) -> Bool {
  after.scrutinies.all_changes(before.scrutinies, (key, was, now) => {
    later = now else return false
    if was is some(earlier) { return later.plan == earlier.plan }
    later.stage is :ready
      and later.voted.is_empty()
      and later.carried.is_empty()
      and plan_for(after, key) == later.plan
  })
}

fn plan_for(db: State, key: (Int, Int)) -> Plan? {
  held_in = try db.elections.get(key.0)
  if key.1 < 1 { return none }
  if key.1 == 1 { return held_in.charter.first_plan([]) }
  last = try db.scrutinies.get((key.0, key.1 - 1))
  last.sequel(held_in.charter)
}

// A count that elects nobody is followed by another scrutiny, and so is a refusal while any
// eligible name is left.
pub fn voting_goes_on(before: State, after: State) -> Bool {
  after.scrutinies.all_changes(before.scrutinies, (key, _, now) => {
    is_undecided = now?.stage is some(:set_aside | :announced(Announcement { winner: none, .. }))
    not is_undecided or after.scrutinies.has((key.0, key.1 + 1))
  })
    and after.elections.all_changes(before.elections, (id, was, now) => {
      later = now else return true
      if was is none { return after.scrutinies.has((id, 1)) }
      if later.ending is not some(:all_declined) { return true }
      last = before.scrutinies.get((id, before.scrutinies.count_under(id))) else return false
      later.charter.candidates.all(
        name => last.plan.declined.has(name.id) or last.elected()?.id == name.id
      )
    })
}

pub fn scrutinies_move_forward(before: State, after: State) -> Bool {
  after.scrutinies.all_changes(before.scrutinies, (_, was, now) => {
    (some(earlier), some(later)) = (was, now) else return true
    match earlier.stage {
      :ready => later.stage is :ready | :open
      :open => later.stage is :open | :counting(_)
      :counting(_) => later.stage is not (:ready | :open)
      :announced(_) | :set_aside => later == earlier
    }
  })
}

pub fn closing_has_quorum(before: State, after: State) -> Bool {
  after.scrutinies.all_changes(before.scrutinies, (key, was, now) => {
    (some(earlier), some(later)) = (was, now) else return true
    if earlier.stage is not :open or later.stage is :open or later.has_every_vote() { return true }
    held_in = before.elections.get(key.0) else return false
    later.voted.size + later.carried.size
      >= held_in.charter.rules.quorum.ballots_needed(later.plan.voters.size)
  })
}

// ## Those who are away

// An election begins with nobody away, and only a secretary marks anyone. A mark also goes when
// that elector votes.
pub fn secretaries_mark_electors(before: State, after: State, is_secretary: Bool) -> Bool {
  after.elections.all_changes(before.elections, (id, was, now) => {
    later = now else return true
    earlier = was else return later.away.is_empty()
    later.away.all(it => earlier.away.has(it) or (is_secretary and later.charter.electors.has(it)))
      and earlier.away.all(
        it => later.away.has(it) or is_secretary or has_just_voted(before, after, id, it)
      )
  })
}

fn has_just_voted(before: State, after: State, election: Int, elector: Elector) -> Bool {
  not after.scrutinies.all_changes(before.scrutinies, (key, was, now) => {
    (some(earlier), some(later)) = (was, now) else return true
    key.0 != election or earlier.has_vote_of(elector) or not later.has_vote_of(elector)
  })
}

// Who was away is set down as a scrutiny closes, and at no other time.
pub fn closings_record_who_was_away(before: State, after: State) -> Bool {
  after.scrutinies.all_changes(before.scrutinies, (key, was, now) => {
    later = now else return true
    earlier = was else return later.away.is_empty()
    if earlier.stage is not :open or later.stage is :open { return later.away == earlier.away }
    marked = after.elections.get(key.0)?.away else []
    later.away == later.plan.voters.filter(it => marked.has(it) and not later.has_vote_of(it))
  })
}

pub fn lacks_only_those_away(db: State, election: Int, closed: Scrutiny) -> Bool {
  away = db.elections.get(election)?.away else []
  closed.plan.voters.all(voter => closed.has_vote_of(voter) or away.has(voter))
}

// ## Votes

pub fn electors_vote_once(before: State, after: State, user_id: Str) -> Bool {
  after.scrutinies.all_changes(before.scrutinies, (_, was, now) => {
    (some(earlier), some(later)) = (was, now) else return true
    may_vote =
      earlier.stage is :open and earlier.calls_on(user_id) and not earlier.voted.has(user_id)
    later.voted == earlier.voted or (may_vote and later.voted == earlier.voted + [Text(user_id)])
  })
}

pub fn urns_match_voters(before: State, after: State, reader: Reader) -> Bool {
  after.urns.all_changes(before.urns, (key, _, _) => urn_matches(before, after, key, reader))
    and after.scrutinies.all_changes(
      before.scrutinies,
      (key, _, _) => urn_matches(before, after, key, reader),
    )
}

// An urn only changes when someone is marked as having voted, and then it gains one ballot.
fn urn_matches(before: State, after: State, key: (Int, Int), reader: Reader) -> Bool {
  (was, now) = (before.urn(key, reader), after.urn(key, reader))
  if turnout(after, key) == turnout(before, key) { return now == was }

  later = now else return false
  earlier = was else return later.ballots() == 1
  later.ballots() == earlier.ballots() + 1 and later.has_all_of(earlier)
}

fn turnout(db: State, key: (Int, Int)) -> Int {
  if db.scrutinies.get(key) is some(found) { found.voted.size + found.carried.size } else { 0 }
}

// ## Counts

// A count is announced or set aside only by a teller who joins another on that side.
pub fn two_tellers_settle(before: State, after: State, user_id: Str) -> Bool {
  after.scrutinies.all_changes(before.scrutinies, (key, was, now) => {
    (some(earlier), some(later)) = (was, now) else return true
    :counting(review) =
      earlier.stage else return later.stage is :open or later.stage == :counting(Review {})
    is_teller = before.elections.get(key.0) is some(held_in) and held_in.has_teller(user_id)
    is_teller and is_own_verdict(user_id, review, later.stage)
  })
}

fn is_own_verdict(teller: Str, review: Review, next: Stage) -> Bool {
  match next {
    :counting(revised) => signs_for_self(teller, review.confirmed_by, revised.confirmed_by)
      and signs_for_self(teller, review.objected_by, revised.objected_by)
    :announced(announcement) =>
      review.confirmed_by == announcement.first_teller and announcement.second_teller == teller
    :set_aside => review.objected_by is some(first) and first != teller
    :ready | :open => false
  }
}

fn signs_for_self(teller: Str, was: Text?, now: Text?) -> Bool {
  now == was or (was is none and now == teller) or (was == teller and now is none)
}

pub fn announcements_are_true(before: State, after: State, reader: Reader) -> Bool {
  after.scrutinies.all_changes(before.scrutinies, (key, _, now) => {
    later = now else return true
    :announced(announcement) = later.stage else return true
    held_in = before.elections.get(key.0) else return false
    before.urn(key, reader) == announcement.tally
      and announcement.winner == later.winner_by(announcement.tally, held_in.charter.rules.basis)
  })
}
