// Who may see and do what in an election. Mutations get their rows from these functions.
import calls
import server/private_rows
import ./charter { Candidate, Elector }
import ./election { Election, ScrutinyId, Secretary }
import ./roles
import ./scrutiny { Carrier, Paper, Scrutiny, Voter }
import ./state { State, urn_owner }
import ./tally { Tally }

// Refuses an election that has ended, since nobody may change that.
pub fn election(db: State, id: Int) -> Election {
  held = db.elections.get(id) else fail calls.not_found("There's no such election.")
  if held.ending is not none { fail calls.invalid("That election has ended.") }
  held
}

pub fn scrutiny(db: State, id: ScrutinyId) -> (Election, Scrutiny) {
  held = election(db, id.election)
  current = db.scrutinies.get(id.key()) else fail calls.not_found("There's no such scrutiny.")
  (held, current)
}

// The scrutiny that a mutation may act on, for the claims that say when one succeeds.
pub spec fn in_play(db: State, id: ScrutinyId) -> (Election, Scrutiny)? {
  held = try db.elections.row(id.election)
  if held.ending is none { (held, try db.scrutinies.row(id.key())) } else { none }
}

pub fn may_name(held: Election, voter: Voter, candidate: Candidate) -> Bool {
  held.charter.rules.may_vote_for_self or not voter.is_candidate(candidate)
}

pub fn teller(held: Election, account: Str) -> Elector {
  copy (held.tellers.first_where(it => it.account == account)
    else fail calls.forbidden("Only a teller can confirm a count or object to it."))
}

// What a secretary has set down takes effect only when a teller who isn't he signs it too.
pub fn may_countersign(held: Election, account: Str, first: Secretary) -> Bool {
  held.has_teller(account) and account != first.account
}

pub fn second_signer(held: Election, account: Str, first: Secretary) -> Elector {
  if not may_countersign(held, account, first) {
    fail calls.forbidden("That takes a teller other than {first.name}.")
  }

  teller(held, account)
}

pub fn carrier(held: Election, account: Str) -> Carrier {
  if not held.has_teller(account) {
    fail calls.forbidden("Only a teller can carry a paper or call it off.")
  }

  Carrier { account, name: teller(held, account).name }
}

pub fn may_join(held: Election, account: Str, paper: Paper) -> Bool {
  held.has_teller(account) and account != paper.first.account and not paper.is_out()
}

// A paper that's out is on the first teller's screen alone.
pub fn voter_at_screen(current: Scrutiny, account: Str) -> Voter {
  if current.paper is some(paper) and paper.first.account == account and paper.is_out() {
    :carried(paper.elector)
  } else {
    :own(account)
  }
}

// This is the only way that a count leaves its urn.
pub fn unannounced_count(db: State, account: Str, id: ScrutinyId) -> Tally? {
  // It's shown only to a teller, and only while the tellers are checking it.
  claim if result is not none {
    db.scrutinies.row(id.key()) is some(closed)
      and closed.stage is :counting(_)
      and db.elections.row(id.election) is some(held)
      and any appointed in held.tellers { appointed.account == account }
  }

  held = try db.elections.get(id.election)
  current = try db.scrutinies.get(id.key())
  if not held.has_teller(account) or current.stage is not :counting(_) { return none }
  db.urn(id.key(), private_rows.read_as(urn_owner))
}

// An account that he was given after the freezing doesn't count, since the secretary chose its
// address.
pub fn may_answer(account: Str, elect: Candidate) -> Bool { elect.account == account }

pub fn may_record_answer(rank: Int, elect: Candidate) -> Bool {
  elect.account is none and roles.with_rank(rank) is :secretary
}

// Returns the election, the scrutiny that was won, and who won it.
pub fn election_to_answer(db: State, id: ScrutinyId) -> (Election, Scrutiny, Candidate) {
  (held, won) = scrutiny(db, id)
  elect = won.elected() else fail calls.invalid("That scrutiny hasn't elected anyone.")
  if id.number != db.scrutinies.count_under(id.election) {
    fail calls.invalid("He has already declined.")
  }

  (held, won, elect)
}

// The secretary could otherwise take away a vote, or keep the one elected from answering.
pub fn check_may_shut_out(db: State, account: Str) {
  claim fails == has_part(db, account)

  if takes_part(db, account) {
    fail calls.invalid("He has a part in the election, so his account stays until it has ended.")
  }
}

pub fn takes_part(db: State, account: Str) -> Bool {
  db.under_way() is some(held) and held.involves(account)
}

pub spec fn has_part(db: State, account: Str) -> Bool {
  latest = db.elections.row(db.elections.size()) else return false
  is_elector = any elector in latest.charter.electors { elector.account == account }
  is_eligible = any candidate in latest.charter.candidates { candidate.account == account }
  latest.ending is none and (is_elector or is_eligible)
}
