// Who may see and do what in an election. Mutations get their rows from these functions.
import calls
import ./charter { Candidate }
import ./election { Election, ScrutinyId }
import ./scrutiny { Scrutiny }
import ./state { State }

// Refuses an election that has ended, since nobody may change that.
pub fn election(db: State, id: Int) -> Election {
  found = db.elections.get(id) else fail calls.not_found("There's no such election.")
  if found.ending is not none { fail calls.invalid("That election has ended.") }
  found
}

pub fn scrutiny(db: State, id: ScrutinyId) -> (Election, Scrutiny) {
  held_in = election(db, id.election)
  found = db.scrutinies.get(id.key()) else fail calls.not_found("There's no such scrutiny.")
  (held_in, found)
}

pub fn may_name(held: Election, account: Str, candidate: Candidate) -> Bool {
  held.charter.rules.may_vote_for_self or candidate.account != account
}

// The secretary could otherwise take away a vote, or keep the one elected from answering.
pub fn check_may_shut_out(db: State, account: Str) {
  if db.under_way() is some(current) and current.involves(account) {
    fail calls.invalid("He has a part in the election, so his account stays until it has ended.")
  }
}
