// The rules on a newly frozen election. They're written apart from proposal.stet, which draws it
// up. Both call `impediment`, which has a claim.
import time
import server/members { Members }
import server/saved_state { Tx }
import ../../share/house_rules { Rules, Seniority, Setup }
import ../charter { Candidate, Charter, Elector }
import ../election { Election }
import ../state { State }

pub fn rules(before: State, after: State, edit tx: Tx) {
  is_drawn_up = new_elections_follow_roll(before, after, tx.members)
  kept_names =
    tx.keeps_rule("an election is drawn from the roll and the proposed rules", is_drawn_up)
  proved require kept_names

  has_enough = new_elections_can_be_held(before, after)
  kept_enough = tx.keeps_rule("an election has three electors, two tellers and a name", has_enough)
  proved require kept_enough

  are_accepted = new_accounts_are_accepted(before, after, tx.members)
  kept_accounts = tx.keeps_rule("only an account that's been accepted is frozen", are_accepted)
  proved require kept_accounts

  are_own = new_electors_have_own_accounts(before, after)
  tx.guard_rule("no two electors share an account or a name", are_own)
  if not tx.skips_proof {
    proved require if before.has_distinct_monks() { are_own }
  }
}

fn new_elections_follow_roll(before: State, after: State, accounts: Members) -> Bool {
  after.elections.all_changes(before.elections, (_, was, now) => {
    (none, some(frozen)) = (was, now) else return true
    before.upcoming is some(upcoming)
      and is_as_proposed(frozen, upcoming.setup)
      and has_roll_electors(frozen.charter, before)
      and leaves_out_no_account(frozen.charter, before, accounts)
      and has_roll_candidates(frozen.charter, before, accounts)
      and is_in_order_of_seniority(frozen.charter, before)
  })
}

fn new_elections_can_be_held(before: State, after: State) -> Bool {
  after.elections.all_changes(before.elections, (_, was, now) => {
    (none, some(frozen)) = (was, now) else return true
    can_be_held(frozen)
  })
}

fn new_accounts_are_accepted(before: State, after: State, accounts: Members) -> Bool {
  after.elections.all_changes(before.elections, (_, was, now) => {
    (none, some(frozen)) = (was, now) else return true
    has_only_accepted_accounts(frozen.charter, accounts)
  })
}

fn new_electors_have_own_accounts(before: State, after: State) -> Bool {
  after.elections.all_changes(before.elections, (_, was, now) => {
    (none, some(frozen)) = (was, now) else return true
    has_distinct_electors(frozen.charter.electors)
  })
}

fn is_as_proposed(frozen: Election, setup: Setup) -> Bool {
  charter = frozen.charter
  charter.house == setup.house
    and charter.day == setup.day
    and charter.rules == setup.rules
    and frozen.tellers.all(teller => setup.tellers.has(teller.id))
    and charter.electors.all(
      elector => frozen.tellers.has(elector) or not setup.tellers.has(elector.id)
    )
    and names_as_proposed(charter.electors, setup)
    and frozen.ending is none
}

// Those who were named to vote before the tellers have no account, and every other elector has one.
pub fn names_as_proposed(electors: [Elector], setup: Setup) -> Bool {
  electors.all(elector => (elector.account is none) == setup.before_tellers.has(elector.id))
}

fn can_be_held(frozen: Election) -> Bool {
  frozen.charter.electors.size >= 3
    and frozen.charter.candidates.size >= 1
    and frozen.tellers.size >= 2
}

// An invitation may have gone astray, and a frozen account can't be corrected.
pub fn has_only_accepted_accounts(charter: Charter, accounts: Members) -> Bool {
  charter.electors.all(elector => is_accepted(accounts, elector.account else return true))
    and charter.candidates.all(candidate => {
      is_accepted(accounts, candidate.account else return true)
    })
}

// The tellers are never given the ballot of a man who could cast it from his own account.
pub fn leaves_out_no_account(charter: Charter, db: State, accounts: Members) -> Bool {
  charter.electors.all(elector => {
    his_own = db.monks.get(elector.id)?.account else return true
    elector.account is not none or not is_accepted(accounts, his_own)
  })
}

pub fn is_accepted(accounts: Members, account: Str) -> Bool {
  accounts.get(account) is some(member) and not member.invited
}

// Each elector is on the roll as one, with that name and any account that he's frozen with, and
// none is left out.
pub fn has_roll_electors(charter: Charter, db: State) -> Bool {
  spec has_all = every (id, monk) in db.monks.entries() {
    if monk.particulars.standing is :elector {
      any elector in charter.electors { elector.id == id }
    }
  }

  claim result == (has_all and every elector in charter.electors { is_elector(db, elector) })

  charter.electors.all(elector => is_elector(db, elector))
    and db.monks.all().to_list().all(((id, monk)) => {
      monk.particulars.standing is not :elector or charter.electors.any(elector => elector.id == id)
    })
}

pub fn is_elector(db: State, elector: Elector) -> Bool {
  monk = db.monks.get(elector.id) else return false
  monk.particulars.standing is :elector
    and monk.particulars.name == elector.name
    and (elector.account is none or monk.account == elector.account)
}

// The same goes for those whom the rules allow to be chosen, but one who is only invited has no
// account.
pub fn has_roll_candidates(charter: Charter, db: State, accounts: Members) -> Bool {
  spec has_all = every (id, monk) in db.monks.entries() {
    if charter.rules.admits(monk.particulars, charter.day) {
      any candidate in charter.candidates { candidate.id == id }
    }
  }

  claim result
    == (has_all and every candidate in charter.candidates {
      is_candidate(db, accounts, charter.rules, charter.day, candidate)
    })

  charter.candidates.all(
    candidate => is_candidate(db, accounts, charter.rules, charter.day, candidate)
  )
    and db.monks.all().to_list().all(((id, monk)) => {
      charter.rules.impediment(monk.particulars, charter.day) is not none
        or charter.candidates.any(candidate => candidate.id == id)
    })
}

pub fn is_candidate(
  db: State,
  accounts: Members,
  rules: Rules,
  day: time.Date,
  candidate: Candidate,
) -> Bool {
  monk = db.monks.get(candidate.id) else return false
  has_account = monk.account is some(account) and is_accepted(accounts, account)
  rules.impediment(monk.particulars, day) is none
    and monk.particulars.name == candidate.name
    and if has_account { candidate.account == monk.account } else { candidate.account is none }
}

pub fn is_in_order_of_seniority(charter: Charter, db: State) -> Bool {
  claim result == every i in 1..charter.candidates.size {
    is_senior(db, charter.rules.seniority, charter.candidates[i - 1].id, charter.candidates[i].id)
  }

  names = charter.candidates
  for i in 1..names.size {
    if not is_senior(db, charter.rules.seniority, names[i - 1].id, names[i].id) { return false }
  }

  true
}

// The last tie goes to whoever was put on the roll first, since ids sort in that order.
pub fn is_senior(db: State, seniority: Seniority, id: Str, other_id: Str) -> Bool {
  (some(monk), some(other)) = (db.monks.get(id), db.monks.get(other_id)) else return false
  older_by = Int(other.particulars.born.day_number()) - Int(monk.particulars.born.day_number())
  earlier_by =
    Int(other.particulars.professed.day_number()) - Int(monk.particulars.professed.day_number())
  if seniority is :age and older_by != 0 { return older_by > 0 }
  if earlier_by != 0 { return earlier_by > 0 }
  if older_by != 0 { older_by > 0 } else { id < other_id }
}

// Votes and confirmations are counted by account, and a teller is appointed by name.
pub fn has_distinct_electors(electors: [Elector]) -> Bool {
  claim result == every j in 0..electors.size {
    every i in 0..j {
      electors[i].name != electors[j].name
        and (electors[j].account is none or electors[i].account != electors[j].account)
    }
  }

  for i, elector in electors {
    if electors[..i].any(
      it => it.name == elector.name or (it.account is not none and it.account == elector.account)
    ) {
      return false
    }
  }

  true
}
