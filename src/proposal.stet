// What the next election would be held under, if its rules were frozen now.
import time
import server/members { Members }
import ../share/house_rules { fewest_ballots, Rules, Seniority, Setup }
import ../share/monks { Particulars }
import ./charter { Candidate, Charter, Elector }
import ./days
import ./freezing
import ./roll { account_of }
import ./state { Monk, State }

// An election's rules and the names that they give, as the whole house reads them.
pub data Sheet {
  house: Text,
  day: time.Date,
  rules: Rules,
  electors: List<Text>,
  eligible: List<Text>,
  tellers: List<Text>,
}

pub data Ineligible { key name: Text, reason: Text }

// `obstacles` says what has to be put right before the rules can be frozen.
pub data Proposal { sheet: Sheet, ineligible: List<Ineligible>, obstacles: List<Text> }

pub fn Proposal.new(db: State, accounts: Members, setup: Setup, now: Moment) -> Proposal {
  // Rules that have no obstacle can be frozen and held.
  claim if result.obstacles.is_empty() {
    drawn = draw_up(db, accounts, setup)
    all_electors_have_accepted(db, accounts)
      and not days.has_passed(setup.day, now)
      and drawn.electors.size >= 3
      and drawn.candidates.size >= 1
      and tellers(drawn, setup).size >= 2
  }

  charter = draw_up(db, accounts, setup)
  monks = by_seniority(db, setup.rules.seniority).map(((_, monk)) => copy monk)
  electors = monks.filter(monk => monk.particulars.standing is :elector)

  // If each has an account, `draw_up` has left none of these out.
  spec roll = by_seniority(db, setup.rules.seniority)
  prove electors.size == roll.count(line => line.1.particulars.standing is :elector)
  prove if every monk in electors { monk.account is not none } {
    every line in roll {
      can_vote(line.1) == (line.1.particulars.standing is :elector)
    }
  }

  sheet = Sheet {
    ..Sheet(charter, tellers(charter, setup)),
    electors: electors.map(monk => Text(monk.particulars.name)),
  }

  ineligible = monks.filter_map(monk => {
    reason = try setup.rules.impediment(monk.particulars, setup.day)
    some(Ineligible { name: monk.particulars.name, reason })
  })

  Proposal { sheet, ineligible, obstacles: obstacles(sheet, electors, accounts, now) }
}

pub fn Sheet.new(charter: Charter, tellers: [Elector]) -> Sheet {
  Sheet {
    house: charter.house,
    day: charter.day,
    rules: charter.rules,
    electors: charter.electors.map(elector => elector.name),
    eligible: charter.candidates.map(candidate => candidate.name),
    tellers: tellers.map(teller => teller.name),
  }
}

// An elector with no account is left out here, and is one of the proposal's obstacles.
pub fn draw_up(db: State, accounts: Members, setup: Setup) -> Charter {
  claim result.house == setup.house and result.day == setup.day and result.rules == setup.rules
  claim if all_electors_have_accepted(db, accounts) {
    freezing.has_roll_electors(result, db) and freezing.has_only_accepted_accounts(result, accounts)
  }

  claim freezing.has_roll_candidates(result, db, accounts)
  claim freezing.is_in_order_of_seniority(result, db)
  claim if db.has_distinct_monks() { freezing.has_distinct_electors(result.electors) }
  claim result.electors.size
    == by_seniority(db, setup.rules.seniority).count(line => can_vote(line.1))

  var electors = List<Elector>(), candidates = List<Candidate>()
  roll = by_seniority(db, setup.rules.seniority)
  for done, (id, monk) in roll {
    invariant electors_so_far(electors, db, roll, done)
    invariant candidates_so_far(candidates, db, accounts, setup, roll, done)

    name = monk.particulars.name
    if monk.particulars.standing is :elector and monk.account is some(account) {
      electors.push(Elector { id, name, account })
    }

    if setup.rules.impediment(monk.particulars, setup.day) is none {
      is_active = account_of(monk, accounts) is :active
      candidates.push(Candidate { id, name, account: if is_active { monk.account } else { none } })
    }
  }

  Charter { house: setup.house, day: setup.day, rules: setup.rules, electors, candidates }
}

pub fn tellers(charter: Charter, setup: Setup) -> List<Elector> {
  charter.electors.filter(elector => setup.tellers.has(elector.id))
}

// The sort is stable, so twins who were professed together stay as they were put on the roll.
fn by_seniority(db: State, seniority: Seniority) -> List<(Text, Monk)> {
  claim result.all_distinct(line => line.0)
  claim every (id, monk) in result { db.monks.row(id) == monk }
  claim every id: Text {
    if db.monks.row(id) is not none {
      any line in result { line.0 == id }
    }
  }

  claim every j in 0..result.size {
    every i in 0..j { freezing.is_senior(db, seniority, result[i].0, result[j].0) }
  }

  db.monks.all().to_list().sorted_by(((_, monk)) => rank(monk.particulars, seniority))
}

fn rank(monk: Particulars, seniority: Seniority) -> (Int, Int) {
  (born, professed) = (Int(monk.born.day_number()), Int(monk.professed.day_number()))
  if seniority is :age { (born, professed) } else { (professed, born) }
}

fn obstacles(sheet: Sheet, electors: [Monk], accounts: Members, now: Moment) -> List<Text> {
  claim result.is_empty()
    == (electors.size >= 3
      and (every monk in electors { has_accepted(monk, accounts) })
      and sheet.eligible.size >= 1
      and sheet.tellers.size >= 2
      and not days.has_passed(sheet.day, now))

  var found = List<Text>()
  if electors.size < fewest_ballots { found.push("A secret ballot needs at least three electors.") }
  for monk in electors {
    match account_of(monk, accounts) {
      :missing => found.push("{monk.particulars.name} needs an account to vote.")
      :invited => found.push("{monk.particulars.name} hasn't accepted his invitation.")
      :active => {}
    }
  }

  if sheet.eligible.is_empty() {
    found.push("Nobody on the roll can be chosen under these rules.")
  }

  if sheet.tellers.size < 2 { found.push("Two electors have to be named as tellers.") }
  if days.has_passed(sheet.day, now) { found.push("The day of the election has passed.") }
  found
}

// ## What the claims above ask for

spec fn can_vote(monk: Monk) -> Bool {
  monk.particulars.standing is :elector and monk.account is not none
}

// These two say what `draw_up` has collected from the first `done` monks of the roll.
spec fn electors_so_far(electors: [Elector], db: State, roll: [(Text, Monk)], done: Int) -> Bool {
  require 0 <= done <= roll.size

  electors.size == roll[..done].count(line => can_vote(line.1))
    and electors.all_distinct(it => it.id)
    and (every elector in electors { freezing.is_elector(db, elector) })
    and (every (id, monk) in roll[..done] { not can_vote(monk) or electors.any(it => it.id == id) })
    and every elector in electors {
      every later in done..roll.size { elector.id != roll[later].0 }
    }
}

spec fn candidates_so_far(
  names: [Candidate],
  db: State,
  accounts: Members,
  setup: Setup,
  roll: [(Text, Monk)],
  done: Int,
) -> Bool {
  require 0 <= done <= roll.size

  (rules, day) = (setup.rules, setup.day)
  (every name in names { freezing.is_candidate(db, accounts, rules, day, name) })
    and (every (id, monk) in roll[..done] {
      not rules.admits(monk.particulars, day) or names.any(it => it.id == id)
    })
    and (every i in 1..names.size {
      freezing.is_senior(db, rules.seniority, names[i - 1].id, names[i].id)
    })
    and every name in names {
      every later in done..roll.size {
        freezing.is_senior(db, rules.seniority, name.id, roll[later].0)
      }
    }
}

spec fn has_accepted(monk: Monk, accounts: Members) -> Bool {
  monk.account is some(account) and freezing.is_accepted(accounts, account)
}

spec fn all_electors_have_accepted(db: State, accounts: Members) -> Bool {
  every id: Text {
    if db.monks.row(id) is some(monk) and monk.particulars.standing is :elector {
      has_accepted(monk, accounts)
    }
  }
}
