// What the next election would be held under, if its rules were frozen now.
import time
import server/members { Members }
import ../share/house_rules { fewest_ballots, Rules, Seniority, Setup }
import ../share/monks { Particulars }
import ./charter { Candidate, Charter, Elector }
import ./days
import ./safeguards/freezing
import ./roll { account_of }
import ./state { Monk, State }

// An election's rules and the names that they give, as the whole house reads them.
pub data Sheet {
  house: Text,
  day: time.Date,
  rules: Rules,
  electors: List<Text>,
  eligible: List<Text>,
  tellers: List<Text>,
  before_tellers: List<Text>,
}

pub data Ineligible { key name: Text, reason: Text }

// `obstacles` says what has to be put right before the rules can be frozen.
pub data Proposal { sheet: Sheet, ineligible: List<Ineligible>, obstacles: List<Text> }

pub fn Proposal.new(db: State, accounts: Members, setup: Setup, now: Moment) -> Proposal {
  // Rules that have no obstacle can be frozen and held.
  claim if result.obstacles.is_empty() {
    drawn = draw_up(db, accounts, setup)
    all_electors_are_ready(db, accounts, setup)
      and not days.has_passed(setup.day, now)
      and drawn.electors.size >= 3
      and drawn.candidates.size >= 1
      and tellers(drawn, setup).size >= 2
  }

  charter = draw_up(db, accounts, setup)
  roll = by_seniority(db, setup.rules.seniority)
  electors = roll.filter(line => line.1.particulars.standing is :elector)

  // If each has a way to vote, `draw_up` has left none of these out.
  prove electors.size == roll.count(line => line.1.particulars.standing is :elector)
  prove if every (id, monk) in electors { can_vote(id, monk, setup) } {
    every line in roll {
      can_vote(line.0, line.1, setup) == (line.1.particulars.standing is :elector)
    }
  }

  sheet = Sheet {
    ..Sheet(charter, tellers(charter, setup)),
    electors: electors.map(((_, monk)) => Text(monk.particulars.name)),
  }

  ineligible = roll.filter_map(((_, monk)) => {
    reason = try setup.rules.impediment(monk.particulars, setup.day)
    some(Ineligible { name: monk.particulars.name, reason })
  })

  Proposal { sheet, ineligible, obstacles: obstacles(sheet, setup, electors, accounts, now) }
}

pub fn Sheet.new(charter: Charter, tellers: [Elector]) -> Sheet {
  Sheet {
    house: charter.house,
    day: charter.day,
    rules: charter.rules,
    electors: charter.electors.map(elector => elector.name),
    eligible: charter.candidates.map(candidate => candidate.name),
    tellers: tellers.map(teller => teller.name),
    before_tellers: charter.electors.filter(it => it.votes_before_tellers()).map(it => it.name),
  }
}

// An elector who has no account and isn't named is left out here, and is one of the obstacles.
pub fn draw_up(db: State, accounts: Members, setup: Setup) -> Charter {
  claim result.house == setup.house and result.day == setup.day and result.rules == setup.rules
  claim if all_electors_are_ready(db, accounts, setup) {
    freezing.has_roll_electors(result, db)
      and freezing.has_only_accepted_accounts(result, accounts)
      and freezing.leaves_out_no_account(result, db, accounts)
  }

  claim freezing.names_as_proposed(result.electors, setup)
  claim freezing.has_roll_candidates(result, db, accounts)
  claim freezing.is_in_order_of_seniority(result, db)
  claim if db.has_distinct_monks() { freezing.has_distinct_electors(result.electors) }
  claim result.electors.size
    == by_seniority(db, setup.rules.seniority).count(line => can_vote(line.0, line.1, setup))

  var electors = List<Elector>(), candidates = List<Candidate>()
  roll = by_seniority(db, setup.rules.seniority)
  for done, (id, monk) in roll {
    invariant electors_so_far(electors, db, setup, roll, done)
    invariant candidates_so_far(candidates, db, accounts, setup, roll, done)

    name = monk.particulars.name
    is_named = setup.before_tellers.has(id)
    if monk.particulars.standing is :elector and (is_named or monk.account is not none) {
      electors.push(Elector { id, name, account: if is_named { none } else { monk.account } })
    }

    if setup.rules.impediment(monk.particulars, setup.day) is none {
      is_active = account_of(monk, accounts) is :active
      candidates.push(Candidate { id, name, account: if is_active { monk.account } else { none } })
    }
  }

  Charter { house: setup.house, day: setup.day, rules: setup.rules, electors, candidates }
}

pub fn tellers(charter: Charter, setup: Setup) -> List<Elector> {
  charter.electors.filter(elector => setup.tellers.has(elector.id))
}

// The sort is stable, so twins who were professed together stay as they were put on the roll.
fn by_seniority(db: State, seniority: Seniority) -> List<(Text, Monk)> {
  claim result.all_distinct(line => line.0)
  claim every (id, monk) in result { db.monks.row(id) == monk }
  claim every id: Text {
    if db.monks.row(id) is not none {
      any line in result { line.0 == id }
    }
  }

  claim every j in 0..result.size {
    every i in 0..j { freezing.is_senior(db, seniority, result[i].0, result[j].0) }
  }

  db.monks.all().to_list().sorted_by(((_, monk)) => rank(monk.particulars, seniority))
}

fn rank(monk: Particulars, seniority: Seniority) -> (Int, Int) {
  (born, professed) = (Int(monk.born.day_number()), Int(monk.professed.day_number()))
  if seniority is :age { (born, professed) } else { (professed, born) }
}

fn obstacles(
  sheet: Sheet,
  setup: Setup,
  electors: [(Text, Monk)],
  accounts: Members,
  now: Moment,
) -> List<Text> {
  claim result.is_empty()
    == (electors.size >= 3
      and (every (id, monk) in electors { is_ready(id, monk, accounts, setup) })
      and sheet.eligible.size >= 1
      and sheet.tellers.size >= 2
      and not days.has_passed(sheet.day, now))

  var found = List<Text>()
  if electors.size < fewest_ballots { found.push("A secret ballot needs at least three electors.") }
  for (id, monk) in electors {
    name = monk.particulars.name
    is_named = setup.before_tellers.has(id)
    match account_of(monk, accounts) {
      :missing if not is_named => found.push("{name} needs an account to vote.")
      :invited if not is_named => found.push("{name} hasn't accepted his invitation.")
      :active if is_named =>
        found.push("{name} has an account, so he can't vote before the tellers.")
      else => {}
    }

    if is_named and setup.tellers.has(id) { found.push(cannot_be_teller(name)) }
  }

  if sheet.eligible.is_empty() {
    found.push("Nobody on the roll can be chosen under these rules.")
  }

  if sheet.tellers.size < 2 { found.push("Two electors have to be named as tellers.") }
  if days.has_passed(sheet.day, now) { found.push("The day of the election has passed.") }
  found
}

pub fn cannot_be_teller(name: Str) -> Text {
  "{name} votes before the tellers, so he can't be one."
}

// ## What the claims above ask for

spec fn can_vote(id: Text, monk: Monk, setup: Setup) -> Bool {
  monk.particulars.standing is :elector
    and (monk.account is not none or setup.before_tellers.has(id))
}

// These two say what `draw_up` has collected from the first `done` monks of the roll.
spec fn electors_so_far(
  electors: [Elector],
  db: State,
  setup: Setup,
  roll: [(Text, Monk)],
  done: Int,
) -> Bool {
  require 0 <= done <= roll.size

  electors.size == roll[..done].count(line => can_vote(line.0, line.1, setup))
    and freezing.names_as_proposed(electors, setup)
    and electors.all_distinct(it => it.id)
    and (every elector in electors { freezing.is_elector(db, elector) })
    and (every (id, monk) in roll[..done] {
      not can_vote(id, monk, setup) or electors.any(it => it.id == id)
    })
    and every elector in electors {
      every later in done..roll.size { elector.id != roll[later].0 }
    }
}

spec fn candidates_so_far(
  names: [Candidate],
  db: State,
  accounts: Members,
  setup: Setup,
  roll: [(Text, Monk)],
  done: Int,
) -> Bool {
  require 0 <= done <= roll.size

  (rules, day) = (setup.rules, setup.day)
  (every name in names { freezing.is_candidate(db, accounts, rules, day, name) })
    and (every (id, monk) in roll[..done] {
      not rules.admits(monk.particulars, day) or names.any(it => it.id == id)
    })
    and (every i in 1..names.size {
      freezing.is_senior(db, rules.seniority, names[i - 1].id, names[i].id)
    })
    and every name in names {
      every later in done..roll.size {
        freezing.is_senior(db, rules.seniority, name.id, roll[later].0)
      }
    }
}

spec fn is_ready(id: Text, monk: Monk, accounts: Members, setup: Setup) -> Bool {
  has_accepted = monk.account is some(account) and freezing.is_accepted(accounts, account)
  if setup.before_tellers.has(id) {
    not has_accepted and not setup.tellers.has(id)
  } else {
    has_accepted
  }
}

spec fn all_electors_are_ready(db: State, accounts: Members, setup: Setup) -> Bool {
  every id: Text {
    if db.monks.row(id) is some(monk) and monk.particulars.standing is :elector {
      is_ready(id, monk, accounts, setup)
    }
  }
}
