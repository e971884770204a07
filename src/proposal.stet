// What the next election would be held under, if its rules were frozen now.
import time
import ../share/house_rules { fewest_ballots, Rules, Seniority, Setup }
import ../share/monks { Particulars }
import ./charter { Candidate, Charter, Elector }
import ./days
import ./state { Monk, State }

// An election's rules and the names that they give, as the whole house reads them.
pub data Sheet {
  house: Text,
  day: time.Date,
  rules: Rules,
  electors: List<Text>,
  eligible: List<Text>,
  tellers: List<Text>,
}

pub data Ineligible { key name: Text, reason: Text }

// `obstacles` says what has to be put right before the rules can be frozen.
pub data Proposal { sheet: Sheet, ineligible: List<Ineligible>, obstacles: List<Text> }

pub fn Proposal.new(db: State, setup: Setup, now: Moment) -> Proposal {
  charter = draw_up(db, setup)
  monks = by_seniority(db, setup.rules.seniority).map(((_, monk)) => copy monk)
  electors = monks.filter(monk => monk.particulars.standing is :elector)
  sheet = Sheet {
    ..Sheet(charter, tellers(charter, setup)),
    electors: electors.map(monk => Text(monk.particulars.name)),
  }

  ineligible = monks.filter_map(monk => {
    reason = try setup.rules.impediment(monk.particulars, setup.day)
    some(Ineligible { name: monk.particulars.name, reason })
  })

  Proposal { sheet, ineligible, obstacles: obstacles(sheet, electors, now) }
}

pub fn Sheet.new(charter: Charter, tellers: [Elector]) -> Sheet {
  Sheet {
    house: charter.house,
    day: charter.day,
    rules: charter.rules,
    electors: charter.electors.map(elector => elector.name),
    eligible: charter.candidates.map(candidate => candidate.name),
    tellers: tellers.map(teller => teller.name),
  }
}

// An elector with no account is left out here, and is one of the proposal's obstacles.
pub fn draw_up(db: State, setup: Setup) -> Charter {
  var electors = List<Elector>(), candidates = List<Candidate>()
  for (id, monk) in by_seniority(db, setup.rules.seniority) {
    name = monk.particulars.name
    if monk.particulars.standing is :elector and monk.account is some(account) {
      electors.push(Elector { id, name, account })
    }

    if setup.rules.impediment(monk.particulars, setup.day) is none {
      candidates.push(Candidate { id, name, account: monk.account })
    }
  }

  Charter { house: setup.house, day: setup.day, rules: setup.rules, electors, candidates }
}

pub fn tellers(charter: Charter, setup: Setup) -> List<Elector> {
  charter.electors.filter(elector => setup.tellers.has(elector.id))
}

// The sort is stable, so twins who were professed together stay as they were put on the roll.
fn by_seniority(db: State, seniority: Seniority) -> List<(Text, Monk)> {
  db.monks.all().to_list().sorted_by(((_, monk)) => rank(monk.particulars, seniority))
}

fn rank(monk: Particulars, seniority: Seniority) -> (Int, Int) {
  (born, professed) = (Int(monk.born.day_number()), Int(monk.professed.day_number()))
  if seniority is :age { (born, professed) } else { (professed, born) }
}

fn obstacles(sheet: Sheet, electors: [Monk], now: Moment) -> List<Text> {
  var found = List<Text>()
  if electors.size < fewest_ballots { found.push("A secret ballot needs at least three electors.") }
  for monk in electors {
    if monk.account is none {
      found.push("{monk.particulars.name} needs an account to vote.")
    }
  }

  if sheet.eligible.is_empty() {
    found.push("Nobody on the roll can be chosen under these rules.")
  }

  if sheet.tellers.size < 2 { found.push("Two electors have to be named as tellers.") }
  if days.has_passed(sheet.day, now) { found.push("The day of the election has passed.") }
  found
}
