// The record of each election, for the archive of the house.
import calls
import time
import server/backend { User }
import ../share/house_rules { Round, Rules }
import ./counts { Result }
import ./election { Election, Ending }
import ./proposal { Sheet }
import ./scrutiny { Scrutiny }
import ./state { State }

pub data Summary { key id: Int, house: Text, day: time.Date, outcome: Text }

pub data MinuteLine { at: Moment, text: Text }

pub data CarriedLine { key elector: Text, first_teller: Text, second_teller: Text }

// `absent` has those who were called to that scrutiny and didn't vote, apart from any in `away`.
pub data Attendance {
  key number: Int,
  away: List<Text>,
  absent: List<Text>,
  carried: List<CarriedLine>,
}

fn Attendance.new(number: Int, past: Scrutiny) -> Attendance {
  Attendance {
    number,
    away: past.away.map(voter => voter.name),
    absent: past.plan.voters
      .filter(voter => not past.has_vote_of(voter) and not past.away.has(voter))
      .map(voter => voter.name),
    carried: past.carried.map(ballot => CarriedLine {
      elector: ballot.elector.name,
      first_teller: ballot.first.name,
      second_teller: ballot.second.name,
    }),
  }
}

// The rule that a scrutiny was held under. `place` is where that is in the rules' list, from 1. It
// falls behind the scrutiny's `number` after a refusal, or a count that's set aside.
pub data HeldUnder { key number: Int, place: Int, rule: Round }

// Gives each scrutiny that has been opened, in order.
fn rules_applied(db: State, id: Int, rules: Rules) -> List<HeldUnder> {
  claim are_rules_applied(result, db, id, db.scrutinies.count_under(id))

  var found = List<HeldUnder>()
  for done in 0..db.scrutinies.count_under(id) {
    invariant are_rules_applied(found, db, id, done)

    number = done + 1
    past = db.scrutinies.get((id, number)) else panic("scrutinies are numbered without a gap")
    if past.stage is :ready { continue }

    // The majority is the one that was saved with the scrutiny, which its count went by.
    rule = Round { ..rules.round(past.plan.step), majority: past.plan.majority }
    found.push(HeldUnder { number, place: min(past.plan.step + 1, rules.rounds.size), rule })
  }

  found
}

pub data Record {
  sheet: Sheet,
  outcome: Text,
  results: List<Result>,
  held_under: List<HeldUnder>,
  attendance: List<Attendance>,
  minutes: List<MinuteLine>,
}

// Gives the latest first.
export query list(_user: User, db: State) -> List<Summary> {
  db.elections.all().reversed().to_list().map(((id, held)) => Summary {
    id,
    house: held.charter.house,
    day: held.charter.day,
    outcome: outcome(held.ending),
  })
}

export query one(_user: User, db: State, id: Int) -> Record {
  claim succeeds == (db.elections.row(id) is not none)
  claim if succeeds and db.elections.row(id) is some(held) {
    so_far = db.scrutinies.count_under(id)
    counts.are_results(result.results, db, id, held, so_far)
      and are_rules_applied(result.held_under, db, id, so_far)
  }

  held = db.elections.get(id) else fail calls.not_found("There's no such election.")
  results = counts.results(db, id, held)
  Record {
    sheet: Sheet(held.charter, held.tellers),
    outcome: outcome(held.ending),
    attendance: results.map(over => {
      past = db.scrutinies.get((id, over.number)) else panic("each result is a scrutiny's")
      Attendance(over.number, past)
    }),
    results,
    held_under: rules_applied(db, id, held.charter.rules),
    minutes: db.minutes.all()
      .under(id)
      .values()
      .map(line => MinuteLine { at: line.at, text: line.text }),
  }
}

fn outcome(ending: Ending?) -> Text {
  match ending {
    none => "Under way"
    some(:accepted(abbot)) => "{abbot} was elected, and accepted"
    some(:all_declined) => "Everyone who was eligible declined"
    some(:dissolved(_)) => "Dissolved with no abbot"
  }
}

// ## What the claims above ask for

// Every scrutiny that has been opened is listed, and none with another majority than its own.
spec fn are_rules_applied(shown: [HeldUnder], db: State, id: Int, up_to: Int) -> Bool {
  (every line in shown {
    db.scrutinies.row((id, line.number)) is some(past) and line.rule.majority == past.plan.majority
  })
    and every number: Int {
      if 1 <= number <= up_to
          and db.scrutinies.row((id, number)) is some(past)
          and past.stage is not :ready {
        any line in shown { line.number == number }
      }
    }
}
