// The record of each election, for the archive of the house.
import calls
import time
import server/backend { User }
import ./counts { Result }
import ./election { Election, Ending }
import ./proposal { Sheet }
import ./scrutiny { Scrutiny }
import ./state { State }

pub data Summary { key id: Int, house: Text, day: time.Date, outcome: Text }

pub data MinuteLine { at: Moment, text: Text }

pub data CarriedLine { key elector: Text, first_teller: Text, second_teller: Text }

// `absent` has those who were called to that scrutiny and didn't vote, apart from any in `away`.
pub data Attendance {
  key number: Int,
  away: List<Text>,
  absent: List<Text>,
  carried: List<CarriedLine>,
}

fn Attendance.new(number: Int, past: Scrutiny) -> Attendance {
  Attendance {
    number,
    away: past.away.map(voter => voter.name),
    absent: past.plan.voters
      .filter(voter => not past.has_vote_of(voter) and not past.away.has(voter))
      .map(voter => voter.name),
    carried: past.carried.map(ballot => CarriedLine {
      elector: ballot.elector.name,
      first_teller: ballot.first.name,
      second_teller: ballot.second.name,
    }),
  }
}

pub data Record {
  sheet: Sheet,
  outcome: Text,
  results: List<Result>,
  attendance: List<Attendance>,
  minutes: List<MinuteLine>,
}

// Gives the latest first.
export query list(_user: User, db: State) -> List<Summary> {
  db.elections.all().reversed().to_list().map(((id, held)) => Summary {
    id,
    house: held.charter.house,
    day: held.charter.day,
    outcome: outcome(held.ending),
  })
}

export query one(_user: User, db: State, id: Int) -> Record {
  claim succeeds == (db.elections.row(id) is not none)
  claim if succeeds and db.elections.row(id) is some(asked_for) {
    counts.are_results(result.results, db, id, asked_for, db.scrutinies.count_under(id))
  }

  held = db.elections.get(id) else fail calls.not_found("There's no such election.")
  results = counts.results(db, id, held)
  Record {
    sheet: Sheet(held.charter, held.tellers),
    outcome: outcome(held.ending),
    attendance: results.map(over => {
      past = db.scrutinies.get((id, over.number)) else panic("each result is a scrutiny's")
      Attendance(over.number, past)
    }),
    results,
    minutes: db.minutes.all()
      .under(id)
      .values()
      .map(line => MinuteLine { at: line.at, text: line.text }),
  }
}

fn outcome(ending: Ending?) -> Text {
  match ending {
    none => "Under way"
    some(:accepted(abbot)) => "{abbot} was elected, and accepted"
    some(:all_declined) => "Everyone who was eligible declined"
    some(:dissolved(_)) => "Dissolved with no abbot"
  }
}
