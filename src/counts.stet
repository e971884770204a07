// A count as it's shown, with names in place of places on the ballot.
import ../share/majority { Basis, Majority }
import ./election { Election }
import ./scrutiny { Scrutiny }
import ./tally { Tally }

pub data Line { key name: Text, votes: Int }

// `lines` has every name on the ballot, with the most votes first. `needed` is a share of `out_of`.
pub data Count {
  lines: List<Line>,
  blank: Int,
  ballots: Int,
  voters: Int,
  majority: Majority,
  needed: Int,
  out_of: Int,
  winner: Text?,
}

pub fn Count.new(counted: Scrutiny, tally: Tally, basis: Basis) -> Count {
  plan = counted.plan
  var lines = List<Line>()
  for place, candidate in plan.field {
    lines.push(Line { name: candidate.name, votes: tally.votes[place] })
  }

  lines.sort_by(line => -line.votes)
  out_of = tally.out_of(basis, plan.voters.size)
  Count {
    lines,
    blank: tally.blank,
    ballots: tally.ballots(),
    voters: plan.voters.size,
    majority: plan.majority,
    needed: plan.majority.votes_needed(out_of),
    out_of,
    winner: counted.winner_by(tally, basis).map(place => copy plan.field[place].name),
  }
}

// A scrutiny that's over. One that was set aside has no count.
pub data Result { key number: Int, count: Count?, confirmed_by: List<Text> = [] }

// Returns none for a scrutiny that isn't over.
pub fn result_of(held: Election, number: Int, past: Scrutiny) -> Result? {
  match past.stage {
    :announced(announcement) => Result {
      number,
      count: Count(past, announcement.tally, held.charter.rules.basis),
      confirmed_by: held.tellers
        .filter(
          it => it.account == announcement.first_teller or it.account == announcement.second_teller
        )
        .map(it => it.name),
    }
    :set_aside => Result { number, count: none }
    else => none
  }
}
