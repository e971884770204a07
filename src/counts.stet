// A count as it's shown, with names in place of places on the ballot.
import ../share/majority { Basis, Majority }
import ./election { Election }
import ./scrutiny { Announcement, Scrutiny }
import ./state { State }
import ./tally { Tally }

pub data Line { key name: Text, votes: Int }

// `lines` has every name on the ballot, with the most votes first. `needed` is a share of `out_of`.
pub data Count {
  lines: List<Line>,
  blank: Int,
  ballots: Int,
  voters: Int,
  majority: Majority,
  needed: Int,
  out_of: Int,
  winner: Text?,
}

pub fn Count.new(counted: Scrutiny, tally: Tally, basis: Basis) -> Count {
  plan = counted.plan
  var lines = List<Line>()
  for place, candidate in plan.field {
    lines.push(Line { name: candidate.name, votes: tally.votes[place] })
  }

  lines.sort_by(line => -line.votes)
  out_of = tally.out_of(basis, plan.voters.size)
  Count {
    lines,
    blank: tally.blank,
    ballots: tally.ballots(),
    voters: plan.voters.size,
    majority: plan.majority,
    needed: plan.majority.votes_needed(out_of),
    out_of,
    winner: counted.winner_by(tally, basis).map(place => copy plan.field[place].name),
  }
}

// A scrutiny that's over. One that was set aside has no count.
pub data Result {
  key number: Int,
  count: Count?,
  confirmed_by: List<Text> = [],
  was_declined: Bool = false,
}

// Gives the scrutinies that are over, in order.
pub fn results(db: State, id: Int, held: Election) -> List<Result> {
  scrutinies = db.scrutinies.all().under(id).values()
  var found = List<Result>()
  for i, past in scrutinies {
    number = i + 1
    if past.stage is :set_aside { found.push(Result { number, count: none }) }
    :announced(announcement) = past.stage else continue
    was_followed = number < scrutinies.size or held.ending is some(:all_declined)
    found.push(Result {
      number,
      count: Count(past, announcement.tally, held.charter.rules.basis),
      confirmed_by: signatures(held, announcement),
      was_declined: announcement.winner is not none and was_followed,
    })
  }

  found
}

fn signatures(held: Election, announcement: Announcement) -> List<Text> {
  accounts = [copy announcement.first_teller, copy announcement.second_teller]
  held.tellers.filter(teller => accounts.has(teller.account)).map(teller => teller.name)
}
