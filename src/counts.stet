// A count as it's shown, with names in place of places on the ballot.
import ../share/majority { Basis, Majority }
import ./election { Election }
import ./scrutiny { Announcement, Scrutiny }
import ./state { State }
import ./tally { Tally }

pub data Line { key name: Text, votes: Int }

// `lines` has every name on the ballot, with the most votes first. `needed` is a share of `out_of`.
pub data Count {
  lines: List<Line>,
  blank: Int,
  ballots: Int,
  voters: Int,
  majority: Majority,
  needed: Int,
  out_of: Int,
  winner: Text?,
}

pub fn Count.new(counted: Scrutiny, tally: Tally, basis: Basis) -> Count {
  claim result.has_figures_of(counted, tally, basis)
  claim result.names_winner_of(counted, tally, basis)

  plan = counted.plan
  var lines = List<Line>()
  for place, candidate in plan.field {
    invariant lines == range_list(0, place).map(at => line_at(counted, tally, at))

    lines.push(Line { name: candidate.name, votes: tally.votes[place] })
  }

  lines.sort_by(line => -line.votes)
  out_of = tally.out_of(basis, plan.voters.size)
  Count {
    lines,
    blank: tally.blank,
    ballots: tally.ballots(),
    voters: plan.voters.size,
    majority: plan.majority,
    needed: plan.majority.votes_needed(out_of),
    out_of,
    winner: counted.winner_by(tally, basis).map(place => copy plan.field[place].name),
  }
}

// A scrutiny that's over. One that was set aside has no count.
pub data Result {
  key number: Int,
  count: Count?,
  confirmed_by: List<Text> = [],
  was_declined: Bool = false,
}

// Gives the scrutinies that are over, in order.
pub fn results(db: State, id: Int, held: Election) -> List<Result> {
  claim are_results(result, db, id, held, db.scrutinies.count_under(id))

  latest = db.scrutinies.count_under(id)
  var found = List<Result>()
  for done in 0..latest {
    // The results so far are those of the scrutinies up to this number.
    invariant are_results(found, db, id, held, done)

    number = done + 1
    past = db.scrutinies.get((id, number)) else panic("scrutinies are numbered without a gap")
    was_followed = number < latest or held.ending is some(:all_declined)
    if result_of(past, number, held, was_followed) is some(over) { found.push(over) }
  }

  found
}

fn result_of(past: Scrutiny, number: Int, held: Election, was_followed: Bool) -> Result? {
  claim (result is not none) == is_over(past)
  claim if result is some(over) {
    over.number == number and over.reports(past, held, was_followed)
  }

  if past.stage is :set_aside { return Result { number, count: none } }
  :announced(announcement) = past.stage else return none

  // The winner is the one that was saved, so a later release can't change whom a record names.
  figures = Count(past, announcement.tally, held.charter.rules.basis)
  Result {
    number,
    count: Count { ..figures, winner: past.elected()?.name },
    confirmed_by: signatures(held, announcement),
    was_declined: announcement.winner is not none and was_followed,
  }
}

fn signatures(held: Election, announcement: Announcement) -> List<Text> {
  held.tellers
    .filter(
      it => it.account == announcement.first_teller or it.account == announcement.second_teller
    )
    .map(teller => teller.name)
}

// ## What the claims above ask for

// Each name on the ballot has one line, with its own votes, and the other figures are this count's.
pub spec fn Count.has_figures_of(self, counted: Scrutiny, tally: Tally, basis: Basis) -> Bool {
  plan = counted.plan
  is_permutation(@lines, range_list(0, plan.field.size).map(at => line_at(counted, tally, at)))
    and (every i in 1..@lines.size { @lines[i - 1].votes >= @lines[i].votes })
    and @blank == tally.blank
    and @ballots == tally.votes.sum() + tally.blank
    and @voters == plan.voters.size
    and @majority == plan.majority
    and @out_of == counted.whole(tally, basis)
    and plan.majority.is_reached(@needed, @out_of)
    and not plan.majority.is_reached(@needed - 1, @out_of)
}

spec fn line_at(counted: Scrutiny, tally: Tally, place: Int) -> Line {
  Line { name: counted.plan.field.get(place)?.name else "", votes: tally.votes.get(place) else 0 }
}

pub spec fn Count.names_winner_of(self, counted: Scrutiny, tally: Tally, basis: Basis) -> Bool {
  if @winner is some(name) {
    any place, candidate in counted.plan.field {
      candidate.name == name and counted.elects(tally, basis, place)
    }
  } else {
    every place in 0..tally.votes.size { not counted.elects(tally, basis, place) }
  }
}

// There's one result for each scrutiny that's over, in order, and none for any other.
pub spec fn are_results(shown: [Result], db: State, id: Int, held: Election, up_to: Int) -> Bool {
  (every over in shown {
    was_followed = over.number < db.scrutinies.count_under(id) or held.ending is some(:all_declined)
    1 <= over.number <= up_to
      and db.scrutinies.row((id, over.number)) is some(past)
      and over.reports(past, held, was_followed)
  })
    and (every number: Int {
      if 1 <= number <= up_to and db.scrutinies.row((id, number)) is some(past) and is_over(past) {
        any over in shown { over.number == number }
      }
    })
    and every i in 1..shown.size { shown[i - 1].number < shown[i].number }
}

spec fn is_over(past: Scrutiny) -> Bool { past.stage is :announced(_) | :set_aside }

spec fn Result.reports(self, past: Scrutiny, held: Election, was_followed: Bool) -> Bool {
  opaque
  :announced(announced) = past.stage else return past.stage is :set_aside and @count is none
  signers = held.tellers.filter(
    it => it.account == announced.first_teller or it.account == announced.second_teller
  )
  @count is some(count)
    and count.has_figures_of(past, announced.tally, held.charter.rules.basis)
    and count.winner
      == (if announced.winner is some(place) { past.plan.field.get(place)?.name } else { none })
    and @confirmed_by == signers.map(it => it.name)
    and @was_declined == (announced.winner is not none and was_followed)
}
