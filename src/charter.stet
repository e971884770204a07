// What's frozen before the first scrutiny, and how each scrutiny follows from it.
import time
import ../share/house_rules { fewest_ballots, Narrowing, Rules }
import ../share/majority { Majority }
import ../share/monks { Name }
import ./tally { Tally }

// Each `id` is a monk's id on the roll.
pub data Elector { id: Text, name: Text, account: Text? }
pub data Candidate { id: Text, name: Text, account: Text? }

// An elector is frozen with no account exactly when the rules name him.
pub fn Elector.votes_before_tellers(self) -> Bool { @account is none }

// This has its own copy of each name, so a later change to the roll doesn't reach it. The
// candidates are in order of seniority.
pub data Charter {
  house: Name,
  day: time.Date,
  rules: Rules,
  electors: List<Elector>,
  candidates: List<Candidate>,
}

// No two electors share a name.
pub fn Charter.elector_named(self, name: Str) -> Elector? {
  copy try @electors.first_where(it => it.name == name)
}

// What one scrutiny is held under. `step` is its place in the rules' list of rounds, and `declined`
// has the ids of those who were elected earlier and said no.
pub data Plan {
  step: Size,
  majority: Majority,
  field: List<Candidate>,
  voters: List<Elector>,
  declined: List<Text>,
}

// Plans the first scrutiny of an election, or the first after someone has declined.
pub fn Charter.first_plan(self, declined: [Text]) -> Plan {
  claim result.majority == @rules.rounds[0].majority and result.voters == @electors
  claim every candidate in @candidates { result.field.has(candidate) != declined.has(candidate.id) }
  claim result.field == @open_field(declined)
  claim result.step == 0 and result.declined == declined

  Plan {
    step: 0,
    majority: @rules.round(0).majority,
    field: @willing(declined),
    voters: @electors,
    declined,
  }
}

// Plans the scrutiny after one that elected nobody.
pub fn Charter.next_plan(self, last: Plan, tally: Tally) -> Plan {
  require tally.votes.size == last.field.size
  claim result.step == last.step + 1 and result.majority == @rules.round(result.step).majority

  // Someone who has declined doesn't come back.
  claim result.declined == last.declined
  claim if every name in last.field { not last.declined.has(name.id) } {
    every name in result.field { not last.declined.has(name.id) }
  }

  // The names and the voters are just those that this scrutiny's rule gives.
  spec narrowing = @rules.round(result.step).narrowing
  claim if narrowing is :everyone {
    result.field == @open_field(last.declined) and result.voters == @electors
  } else {
    result.field == narrowed_field(last.field, tally, most_names(narrowing, last.field.size))
      and result.voters == @voters_among(result.field)
  }

  // Whatever the rules say, narrowing leaves a choice, and three voters. If two of them are the
  // finalists, that may not keep the count secret (README.md, Limits).
  claim narrowing is :everyone or result.field.size >= min(last.field.size, 2)
  claim result.voters.size >= min(@electors.size, 3)

  step = last.step + 1
  round = @rules.round(step)
  is_narrowed = round.narrowing is not :everyone
  field = if is_narrowed {
    leaders(last.field, tally, round.narrowing.leaders else last.field.size)
  } else {
    @willing(last.declined)
  }

  voters = if is_narrowed and field.size == 2 { @runoff_voters(field) } else { copy @electors }
  Plan { step, majority: round.majority, field, voters, declined: last.declined }
}

fn Charter.willing(self, declined: [Text]) -> List<Candidate> {
  @candidates.filter(candidate => not declined.has(candidate.id))
}

fn leaders(field: [Candidate], tally: Tally, limit: Int) -> List<Candidate> {
  require tally.votes.size == field.size
  claim every name in result { field.has(name) }
  claim result == narrowed_field(field, tally, limit)

  // Narrowing never leaves the electors without a choice.
  claim result.size >= min(field.size, 2)

  var kept = List<Candidate>()
  for place, candidate in field {
    invariant kept
      == range_list(0, place)
        .filter(at => tally.votes.get(at) != 0 and tally.rank(at) < limit)
        .map(at => field[at])

    if tally.is_leader(place, limit) { kept.push(candidate) }
  }

  if kept.size < 2 { field } else { kept }
}

fn Charter.runoff_voters(self, finalists: [Candidate]) -> List<Elector> {
  claim result.size >= min(@electors.size, fewest_ballots)

  // Only a finalist can lose his vote.
  claim every elector in @electors {
    result.has(elector) or any finalist in finalists { finalist.id == elector.id }
  }

  others = @electors.filter(elector => not finalists.any(finalist => finalist.id == elector.id))
  if @rules.finalists_vote or others.size < fewest_ballots { @electors } else { others }
}

// ## What the claims above ask for

// Every eligible name but those who have declined, in order of seniority.
pub spec fn Charter.open_field(self, declined: [Text]) -> [Candidate] {
  @candidates.filter(name => every id in declined { id != name.id })
}

spec fn most_names(narrowing: Narrowing, names: Int) -> Int {
  match narrowing {
    :two => 2
    :three => 3
    :four => 4
    :five => 5
    :voted_for | :everyone => names
  }
}

// The leaders, in the order that they had. If fewer than two got a vote, the field stays as it was.
spec fn narrowed_field(field: [Candidate], tally: Tally, limit: Int) -> [Candidate] {
  require tally.votes.size == field.size

  places = tally.leading_places(limit)
  if places.size >= 2 { places.map(place => field[place]) } else { field }
}

// Everyone votes, but for the last two if the rules say so and three others are left.
spec fn Charter.voters_among(self, field: [Candidate]) -> [Elector] {
  [first, second] = field else return @electors
  others = @electors.filter(elector => elector.id != first.id and elector.id != second.id)
  if not @rules.finalists_vote and others.size >= 3 { others } else { @electors }
}
