import ../share/house_rules { Quorum, Round }
import ./roll { day, particulars }

// Each monk's id and account are his name, and all of them both vote and may be chosen.
pub fn charter_of(names: [Str], rules: Rules = Rules {}) -> Charter {
  Charter {
    house: "Wearmouth",
    day: day("2027-03-01"),
    rules,
    electors: names.map(name => Elector { id: name, name, account: name }),
    candidates: names.map(name => Candidate { id: name, name, account: Text(name) }),
  }
}

const five: [Str] = ["a", "b", "c", "d", "e"]

// Returns the plan for the scrutiny that follows these counts.
fn plan_after(charter: Charter, counts: List<List<Size>>, declined: List<Text> = []) -> Plan {
  var plan = charter.first_plan(declined)
  for votes in counts { plan = charter.next_plan(plan, Tally { votes }) }
  plan
}

fn summary(plan: Plan) -> Text {
  field = plan.field.map(candidate => candidate.name).join("")
  "{plan.voters.map(voter => voter.name).join("")} choose from {field} by {plan.majority.name}"
}

fn then_narrowed(narrowing: house_rules.Narrowing, finalists_vote: Bool = false) -> Rules {
  Rules {
    rounds: [Round { majority: :two_thirds }, Round { majority: :over_half, narrowing }],
    finalists_vote,
  }
}

test "the majority and the field change as the rules say, and the last rule is repeated" {
  charter = charter_of(five)
  var counts = List<List<Size>>(), seen = List<Text>()
  results: List<List<Size>> = [[1, 1, 1, 1, 1], [2, 0, 0, 0, 3], [0, 1, 1, 1, 2], [1, 2, 2], [0, 0]]
  for votes in results {
    counts.push(votes)
    seen.push(summary(plan_after(charter, counts)))
  }

  expect seen == [
    "abcde choose from abcde by two_thirds",
    "abcde choose from abcde by two_thirds",
    "abcde choose from bce by over_half",
    "abd choose from ce by most_votes_or_senior",
    "abd choose from ce by most_votes_or_senior",
  ]
}

test "a name with no vote isn't a leader, and one name isn't a field" {
  charter = charter_of(five, rules: then_narrowed(each(:voted_for, :four)))
  expect summary(plan_after(charter, [[2, 0, 2, 0, 1]])) == "abcde choose from ace by over_half"
  expect summary(plan_after(charter, [[0, 0, 2, 0, 0]])) == "abcde choose from abcde by over_half"
}

test "the last two vote if the rules say so, or if too few others are left" {
  voting = charter_of(five, rules: then_narrowed(:two, finalists_vote: true))
  expect summary(plan_after(voting, [[2, 0, 2, 0, 1]])) == "abcde choose from ac by over_half"
  small = charter_of(five[..4], rules: then_narrowed(:two))
  expect summary(plan_after(small, [[2, 0, 2, 0]])) == "abcd choose from ac by over_half"
}

test "someone who has declined still votes, but stays off the ballot" {
  plan = plan_after(charter_of(five), [[2, 1, 1, 1]], declined: ["b"])
  expect summary(plan) == "abcde choose from acde by two_thirds"
}

test "a monk is eligible from the very day of his birthday or his anniversary" {
  (rules, election) = (Rules {}, day("2027-03-01"))
  expect rules.impediment(particulars("a", "1997-03-01", "2020-03-01"), election) is none
  expect rules.impediment(particulars("a", "1997-03-02", "2020-03-01"), election)
    == "Under 30 years of age"
  expect rules.impediment(particulars("a", "1997-03-01", "2020-03-02"), election)
    == "Professed for less than 7 years"

  leapling = particulars("a", "1996-02-29", "2016-01-01")
  expect rules.impediment(leapling, day("2026-02-28")) == "Under 30 years of age"
  expect rules.impediment(leapling, day("2026-03-01")) is none
}

test "the rules say whether a lay brother or a monk of another house may be chosen" {
  election = day("2027-03-01")
  (strict, open) = (Rules {}, Rules { priests_only: false, other_houses: true })
  (lay, guest) = (particulars("a", is_priest: false), particulars("a", standing: :other_house))
  expect strict.impediment(lay, election) == "Not a priest"
  expect strict.impediment(guest, election) == "Of another house"
  expect open.impediment(lay, election) is none and open.impediment(guest, election) is none
  expect open.impediment(particulars("a", standing: :junior), election) == "In temporary vows"
  expect strict.impediment(particulars("a", standing: :not_voting), election) is none
}

expect Quorum.all.map(quorum => quorum.ballots_needed(14)) == [8, 10, 14]
expect Quorum.all.map(quorum => quorum.ballots_needed(3)) == [3, 3, 3]
