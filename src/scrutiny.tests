import ./charter { charter_of }

fn of_five() -> Charter { charter_of(["a", "b", "c", "d", "e"]) }

fn voted_in_by(voters: [Str]) -> Scrutiny {
  var scrutiny = Scrutiny { plan: of_five().first_plan([]) }
  scrutiny.open()
  for voter in voters { scrutiny.mark_voted(voter) }
  if scrutiny.is_due_to_close([], :two_thirds) { scrutiny.pass_to_tellers([]) }
  scrutiny
}

fn closed() -> Scrutiny { voted_in_by(["a", "b", "c", "d", "e"]) }

const b_wins = Tally { votes: [1, 4, 0, 0, 0] }

test "it closes when the last voter has voted, and never opens again" {
  expect voted_in_by(["a", "b", "c", "d"]).stage is :open
  var scrutiny = closed()
  expect scrutiny.stage is :counting(_)
  expect scrutiny.open() fails _
}

test "it can be closed sooner once the quorum has voted" {
  var scrutiny = voted_in_by(["a", "b", "c"])
  expect scrutiny.close([], :two_thirds) fails e and e.message.contains("until 4 have voted")
  scrutiny.close([], :over_half)
  expect scrutiny.mark_voted("d") fails e and e.message == "That scrutiny has closed."
}

test "it takes two different tellers to announce a count" {
  var scrutiny = closed()
  scrutiny.confirm("d", b_wins, :ballots)
  expect scrutiny.confirm("d", b_wins, :ballots) fails _
  expect scrutiny.elected() is none and scrutiny.sequel(of_five()) is none
  scrutiny.confirm("e", b_wins, :ballots)
  expect scrutiny.elected()?.name == "b"
  expect scrutiny.object("c") fails _
}

test "one objection blocks nothing, and two have the scrutiny held again" {
  var outvoted = closed()
  outvoted.object("c")
  var upheld = copy outvoted
  for teller in ["d", "e"] { outvoted.confirm(teller, b_wins, :ballots) }
  expect outvoted.stage is :announced(_)

  expect upheld.object("c") fails _
  upheld.object("d")
  expect upheld.stage is :set_aside and upheld.sequel(of_five()) == upheld.plan
}

test "a teller who changes his mind is counted only on his new side" {
  var scrutiny = closed()
  scrutiny.confirm("d", b_wins, :ballots)
  scrutiny.object("d")
  scrutiny.confirm("e", b_wins, :ballots)
  expect scrutiny.stage == :counting(Review { confirmed_by: "e", objected_by: "d" })

  var other = closed()
  other.object("d")
  other.confirm("d", b_wins, :ballots)
  other.object("e")
  expect other.stage == :counting(Review { confirmed_by: "d", objected_by: "e" })
}

test "where the most votes elect, it takes the most, and only one rule breaks a tie" {
  var plain = closed(), by_seniority = closed()
  plain.plan.majority = :most_votes
  by_seniority.plan.majority = :most_votes_or_senior
  (clear, tied) = (Tally { votes: [1, 0, 2, 1, 1] }, Tally { votes: [1, 2, 0, 2, 0] })
  expect plain.winner_by(clear, :ballots) == 2 and by_seniority.winner_by(clear, :ballots) == 2
  expect plain.winner_by(tied, :ballots) is none and by_seniority.winner_by(tied, :ballots) == 1
}
