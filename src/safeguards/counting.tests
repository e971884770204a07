import ./samples {
  announce, at_stage, being_counted, broken_by, edit_scrutiny, end_with, fill_urn, first,
  hold_again, set_stage, vote,
}

test "the urn has one ballot for each who has voted" {
  var open = at_stage(:open)
  rule = "the urn has one ballot for each who has voted"
  expect broken_by("a", open, db => vote(edit db, "a", [0, 2])) == rule

  vote(edit open, "a", [0, 1])
  expect broken_by("b", open, db => vote(edit db, "b", [1, 1])) == ""
  expect broken_by("b", open, db => vote(edit db, "b", [2, 0])) == rule
  expect broken_by("b", open, db => edit_scrutiny(edit db, it => it.voted.push("b"))) == rule
  expect broken_by("secretary", open, db => fill_urn(edit db, [1, 0])) == rule
  expect broken_by("secretary", open, db => db.urns.remove(first)) == rule
}

test "it takes two different tellers to settle a count" {
  (fresh, split) =
    (being_counted(Review {}), being_counted(Review { confirmed_by: "d", objected_by: "e" }))
  rule = "it takes two different tellers to settle a count"
  expect broken_by("e", split, db => announce(edit db, "e")) == ""
  expect broken_by("e", fresh, db => announce(edit db, "e")) == rule
  expect broken_by("d", split, db => announce(edit db, "e")) == rule
  expect broken_by("a", split, db => announce(edit db, "a")) == rule

  expect broken_by("d", split, db => hold_again(edit db)) == ""
  expect broken_by("e", each(fresh, split), db => hold_again(edit db)) == rule
}

test "a teller signs only for himself" {
  (fresh, signed) = (being_counted(Review {}), Review { confirmed_by: "d" })
  expect broken_by("d", fresh, db => set_stage(edit db, :counting(signed))) == ""
  expect broken_by("e", fresh, db => set_stage(edit db, :counting(signed)))
    .contains("two different")
  expect broken_by("e", being_counted(signed), db => set_stage(edit db, :counting(Review {})))
    .contains("two different")
}

test "what's announced is the urn's count, and its winner" {
  signed = being_counted(Review { confirmed_by: "d" })
  rule = "what's announced is the urn's count, and its winner"
  expect broken_by("e", signed, db => announce(edit db, "e", votes: [0, 5, 0, 0, 0])) == rule
  expect broken_by("e", signed, db => announce(edit db, "e", winner: each<Size?>(0, none))) == rule
}

test "voting goes on while there's no abbot, and a name is left" {
  var split = being_counted(Review { confirmed_by: "d", objected_by: "e" })
  rule = "voting goes on while there's no abbot, and a name is left"
  expect broken_by("d", split, db => set_stage(edit db, :set_aside)) == rule

  scattered: List<Size> = [1, 1, 1, 1, 1]
  fill_urn(edit split, scattered)
  expect broken_by("e", split, db => announce(edit db, "e", votes: scattered, winner: none)) == rule

  announce(edit split, "e")
  expect broken_by("b", split, db => end_with(edit db, :all_declined)) == rule
  edit_scrutiny(edit split, it => it.plan.declined = ["a", "c", "d", "e"])
  expect broken_by("b", split, db => end_with(edit db, :all_declined)) == ""
}
