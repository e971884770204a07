import ../scrutiny { Review, Scrutiny, Stage }
import ./samples {
  at_stage, broken_as, broken_by, close, edit_scrutiny, elector, first, set_away, set_stage, vote,
}

test "each scrutiny follows from the frozen rules" {
  aside = at_stage(:set_aside)
  again = Scrutiny { plan: (aside.scrutinies.get(first) else never).plan }
  easier = Scrutiny { plan: Plan { ..again.plan, majority: :most_votes } }
  rule = "each scrutiny follows from the frozen rules"
  expect broken_by("d", aside, db => db.scrutinies.put((1, 2), again)) == ""
  expect broken_by("d", aside, db => db.scrutinies.put((1, 2), easier)) == rule
  expect broken_by("d", aside, db => db.scrutinies.put((1, 2), Scrutiny { ..again, stage: :open }))
    == rule
  expect broken_by("d", aside, db => db.scrutinies.put(each((1, 3), (2, 1), (1, 0)), again)) == rule
  expect broken_by("d", at_stage(:open), db => db.scrutinies.put((1, 2), again)) == rule
  expect broken_by("secretary", at_stage(:ready), db => db.scrutinies.put(first, easier)) == rule
  expect broken_by("secretary", at_stage(:ready), db => db.scrutinies.remove(first)) == rule
}

test "a scrutiny never goes back" {
  closed = at_stage(each(Stage.counting(Review {}), Stage.set_aside))
  expect broken_by("secretary", closed, db => set_stage(edit db, :open))
    == "a scrutiny never goes back"
}

test "a scrutiny closes only with its quorum" {
  var open = at_stage(:open)
  for voter in ["a", "b", "c"] { vote(edit open, voter, [1]) }
  expect broken_by("secretary", open, db => set_stage(edit db, :counting(Review {})))
    == "a scrutiny closes only with its quorum"
  vote(edit open, "d", [1])
  expect broken_by("secretary", open, db => set_stage(edit db, :counting(Review {}))) == ""
}

test "an elector votes once, in person, while the scrutiny is open" {
  var open = at_stage(:open)
  rule = "an elector votes once, in person, while the scrutiny is open"
  expect broken_by("a", open, db => vote(edit db, "a", [0, 1])) == ""
  expect broken_by("b", open, db => vote(edit db, "a", [0, 1])) == rule
  expect broken_by("secretary", open, db => vote(edit db, "secretary", [0, 1])) == rule
  expect broken_by("a", at_stage(:ready), db => vote(edit db, "a", [0, 1])) == rule

  vote(edit open, "a", [0, 1])
  expect broken_by("a", open, db => vote(edit db, "a", [0, 2])) == rule
  expect broken_by("a", open, db => edit_scrutiny(edit db, it => it.voted.clear())) == rule
}

test "who was away is fixed when a scrutiny closes" {
  var open = at_stage(:open)
  rule = "who was away is fixed when a scrutiny closes"
  for voter in ["a", "b", "c", "d"] { vote(edit open, voter, [1]) }
  set_away(edit open, ["d", "e"])
  expect broken_by("secretary", open, close) == ""
  expect broken_by("secretary", open, db => set_stage(edit db, :counting(Review {}))) == rule
  expect broken_by("secretary", open, db => {
    close(edit db)
    edit_scrutiny(edit db, it => it.away.insert(0, elector("d")))
  }) == rule

  var closed = copy open
  close(edit closed)
  for before in [open, closed] {
    expect broken_as(:secretary, "d", before, db => {
      edit_scrutiny(edit db, it => it.away = [elector("a")])
    }) == rule
  }
}
