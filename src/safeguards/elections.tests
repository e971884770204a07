import system { FakeDisk }
import ../charter { Elector }
import ../state { Minute }
import ./samples {
  at_stage, broken_by, broken_by_freezing, edit_election, end_with, first, name_two, propose, vote,
}

with Fs, Disk, FileInfo, FileControl = FakeDisk.new()

test "frozen rules and names never change" {
  ready = at_stage(:ready)
  rule = "frozen rules and names never change"
  expect broken_by("secretary", ready, db => db.elections.remove(1)) == rule
  expect broken_by(
    "secretary",
    ready,
    db => edit_election(edit db, it => it.charter.rules.basis = :voters),
  ) == rule
  expect broken_by(
    "secretary",
    ready,
    db => edit_election(edit db, it => it.charter.electors.truncate(3)),
  ) == rule
}

test "only one election is under way" {
  var db = at_stage(:open)
  propose(edit db)
  rule = "only one election is under way"
  expect broken_by_freezing(db, _ => {}, id: 2) == rule

  end_with(edit db, :all_declined)
  expect broken_by_freezing(db, _ => {}, id: 2) == ""
  expect broken_by_freezing(db, _ => {}, id: each(0, 3)) == rule
}

test "tellers are electors, and are never removed" {
  (open, rule) = (at_stage(:open), "tellers are electors, and are never removed")
  elector = Elector { id: "a", name: "a", account: "a" }
  impostor = Elector { ..elector, account: "secretary" }
  expect broken_by("secretary", open, db => edit_election(edit db, it => it.tellers.push(elector)))
    == ""
  expect broken_by("secretary", open, db => edit_election(edit db, it => it.tellers.push(impostor)))
    == rule
  expect broken_by("secretary", open, db => edit_election(edit db, it => it.tellers.truncate(1)))
    == rule
  expect broken_by("secretary", open, db => edit_election(edit db, it => it.tellers[0] = elector))
    == rule
}

test "no teller votes before the tellers" {
  var open = at_stage(:open)
  edit_election(edit open, name_two)
  named = Elector { id: "a", name: "a", account: none }
  expect broken_by("secretary", open, db => edit_election(edit db, it => it.tellers.push(named)))
    == "no teller votes before the tellers"
}

test "an election that has ended never changes" {
  var ended = at_stage(:open)
  end_with(edit ended, :dissolved("The notice was late."))
  rule = "an election that has ended never changes"
  expect broken_by("a", ended, db => vote(edit db, "a", [0, 1])) == rule
  expect broken_by("secretary", ended, db => edit_election(edit db, it => it.ending = none)) == rule

  afterthought = Minute { at: Moment.epoch(), text: "Bede accepted." }
  expect broken_by("secretary", ended, db => db.minutes.put((1, 2), afterthought)) == rule
}

test "a line of the minutes never changes" {
  expect broken_by("secretary", at_stage(:open), db => db.minutes.remove(first))
    == "a line of the minutes never changes"
}
