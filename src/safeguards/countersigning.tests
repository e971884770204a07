import system { FakeDisk }
import ../election { Motion, RecordedAnswer, Secretary }
import ../scrutiny { Review, Scrutiny, Stage }
import ./samples {
  announce, at_stage, being_counted, broken_as, broken_by, broken_by_freezing, dissolve,
  edit_election, edit_scrutiny, end_with, hold_again, motion_by, proposed, set_motion,
}

with Fs, Disk, FileInfo, FileControl = FakeDisk.new()

fn go_on_without_b(edit db: State) {
  plan = (db.elections.get(1) else never).charter.first_plan(["b"])
  db.scrutinies.put((1, 2), Scrutiny { plan })
}

// "b" has been elected, and had no account at the freezing.
fn won_by_stranger() -> State {
  var won = being_counted(Review {})
  announce(edit won, "e")
  edit_scrutiny(edit won, it => it.plan.field[1].account = none)
  won
}

fn record_as(edit db: State, account: Str, answer: Answer, scrutiny: Int = 1) {
  by = Secretary { account, name: account }
  edit_election(edit db, it => it.recorded = RecordedAnswer { id: "1", by, scrutiny, answer })
}

fn give_answer(edit db: State, answer: Answer) {
  if answer is :accepted { end_with(edit db, :accepted("b")) } else { go_on_without_b(edit db) }
}

test "once voting has begun, a secretary and another teller dissolve" {
  rule = "once voting has begun, a secretary and another teller dissolve"
  expect broken_by("secretary", at_stage(:ready), db => dissolve(edit db)) == ""
  expect broken_by(each("a", "d"), at_stage(:ready), db => dissolve(edit db)) == rule

  var begun = at_stage(each(Stage.open, Stage.counting(Review {}), Stage.set_aside))
  expect broken_as(:secretary, "d", begun, db => dissolve(edit db)) == rule

  set_motion(edit begun, motion_by("d"))
  expect broken_by("e", begun, db => dissolve(edit db)) == ""
  expect broken_by("e", begun, db => dissolve(edit db, reason: "He isn't fit.")) == rule
  for signer in ["a", "d", "secretary"] {
    expect broken_as(:secretary, signer, begun, db => dissolve(edit db)) == rule
  }
}

test "a proposal to dissolve is a secretary's own, one at a time" {
  var open = at_stage(:open)
  (own, rule) =
    (motion_by("secretary"), "a proposal to dissolve is a secretary's own, one at a time")
  expect broken_by("secretary", open, db => set_motion(edit db, own)) == ""
  expect broken_by("secretary", open, db => set_motion(edit db, motion_by("a"))) == rule
  expect broken_by("a", open, db => set_motion(edit db, motion_by("a"))) == rule
  expect broken_by_freezing(proposed(), it => it.motion = motion_by("a")) == rule

  set_motion(edit open, own)
  expect broken_by("secretary", open, db => set_motion(edit db, none)) == ""
  expect broken_by("secretary", open, db => set_motion(edit db, Motion { ..own, reason: "No." }))
    == rule
}

test "a proposal to dissolve lapses with a result" {
  var split = being_counted(Review { confirmed_by: "d", objected_by: "e" })
  rule = "a proposal to dissolve lapses with a result"
  set_motion(edit split, motion_by("secretary"))
  expect broken_by("e", split, db => announce(edit db, "e")) == rule
  expect broken_by("d", split, db => hold_again(edit db)) == rule
  expect broken_by("d", split, db => {
    hold_again(edit db)
    set_motion(edit db, none)
  }) == ""

  announce(edit split, "e")
  expect broken_by("b", split, db => end_with(edit db, :accepted("b"))) == rule
  expect broken_by("b", split, db => go_on_without_b(edit db)) == rule
}

test "the one elected answers for himself" {
  var won = being_counted(Review {})
  announce(edit won, "e")
  rule = "the one elected answers for himself, or two do"
  expect broken_by("b", won, db => end_with(edit db, :accepted("b"))) == ""
  expect broken_by("b", won, db => end_with(edit db, :accepted("a"))) == rule
  expect broken_by("secretary", won, db => end_with(edit db, :accepted("b"))) == rule
  expect broken_by("b", at_stage(:open), db => end_with(edit db, :accepted("b"))) == rule

  expect broken_by("b", won, db => go_on_without_b(edit db)) == ""
  expect broken_by("secretary", won, db => go_on_without_b(edit db)) == rule
}

test "an answer in another's name takes a secretary and another teller" {
  var won = won_by_stranger()
  (answer, other) = each((Answer.accepted, Answer.declined), (Answer.declined, Answer.accepted))
  rule = "the one elected answers for himself, or two do"
  expect broken_as(:secretary, "d", won, db => give_answer(edit db, answer)) == rule

  record_as(edit won, "d", answer)
  expect broken_by("e", won, db => give_answer(edit db, answer)) == ""
  expect broken_by("e", won, db => give_answer(edit db, other)) == rule
  for signer in ["b", "d", "secretary"] {
    expect broken_as(:secretary, signer, won, db => give_answer(edit db, answer)) == rule
  }

  record_as(edit won, "d", answer, scrutiny: 2)
  expect broken_by("e", won, db => give_answer(edit db, answer)) == rule
}

test "a recorded answer is a secretary's own, one at a time" {
  var won = won_by_stranger(), won_by_brother = being_counted(Review {})
  announce(edit won_by_brother, "e")
  rule = "a recorded answer is a secretary's own, one at a time"
  expect broken_by("secretary", won, db => record_as(edit db, "secretary", :declined)) == ""
  expect broken_by(each("secretary", "a"), won, db => record_as(edit db, "a", :declined)) == rule
  for before in [won_by_brother, at_stage(:open)] {
    expect broken_by("secretary", before, db => record_as(edit db, "secretary", :declined)) == rule
  }

  record_as(edit won, "secretary", :accepted)
  expect broken_by("secretary", won, db => record_as(edit db, "secretary", :declined)) == rule
}
