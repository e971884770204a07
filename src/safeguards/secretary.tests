import system { FakeDisk }
import ../../share/house_rules { Rules, Setup }
import ../roll { day, particulars }
import ../scrutiny { Review }
import ../state { Monk, Upcoming }
import ./samples {
  at_stage, broken_by, broken_by_freezing, close, edit_election, proposed, set_away, set_stage,
  vote,
}

with Fs, Disk, FileInfo, FileControl = FakeDisk.new()

test "only the secretary can set someone else's name" {
  expect broken_by(each("a", "secretary"), State {}, db => db.names.put("a", "Ann")) == ""
  expect broken_by("b", State {}, db => db.names.put("a", "Ann")).contains("someone else's name")
}

test "only the secretary keeps the roll and enters the rules" {
  monk = Monk { particulars: particulars("Bede") }
  expect broken_by("secretary", State {}, db => db.monks.put("1", monk)) == ""
  expect broken_by("a", State {}, db => db.monks.put("1", monk)).contains("keeps the roll")

  setup = Setup { house: "Jarrow", day: day("2027-03-01"), rules: Rules {} }
  expect broken_by("secretary", State {}, db => db.upcoming = Upcoming { setup }) == ""
  expect broken_by("a", State {}, db => db.upcoming = Upcoming { setup })
    .contains("enters the rules")
}

test "only the secretary presides" {
  (ready, rule) = (at_stage(:ready), "only the secretary presides")
  expect broken_by("secretary", ready, db => set_stage(edit db, :open)) == ""
  expect broken_by("a", ready, db => set_stage(edit db, :open)) == rule
  expect broken_by("a", ready, db => edit_election(edit db, it => it.tellers.clear())) == rule
  expect broken_by("a", ready, db => db.elections.put(2, ready.elections.get(1) else never)) == rule

  var open = at_stage(:open)
  for voter in ["a", "b", "c", "d"] { vote(edit open, voter, [1]) }
  expect broken_by("a", open, db => set_stage(edit db, :counting(Review {}))) == rule
}

test "only the secretary marks an elector away or back" {
  var open = at_stage(:open)
  rule = "only the secretary marks an elector away or back"
  expect broken_by("secretary", open, db => set_away(edit db, ["a"])) == ""
  expect broken_by("secretary", open, db => set_away(edit db, ["z"])) == rule
  expect broken_by("a", open, db => set_away(edit db, ["a"])) == rule
  expect broken_by_freezing(proposed(), it => it.away.push(it.tellers[0])) == rule

  set_away(edit open, ["a", "b"])
  expect broken_by("secretary", open, db => set_away(edit db, [])) == ""
  expect broken_by("a", open, db => set_away(edit db, ["b"])) == rule
  for (left, broken) in [("b", ""), ("a", rule)] {
    expect broken_by("a", open, db => {
      vote(edit db, "a", [1])
      set_away(edit db, [left])
    }) == broken
  }
}

test "an elector's act closes a scrutiny only with its quorum, and only if the rest are away" {
  var open = at_stage(:open)
  for voter in ["a", "b", "c"] { vote(edit open, voter, [1]) }
  set_away(edit open, ["d", "e"])
  expect broken_by("a", open, close) == "a scrutiny closes only with its quorum"
  vote(edit open, "d", [1])
  expect broken_by("a", open, close) == ""
  set_away(edit open, ["d"])
  expect broken_by("a", open, close) == "only the secretary presides"
}
