import ./charter { charter_of }

test "a result has each name's own votes, and the winner that was announced" {
  charter = charter_of(["a", "b", "c", "d", "e"])
  held = Election { tellers: charter.electors[2..], charter }

  // Two thirds of five is four, so only a release that counted differently could have saved this.
  tally = Tally { votes: [0, 1, 0, 3, 0], blank: 1 }
  announced = Announcement { tally, winner: 3, first_teller: "e", second_teller: "c" }
  var db = State {}
  db.scrutinies.put((1, 1), Scrutiny { plan: charter.first_plan([]), stage: :set_aside })
  db.scrutinies.put((1, 2), Scrutiny { plan: charter.first_plan([]), stage: :announced(announced) })

  shown = results(db, 1, held)
  expect shown.size == 2 and shown[0] == Result { number: 1, count: none }
  count = shown[1].count else never
  expect count.lines.map(line => "{line.name}{line.votes}") == ["d3", "b1", "a0", "c0", "e0"]
  expect count.winner == "d" and shown[1].confirmed_by == ["c", "e"]
  expect results(db, 2, held).is_empty()
}
