import ./charter { charter_of }

// Each name on the ballot with its votes, as in "Bede 4".
pub fn lines_of(count: Count) -> List<Text> { count.lines.map(line => "{line.name} {line.votes}") }

// As in "Bede 4, Cuthbert 1, with 4 needed, elects Bede". It leaves out the names that got no vote.
pub fn in_words(count: Count) -> Text {
  voted_for = Count { ..count, lines: count.lines.filter(line => line.votes > 0) }
  "{lines_of(voted_for).join(", ")}, with {count.needed} needed, elects {count.winner else "nobody"}"
}

test "a result has each name's own votes, and the winner that was announced" {
  charter = charter_of(["a", "b", "c", "d", "e"])
  held = Election { tellers: charter.electors[2..], charter }

  // Two thirds of five is four, so only a release that counted differently could have saved this.
  tally = Tally { votes: [0, 1, 0, 3, 0], blank: 1 }
  announced = Announcement { tally, winner: 3, first_teller: "e", second_teller: "c" }
  var db = State {}
  db.scrutinies.put((1, 1), Scrutiny { plan: charter.first_plan([]), stage: :set_aside })
  db.scrutinies.put((1, 2), Scrutiny { plan: charter.first_plan([]), stage: :announced(announced) })

  shown = results(db, 1, held)
  expect shown.size == 2 and shown[0] == Result { number: 1, count: none }
  count = shown[1].count else never
  expect lines_of(count) == ["d 3", "b 1", "a 0", "c 0", "e 0"]
  expect count.winner == "d" and shown[1].confirmed_by == ["c", "e"]
  expect results(db, 2, held).is_empty()
}
