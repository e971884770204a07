import system { FakeDisk }
import ../roll { day }
import ./samples { broken_by_freezing, edit_monk, name_two, proposed }

with Fs, Disk, FileInfo, FileControl = FakeDisk.new()

const follows_roll = "an election is drawn from the roll and the proposed rules"

test "an election is frozen with the rules and the tellers that were proposed" {
  var db = proposed()
  expect broken_by_freezing(db, _ => {}) == ""
  expect broken_by_freezing(db, it => it.charter.rules.basis = :voters) == follows_roll
  expect broken_by_freezing(db, it => it.charter.day = day("2027-03-02")) == follows_roll
  expect broken_by_freezing(db, it => it.charter.house = "Jarrow") == follows_roll
  expect broken_by_freezing(db, it => it.tellers = it.charter.electors[2..]) == follows_roll
  expect broken_by_freezing(db, it => it.tellers.truncate(1)) == follows_roll
  db.upcoming = none
  expect broken_by_freezing(db, _ => {}) == follows_roll
}

test "an election is frozen with the roll's electors and eligible names, and no others" {
  var db = proposed()
  expect broken_by_freezing(db, it => _ = it.charter.electors.remove(0)) == follows_roll
  expect broken_by_freezing(db, it => it.charter.electors[0].account = "secretary") == follows_roll
  expect broken_by_freezing(db, it => it.charter.electors[0].name = "b") == follows_roll
  expect broken_by_freezing(db, it => it.charter.candidates.truncate(4)) == follows_roll
  expect broken_by_freezing(db, it => it.charter.candidates[0].account = none) == follows_roll
  expect broken_by_freezing(db, it => it.charter.candidates[0].name = "b") == follows_roll

  edit_monk(edit db, "a", it => it.particulars.standing = :not_voting)
  expect broken_by_freezing(db, _ => {}) == follows_roll
  expect broken_by_freezing(db, it => _ = it.charter.electors.remove(0)) == ""

  var with_lay_brother = proposed()
  edit_monk(edit with_lay_brother, "e", it => it.particulars.is_priest = false)
  expect broken_by_freezing(with_lay_brother, _ => {}) == follows_roll
  expect broken_by_freezing(with_lay_brother, it => it.charter.candidates.truncate(4)) == ""
}

test "an election is frozen with its names in order of seniority" {
  var db = proposed()
  expect broken_by_freezing(db, it => it.charter.candidates.swap(0, 1)) == follows_roll

  edit_monk(edit db, "b", it => it.particulars.born = day("1969-12-31"))
  expect broken_by_freezing(db, _ => {}) == follows_roll
  expect broken_by_freezing(db, it => it.charter.candidates.swap(0, 1)) == ""

  edit_monk(edit db, "a", it => it.particulars.professed = day("1999-12-31"))
  expect broken_by_freezing(db, _ => {}) == ""
}

test "an elector is frozen with no account only if he was named, and has accepted none" {
  var named = proposed(), unnamed = proposed()
  if edit named.upcoming is some(upcoming) { upcoming.setup.before_tellers = ["a", "b"] }
  expect broken_by_freezing(named, _ => {}) == follows_roll
  expect broken_by_freezing(named, name_two) == follows_roll

  edit_monk(edit named, "a", it => it.account = none)
  edit_monk(edit unnamed, "a", it => it.account = none)
  expect broken_by_freezing(named, name_two, only_invited: "b") == ""
  expect broken_by_freezing(unnamed, name_two, only_invited: "b") == follows_roll
}

test "an election has three electors, two tellers and a name" {
  rule = "an election has three electors, two tellers and a name"
  var small = proposed(), lay = proposed(), one_teller = proposed()
  for id in ["a", "b", "c"] {
    edit_monk(edit small, id, it => it.particulars.standing = :not_voting)
  }

  expect broken_by_freezing(small, it => it.charter.electors.remove_range(0, 3)) == rule

  for id in ["a", "b", "c", "d", "e"] {
    edit_monk(edit lay, id, it => it.particulars.is_priest = false)
  }

  expect broken_by_freezing(lay, it => it.charter.candidates.clear()) == rule

  if edit one_teller.upcoming is some(upcoming) { upcoming.setup.tellers = ["d"] }
  expect broken_by_freezing(one_teller, it => it.tellers.truncate(1)) == rule
}

test "only an account that's been accepted is frozen" {
  var db = proposed()
  rule = "only an account that's been accepted is frozen"
  edit_monk(edit db, "e", it => it.particulars.is_priest = false)
  expect broken_by_freezing(db, it => it.charter.candidates.truncate(4), only_invited: "e") == rule

  var with_guest = proposed()
  edit_monk(edit with_guest, "a", it => it.particulars.standing = :not_voting)
  expect broken_by_freezing(with_guest, it => _ = it.charter.electors.remove(0), only_invited: "a")
    == follows_roll
  expect broken_by_freezing(with_guest, it => {
    _ = it.charter.electors.remove(0)
    it.charter.candidates[0].account = none
  }, only_invited: "a") == ""
}

test "no two electors share an account or a name" {
  var db = proposed()
  rule = "no two electors share an account or a name"
  expect broken_by_freezing(db, it => it.charter.electors.push(copy it.charter.electors[0])) == rule

  edit_monk(edit db, "a", it => it.account = "b")
  expect broken_by_freezing(db, it => {
    it.charter.electors[0].account = "b"
    it.charter.candidates[0].account = "b"
  }) == rule
}
