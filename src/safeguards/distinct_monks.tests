import ./samples { broken_by, edit_monk, proposed }

test "no two monks share a name or an account" {
  rule = "no two monks share a name or an account"
  expect broken_by(
    "secretary",
    proposed(),
    db => edit_monk(edit db, "a", it => it.particulars.name = "f"),
  ) == ""
  expect broken_by(
    "secretary",
    proposed(),
    db => edit_monk(edit db, "a", it => it.particulars.name = "e"),
  ) == rule
  expect broken_by("secretary", proposed(), db => edit_monk(edit db, "a", it => it.account = "e"))
    == rule
  expect broken_by(
    "secretary",
    proposed(),
    db => for id in ["a", "b"] { edit_monk(edit db, id, it => it.account = none) },
  ) == ""
}
