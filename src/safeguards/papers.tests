import ../charter { Elector }
import ../scrutiny { Carrier, Review, Scrutiny, Stage }
import ../state { LentScreen }
import ./samples {
  at_stage, broken_as, broken_by, close, dissolve, edit_election, edit_scrutiny, fill_urn, first,
  motion_by, name_two, set_motion, set_stage, vote,
}

// "a" and "b" vote before the tellers.
fn with_paper(paper: Paper?, stage: Stage = :open) -> State {
  var sample = at_stage(stage)
  edit_election(edit sample, name_two)
  plan = (sample.elections.get(1) else never).charter.first_plan([])
  sample.scrutinies.put(first, Scrutiny { plan, stage, paper })
  sample
}

fn carrier(account: Str) -> Carrier { Carrier { account, name: account } }

fn paper_for(name: Str, tellers: [Str]) -> Paper {
  Paper {
    id: "1",
    elector: Elector { id: name, name, account: none },
    first: carrier(tellers[0]),
    second: tellers.get(1).map(account => carrier(account)),
  }
}

fn set_paper(edit db: State, paper: Paper?) { edit_scrutiny(edit db, it => it.paper = paper) }

// Casts a ballot that "d" and "e" have carried to this elector, and leaves the urn with these
// totals.
fn carry(edit db: State, name: Str, votes: List<Size> = [1]) {
  ballot = CarriedBallot {
    elector: paper_for(name, ["d"]).elector,
    first: carrier("d"),
    second: carrier("e"),
  }

  edit_scrutiny(edit db, it => it.carried.push(ballot))
  set_paper(edit db, none)
  fill_urn(edit db, votes)
  db.lent_screens.put("d", LentScreen { paper: "1", elector: name, was_cast: true })
}

fn lend_screen(edit db: State, teller: Str = "d") {
  db.lent_screens.put(teller, LentScreen { paper: "1", elector: "a", was_cast: false })
}

fn call_off(edit db: State) {
  set_paper(edit db, none)
  lend_screen(edit db)
}

test "two different tellers sign for a named elector's paper" {
  rule = "two different tellers sign for a named elector's paper"
  (offer, joined) = (paper_for("a", ["d"]), paper_for("a", ["d", "e"]))
  (open, offered, out) = (with_paper(none), with_paper(offer), with_paper(joined))
  unnamed = Paper { ..offer, elector: Elector { id: "c", name: "c", account: "c" } }
  expect broken_by("d", open, db => set_paper(edit db, offer)) == ""
  expect broken_by("e", open, db => set_paper(edit db, offer)) == rule
  expect broken_by("c", open, db => set_paper(edit db, paper_for("a", ["c"]))) == rule
  expect broken_by("d", with_paper(none, stage: :ready), db => set_paper(edit db, offer)) == rule
  for wrong in [unnamed, paper_for("c", ["d"]), copy joined] {
    expect broken_by("d", open, db => set_paper(edit db, wrong)) == rule
  }

  expect broken_by("e", offered, db => set_paper(edit db, joined)) == ""
  expect broken_by("d", offered, db => set_paper(edit db, joined)) == rule
  for second in ["c", "d"] {
    expect broken_by(second, offered, db => set_paper(edit db, paper_for("a", ["d", second])))
      == rule
  }

  for before in [offered, out] {
    expect broken_by("e", before, db => set_paper(edit db, paper_for("b", ["d", "e"]))) == rule
  }
}

test "a carried ballot is cast once, on the paper that's out" {
  (joined, rule) =
    (paper_for("a", ["d", "e"]), "a carried ballot is cast once, on the paper that's out")
  out = with_paper(joined)
  expect broken_by("d", out, db => carry(edit db, "a")) == ""
  expect broken_by("e", out, db => carry(edit db, "a")) == rule
  expect broken_by("d", out, db => carry(edit db, "b")) == rule
  expect broken_by("d", out, db => carry(edit db, "a", votes: [2])).contains("one ballot for each")
  expect broken_by("d", out, db => {
    carry(edit db, "a")
    set_paper(edit db, joined)
  }) == rule

  expect broken_by("d", out, db => {
    carry(edit db, "a")
    vote(edit db, "d", [1])
  }) == rule

  var has_voted = copy out, stands_aside = copy out
  carry(edit has_voted, "a")
  set_paper(edit has_voted, joined)
  edit_scrutiny(edit stands_aside, it => _ = it.plan.voters.remove(0))
  unjoined = with_paper(paper_for("a", ["d"]))
  for before in [
    with_paper(none),
    unjoined,
    with_paper(joined, stage: :ready),
    has_voted,
    stands_aside,
  ] {
    expect broken_by("d", before, db => carry(edit db, "a")) == rule
  }
}

test "a screen stays lent until its teller takes it back" {
  var out = with_paper(paper_for("a", ["d", "e"]))
  rule = "a screen stays lent until its teller takes it back"
  expect broken_by("d", out, db => {
    carry(edit db, "a")
    db.lent_screens.remove("d")
  }) == rule

  carry(edit out, "a")
  expect broken_by("d", out, db => db.lent_screens.remove("d")) == ""
  expect broken_by(each("e", "secretary"), out, db => db.lent_screens.remove("d")) == rule
}

test "only a teller stops a paper that's out" {
  rule = "only a teller stops a paper that's out"
  out = with_paper(paper_for("a", ["d", "e"]))
  expect broken_by("e", out, call_off) == ""
  expect broken_by("secretary", out, call_off) == rule
  expect broken_as(:secretary, "d", out, db => set_stage(edit db, :counting(Review {}))) == rule
}

test "a mark doesn't stop a paper that's out" {
  rule = "only a teller stops a paper that's out"
  paper = paper_for("a", ["d", "e"])
  var out = with_paper(paper)
  carry(edit out, "b")
  for voter in ["c", "d", "e"] { vote(edit out, voter, [1]) }
  set_paper(edit out, paper)

  var marked = copy out
  edit_election(edit marked, it => it.away = [copy paper.elector])
  expect broken_by("d", marked, close) == rule
  for (user, before, broken) in [
    ("e", copy marked, ""),
    ("secretary", marked, rule),
    ("e", out, rule),
  ] {
    expect broken_as(:secretary, user, before, db => {
      edit_election(edit db, it => it.away = [copy paper.elector])
      call_off(edit db)
      close(edit db)
    }) == broken
  }
}

test "however a paper that's out ends, its screen is left lent" {
  rule = "however a paper that's out ends, its screen is left lent"
  (teller, is_dissolved) = (each("d", "e"), each(false, true))
  for (tellers, lent, broken) in [(2, "d", ""), (2, "e", rule), (2, "", rule), (1, "", "")] {
    var before = with_paper(paper_for("a", ["d", "e"][..tellers]))
    set_motion(edit before, motion_by("secretary"))
    expect broken_by(teller, before, db => {
      if is_dissolved { dissolve(edit db) } else { set_paper(edit db, none) }
      if not lent.is_empty() { lend_screen(edit db, teller: lent) }
    }) == broken
  }
}
