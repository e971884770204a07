// These tests break each rule in `State.rules` on purpose. The mutations never do, so nothing else
// would notice if a rule were weakened or removed.
import system { FakeDisk }
import ./charter { charter_of, Elector }
import ./election { Answer, Ending, Motion, RecordedAnswer, Secretary }
import ./roll { day, particulars }
import ./scrutiny { Announcement, CarriedBallot, Carrier, Paper, Review, Stage }

with Fs, Disk, FileInfo, FileControl = FakeDisk.new()

const first = (1, 1)

// Five monks, "a" to "e", are at their first scrutiny. The tellers are "d" and "e".
fn at_stage(stage: Stage) -> State {
  charter = charter_of(["a", "b", "c", "d", "e"])
  var sample = State {}
  sample.scrutinies.put(first, Scrutiny { plan: charter.first_plan([]), stage })
  sample.elections.put(1, Election { tellers: charter.electors[3..], charter })
  sample.minutes.put(first, Minute { at: Moment.epoch(), text: "The rules were frozen." })
  sample
}

// Returns the name of a rule that this edit breaks, or "" if it's allowed.
fn broken_by(user_id: Str, before: State, make_edit: fn(edit State)) -> Text {
  role = if user_id == "secretary" { Role.secretary } else { Role.member }
  broken_as(role, user_id, before, make_edit)
}

fn broken_as(role: Role, user_id: Str, before: State, make_edit: fn(edit State)) -> Text {
  var after = copy before, tx = saved_state.fake_tx(user_id, Moment.epoch(), role.rank())
  make_edit(edit after)
  broken_rule(before, after, edit tx)
}

fn broken_rule(before: State, after: State, edit tx: saved_state.Tx) -> Text {
  saved_state.run_rules(before, after, edit tx)
  if tx.broken_rule is some(rule) { "{rule.text()}" } else { "" }
}

fn edit_scrutiny(edit db: State, change: fn(edit Scrutiny)) {
  _ = db.scrutinies.update(first, change)
}

fn set_stage(edit db: State, stage: Stage) { edit_scrutiny(edit db, it => it.stage = stage) }

fn edit_election(edit db: State, change: fn(edit Election)) { _ = db.elections.update(1, change) }

test "only the secretary can set someone else's name" {
  expect broken_by(each("a", "secretary"), State {}, db => db.names.put("a", "Ann")) == ""
  expect broken_by("b", State {}, db => db.names.put("a", "Ann")).contains("someone else's name")
}

test "only the secretary keeps the roll and enters the rules" {
  monk = Monk { particulars: particulars("Bede") }
  expect broken_by("secretary", State {}, db => db.monks.put("1", monk)) == ""
  expect broken_by("a", State {}, db => db.monks.put("1", monk)).contains("keeps the roll")

  setup = Setup { house: "Jarrow", day: day("2027-03-01"), rules: house_rules.Rules {} }
  expect broken_by("secretary", State {}, db => db.upcoming = Upcoming { setup }) == ""
  expect broken_by("a", State {}, db => db.upcoming = Upcoming { setup })
    .contains("enters the rules")
}

test "frozen rules and names never change" {
  ready = at_stage(:ready)
  rule = "frozen rules and names never change"
  expect broken_by("secretary", ready, db => db.elections.remove(1)) == rule
  expect broken_by(
    "secretary",
    ready,
    db => edit_election(edit db, it => it.charter.rules.basis = :voters),
  ) == rule
  expect broken_by(
    "secretary",
    ready,
    db => edit_election(edit db, it => it.charter.electors.truncate(3)),
  ) == rule
}

// Puts "a" to "e" on the roll, and proposes "d" and "e" as tellers. They're all of an age.
fn propose(edit db: State) {
  for name in ["a", "b", "c", "d", "e"] {
    db.monks.put(name, Monk { particulars: particulars(name), account: Text(name) })
  }

  rules = house_rules.Rules {}
  db.upcoming = Upcoming {
    setup: Setup { house: "Wearmouth", day: day("2027-03-01"), rules, tellers: ["d", "e"] },
  }
}

fn proposed() -> State {
  var db = State {}
  propose(edit db)
  db
}

// Makes an account for each name that these tests use, and returns their ids.
fn add_accounts(edit tx: saved_state.Tx, only_invited: Str) -> Map<Text, Text> {
  var ids = Map<Text, Text>()
  with saved_state.Store = database.open_in("/{tx.new_id()}", store_options) {
    chosen = members.hash_password("a-password", database)
    for name in ["a", "b", "c", "d", "e", "secretary"] {
      password = if name == only_invited { members.no_password() } else { copy chosen }
      ids[name] = members.add_account(edit tx, "{name}@example.com", password, database).id
    }
  }

  ids
}

// Freezes the election that `propose` asks for, after making this change to it. The rules ask the
// store about its accounts, so each is given the id of a real one.
fn broken_by_freezing(
  db: State,
  change: fn(edit Election),
  id: Int = 1,
  only_invited: Str = "",
) -> Text {
  var tx = saved_state.fake_tx("secretary", Moment.epoch(), Role.secretary.rank())
  ids = add_accounts(edit tx, only_invited)
  var before = copy db, frozen = at_stage(:ready).elections.get(1) else never
  change(edit frozen)
  for monk_id in db.monks.all().keys() {
    edit_monk(edit before, monk_id, it => it.account = it.account.map(name => copy ids[name]))
  }

  for edit it in frozen.tellers { it.account = it.account.map(name => copy ids[name]) }
  for edit it in frozen.charter.electors { it.account = it.account.map(name => copy ids[name]) }
  for edit it in frozen.charter.candidates { it.account = it.account.map(name => copy ids[name]) }

  var after = copy before
  after.scrutinies.put((id, 1), Scrutiny { plan: frozen.charter.first_plan([]) })
  after.elections.put(id, frozen)
  broken_rule(before, after, edit tx)
}

fn edit_monk(edit db: State, id: Str, change: fn(edit Monk)) { _ = db.monks.update(id, change) }

const follows_roll = "an election is drawn from the roll and the proposed rules"

test "an election is frozen with the rules and the tellers that were proposed" {
  var db = proposed()
  expect broken_by_freezing(db, _ => {}) == ""
  expect broken_by_freezing(db, it => it.charter.rules.basis = :voters) == follows_roll
  expect broken_by_freezing(db, it => it.charter.day = day("2027-03-02")) == follows_roll
  expect broken_by_freezing(db, it => it.charter.house = "Jarrow") == follows_roll
  expect broken_by_freezing(db, it => it.tellers = it.charter.electors[2..]) == follows_roll
  expect broken_by_freezing(db, it => it.tellers.truncate(1)) == follows_roll
  db.upcoming = none
  expect broken_by_freezing(db, _ => {}) == follows_roll
}

test "an election is frozen with the roll's electors and eligible names, and no others" {
  var db = proposed()
  expect broken_by_freezing(db, it => _ = it.charter.electors.remove(0)) == follows_roll
  expect broken_by_freezing(db, it => it.charter.electors[0].account = "secretary") == follows_roll
  expect broken_by_freezing(db, it => it.charter.electors[0].name = "b") == follows_roll
  expect broken_by_freezing(db, it => it.charter.candidates.truncate(4)) == follows_roll
  expect broken_by_freezing(db, it => it.charter.candidates[0].account = none) == follows_roll
  expect broken_by_freezing(db, it => it.charter.candidates[0].name = "b") == follows_roll

  edit_monk(edit db, "a", it => it.particulars.standing = :not_voting)
  expect broken_by_freezing(db, _ => {}) == follows_roll
  expect broken_by_freezing(db, it => _ = it.charter.electors.remove(0)) == ""

  var with_lay_brother = proposed()
  edit_monk(edit with_lay_brother, "e", it => it.particulars.is_priest = false)
  expect broken_by_freezing(with_lay_brother, _ => {}) == follows_roll
  expect broken_by_freezing(with_lay_brother, it => it.charter.candidates.truncate(4)) == ""
}

test "an election is frozen with its names in order of seniority" {
  var db = proposed()
  expect broken_by_freezing(db, it => it.charter.candidates.swap(0, 1)) == follows_roll

  edit_monk(edit db, "b", it => it.particulars.born = day("1969-12-31"))
  expect broken_by_freezing(db, _ => {}) == follows_roll
  expect broken_by_freezing(db, it => it.charter.candidates.swap(0, 1)) == ""

  edit_monk(edit db, "a", it => it.particulars.professed = day("1999-12-31"))
  expect broken_by_freezing(db, _ => {}) == ""
}

test "an election has three electors, two tellers and a name" {
  rule = "an election has three electors, two tellers and a name"
  var small = proposed(), lay = proposed(), one_teller = proposed()
  for id in ["a", "b", "c"] {
    edit_monk(edit small, id, it => it.particulars.standing = :not_voting)
  }

  expect broken_by_freezing(small, it => it.charter.electors.remove_range(0, 3)) == rule

  for id in ["a", "b", "c", "d", "e"] {
    edit_monk(edit lay, id, it => it.particulars.is_priest = false)
  }

  expect broken_by_freezing(lay, it => it.charter.candidates.clear()) == rule

  if edit one_teller.upcoming is some(upcoming) { upcoming.setup.tellers = ["d"] }
  expect broken_by_freezing(one_teller, it => it.tellers.truncate(1)) == rule
}

test "no two monks share a name or an account" {
  rule = "no two monks share a name or an account"
  expect broken_by(
    "secretary",
    proposed(),
    db => edit_monk(edit db, "a", it => it.particulars.name = "f"),
  ) == ""
  expect broken_by(
    "secretary",
    proposed(),
    db => edit_monk(edit db, "a", it => it.particulars.name = "e"),
  ) == rule
  expect broken_by("secretary", proposed(), db => edit_monk(edit db, "a", it => it.account = "e"))
    == rule
  expect broken_by(
    "secretary",
    proposed(),
    db => for id in ["a", "b"] { edit_monk(edit db, id, it => it.account = none) },
  ) == ""
}

test "no two electors share an account or a name" {
  var db = proposed()
  rule = "no two electors share an account or a name"
  expect broken_by_freezing(db, it => it.charter.electors.push(copy it.charter.electors[0])) == rule

  edit_monk(edit db, "a", it => it.account = "b")
  expect broken_by_freezing(db, it => {
    it.charter.electors[0].account = "b"
    it.charter.candidates[0].account = "b"
  }) == rule
}

test "only an account that's been accepted is frozen" {
  var db = proposed()
  rule = "only an account that's been accepted is frozen"
  edit_monk(edit db, "e", it => it.particulars.is_priest = false)
  expect broken_by_freezing(db, it => it.charter.candidates.truncate(4), only_invited: "e") == rule

  var with_guest = proposed()
  edit_monk(edit with_guest, "a", it => it.particulars.standing = :not_voting)
  expect broken_by_freezing(with_guest, it => _ = it.charter.electors.remove(0), only_invited: "a")
    == follows_roll
  expect broken_by_freezing(with_guest, it => {
    _ = it.charter.electors.remove(0)
    it.charter.candidates[0].account = none
  }, only_invited: "a") == ""
}

// Has "a" and "b" vote before the tellers.
fn name_two(edit held: Election) {
  for i in 0..2 {
    held.charter.electors[i].account = none
    held.charter.candidates[i].account = none
  }
}

test "an elector is frozen with no account only if he was named, and has accepted none" {
  var named = proposed(), unnamed = proposed()
  if edit named.upcoming is some(upcoming) { upcoming.setup.before_tellers = ["a", "b"] }
  expect broken_by_freezing(named, _ => {}) == follows_roll
  expect broken_by_freezing(named, name_two) == follows_roll

  edit_monk(edit named, "a", it => it.account = none)
  edit_monk(edit unnamed, "a", it => it.account = none)
  expect broken_by_freezing(named, name_two, only_invited: "b") == ""
  expect broken_by_freezing(unnamed, name_two, only_invited: "b") == follows_roll
}

test "no teller votes before the tellers" {
  var open = at_stage(:open)
  edit_election(edit open, name_two)
  named = Elector { id: "a", name: "a", account: none }
  expect broken_by("secretary", open, db => edit_election(edit db, it => it.tellers.push(named)))
    == "no teller votes before the tellers"
}

test "only one election is under way" {
  var db = at_stage(:open)
  propose(edit db)
  rule = "only one election is under way"
  expect broken_by_freezing(db, _ => {}, id: 2) == rule

  end_with(edit db, :all_declined)
  expect broken_by_freezing(db, _ => {}, id: 2) == ""
  expect broken_by_freezing(db, _ => {}, id: each(0, 3)) == rule
}

test "tellers are electors, and are never removed" {
  (open, rule) = (at_stage(:open), "tellers are electors, and are never removed")
  elector = Elector { id: "a", name: "a", account: "a" }
  impostor = Elector { ..elector, account: "secretary" }
  expect broken_by("secretary", open, db => edit_election(edit db, it => it.tellers.push(elector)))
    == ""
  expect broken_by("secretary", open, db => edit_election(edit db, it => it.tellers.push(impostor)))
    == rule
  expect broken_by("secretary", open, db => edit_election(edit db, it => it.tellers.truncate(1)))
    == rule
  expect broken_by("secretary", open, db => edit_election(edit db, it => it.tellers[0] = elector))
    == rule
}

test "each scrutiny follows from the frozen rules" {
  aside = at_stage(:set_aside)
  again = Scrutiny { plan: (aside.scrutinies.get(first) else never).plan }
  easier = Scrutiny { plan: charter.Plan { ..again.plan, majority: :most_votes } }
  rule = "each scrutiny follows from the frozen rules"
  expect broken_by("d", aside, db => db.scrutinies.put((1, 2), again)) == ""
  expect broken_by("d", aside, db => db.scrutinies.put((1, 2), easier)) == rule
  expect broken_by("d", aside, db => db.scrutinies.put((1, 2), Scrutiny { ..again, stage: :open }))
    == rule
  expect broken_by("d", aside, db => db.scrutinies.put(each((1, 3), (2, 1), (1, 0)), again)) == rule
  expect broken_by("d", at_stage(:open), db => db.scrutinies.put((1, 2), again)) == rule
  expect broken_by("secretary", at_stage(:ready), db => db.scrutinies.put(first, easier)) == rule
  expect broken_by("secretary", at_stage(:ready), db => db.scrutinies.remove(first)) == rule
}

test "a scrutiny never goes back" {
  closed = at_stage(each(Stage.counting(Review {}), Stage.set_aside))
  expect broken_by("secretary", closed, db => set_stage(edit db, :open))
    == "a scrutiny never goes back"
}

// Marks someone as having voted, and leaves the urn with these totals.
fn vote(edit db: State, voter: Str, votes: List<Size>) {
  edit_scrutiny(edit db, it => it.voted.push(voter))
  fill_urn(edit db, votes)
}

fn fill_urn(edit db: State, votes: List<Size>) {
  db.urns.put(first, Private(urn_owner, Tally { votes }))
}

test "an elector votes once, in person, while the scrutiny is open" {
  var open = at_stage(:open)
  rule = "an elector votes once, in person, while the scrutiny is open"
  expect broken_by("a", open, db => vote(edit db, "a", [0, 1])) == ""
  expect broken_by("b", open, db => vote(edit db, "a", [0, 1])) == rule
  expect broken_by("secretary", open, db => vote(edit db, "secretary", [0, 1])) == rule
  expect broken_by("a", at_stage(:ready), db => vote(edit db, "a", [0, 1])) == rule

  vote(edit open, "a", [0, 1])
  expect broken_by("a", open, db => vote(edit db, "a", [0, 2])) == rule
  expect broken_by("a", open, db => edit_scrutiny(edit db, it => it.voted.clear())) == rule
}

test "the urn has one ballot for each who has voted" {
  var open = at_stage(:open)
  rule = "the urn has one ballot for each who has voted"
  expect broken_by("a", open, db => vote(edit db, "a", [0, 2])) == rule

  vote(edit open, "a", [0, 1])
  expect broken_by("b", open, db => vote(edit db, "b", [1, 1])) == ""
  expect broken_by("b", open, db => vote(edit db, "b", [2, 0])) == rule
  expect broken_by("b", open, db => edit_scrutiny(edit db, it => it.voted.push("b"))) == rule
  expect broken_by("secretary", open, db => fill_urn(edit db, [1, 0])) == rule
  expect broken_by("secretary", open, db => db.urns.remove(first)) == rule
}

test "a scrutiny closes only with its quorum" {
  var open = at_stage(:open)
  for voter in ["a", "b", "c"] { vote(edit open, voter, [1]) }
  expect broken_by("secretary", open, db => set_stage(edit db, :counting(Review {})))
    == "a scrutiny closes only with its quorum"
  vote(edit open, "d", [1])
  expect broken_by("secretary", open, db => set_stage(edit db, :counting(Review {}))) == ""
}

const b_wins: List<Size> = [1, 4, 0, 0, 0]

fn being_counted(review: Review) -> State {
  var sample = at_stage(:counting(review))
  fill_urn(edit sample, b_wins)
  sample
}

fn announce(edit db: State, second_teller: Str, votes: List<Size> = b_wins, winner: Size? = 1) {
  set_stage(edit db, :announced(Announcement {
    tally: Tally { votes },
    winner,
    first_teller: "d",
    second_teller,
  }))
}

test "it takes two different tellers to settle a count" {
  (fresh, split) =
    (being_counted(Review {}), being_counted(Review { confirmed_by: "d", objected_by: "e" }))
  rule = "it takes two different tellers to settle a count"
  expect broken_by("e", split, db => announce(edit db, "e")) == ""
  expect broken_by("e", fresh, db => announce(edit db, "e")) == rule
  expect broken_by("d", split, db => announce(edit db, "e")) == rule
  expect broken_by("a", split, db => announce(edit db, "a")) == rule

  expect broken_by("d", split, db => hold_again(edit db)) == ""
  expect broken_by("e", each(fresh, split), db => hold_again(edit db)) == rule
}

fn hold_again(edit db: State) {
  set_stage(edit db, :set_aside)
  db.scrutinies.put((1, 2), Scrutiny { plan: (db.scrutinies.get(first) else never).plan })
}

test "voting goes on while there's no abbot, and a name is left" {
  var split = being_counted(Review { confirmed_by: "d", objected_by: "e" })
  rule = "voting goes on while there's no abbot, and a name is left"
  expect broken_by("d", split, db => set_stage(edit db, :set_aside)) == rule

  scattered: List<Size> = [1, 1, 1, 1, 1]
  fill_urn(edit split, scattered)
  expect broken_by("e", split, db => announce(edit db, "e", votes: scattered, winner: none)) == rule

  announce(edit split, "e")
  expect broken_by("b", split, db => end_with(edit db, :all_declined)) == rule
  edit_scrutiny(edit split, it => it.plan.declined = ["a", "c", "d", "e"])
  expect broken_by("b", split, db => end_with(edit db, :all_declined)) == ""
}

test "a teller signs only for himself" {
  (fresh, signed) = (being_counted(Review {}), Review { confirmed_by: "d" })
  expect broken_by("d", fresh, db => set_stage(edit db, :counting(signed))) == ""
  expect broken_by("e", fresh, db => set_stage(edit db, :counting(signed)))
    .contains("two different")
  expect broken_by("e", being_counted(signed), db => set_stage(edit db, :counting(Review {})))
    .contains("two different")
}

test "what's announced is the urn's count, and its winner" {
  signed = being_counted(Review { confirmed_by: "d" })
  rule = "what's announced is the urn's count, and its winner"
  expect broken_by("e", signed, db => announce(edit db, "e", votes: [0, 5, 0, 0, 0])) == rule
  expect broken_by("e", signed, db => announce(edit db, "e", winner: each<Size?>(0, none))) == rule
}

test "only the secretary presides" {
  (ready, rule) = (at_stage(:ready), "only the secretary presides")
  expect broken_by("secretary", ready, db => set_stage(edit db, :open)) == ""
  expect broken_by("a", ready, db => set_stage(edit db, :open)) == rule
  expect broken_by("a", ready, db => edit_election(edit db, it => it.tellers.clear())) == rule
  expect broken_by("a", ready, db => db.elections.put(2, ready.elections.get(1) else never)) == rule

  var open = at_stage(:open)
  for voter in ["a", "b", "c", "d"] { vote(edit open, voter, [1]) }
  expect broken_by("a", open, db => set_stage(edit db, :counting(Review {}))) == rule
}

fn end_with(edit db: State, ending: Ending) { edit_election(edit db, it => it.ending = ending) }

fn motion_by(account: Str) -> Motion {
  Motion { id: "1", by: Secretary { account, name: account }, reason: "We're stuck." }
}

fn set_motion(edit db: State, motion: Motion?) { edit_election(edit db, it => it.motion = motion) }

fn dissolve(edit db: State, reason: Str = "We're stuck.") {
  set_motion(edit db, none)
  end_with(edit db, :dissolved(reason))
}

test "once voting has begun, a secretary and another teller dissolve" {
  rule = "once voting has begun, a secretary and another teller dissolve"
  expect broken_by("secretary", at_stage(:ready), db => dissolve(edit db)) == ""
  expect broken_by(each("a", "d"), at_stage(:ready), db => dissolve(edit db)) == rule

  var begun = at_stage(each(Stage.open, Stage.counting(Review {}), Stage.set_aside))
  expect broken_as(:secretary, "d", begun, db => dissolve(edit db)) == rule

  set_motion(edit begun, motion_by("d"))
  expect broken_by("e", begun, db => dissolve(edit db)) == ""
  expect broken_by("e", begun, db => dissolve(edit db, reason: "He isn't fit.")) == rule
  for signer in ["a", "d", "secretary"] {
    expect broken_as(:secretary, signer, begun, db => dissolve(edit db)) == rule
  }
}

test "a proposal to dissolve is a secretary's own, one at a time" {
  var open = at_stage(:open)
  (own, rule) =
    (motion_by("secretary"), "a proposal to dissolve is a secretary's own, one at a time")
  expect broken_by("secretary", open, db => set_motion(edit db, own)) == ""
  expect broken_by("secretary", open, db => set_motion(edit db, motion_by("a"))) == rule
  expect broken_by("a", open, db => set_motion(edit db, motion_by("a"))) == rule
  expect broken_by_freezing(proposed(), it => it.motion = motion_by("a")) == rule

  set_motion(edit open, own)
  expect broken_by("secretary", open, db => set_motion(edit db, none)) == ""
  expect broken_by("secretary", open, db => set_motion(edit db, Motion { ..own, reason: "No." }))
    == rule
}

test "a proposal to dissolve lapses with a result" {
  var split = being_counted(Review { confirmed_by: "d", objected_by: "e" })
  rule = "a proposal to dissolve lapses with a result"
  set_motion(edit split, motion_by("secretary"))
  expect broken_by("e", split, db => announce(edit db, "e")) == rule
  expect broken_by("d", split, db => hold_again(edit db)) == rule
  expect broken_by("d", split, db => {
    hold_again(edit db)
    set_motion(edit db, none)
  }) == ""

  announce(edit split, "e")
  expect broken_by("b", split, db => end_with(edit db, :accepted("b"))) == rule
  expect broken_by("b", split, db => go_on_without_b(edit db)) == rule
}

fn go_on_without_b(edit db: State) {
  plan = (db.elections.get(1) else never).charter.first_plan(["b"])
  db.scrutinies.put((1, 2), Scrutiny { plan })
}

test "the one elected answers for himself" {
  var won = being_counted(Review {})
  announce(edit won, "e")
  rule = "the one elected answers for himself, or two do"
  expect broken_by("b", won, db => end_with(edit db, :accepted("b"))) == ""
  expect broken_by("b", won, db => end_with(edit db, :accepted("a"))) == rule
  expect broken_by("secretary", won, db => end_with(edit db, :accepted("b"))) == rule
  expect broken_by("b", at_stage(:open), db => end_with(edit db, :accepted("b"))) == rule

  expect broken_by("b", won, db => go_on_without_b(edit db)) == ""
  expect broken_by("secretary", won, db => go_on_without_b(edit db)) == rule
}

// "b" has been elected, and had no account at the freezing.
fn won_by_stranger() -> State {
  var won = being_counted(Review {})
  announce(edit won, "e")
  edit_scrutiny(edit won, it => it.plan.field[1].account = none)
  won
}

fn record_as(edit db: State, account: Str, answer: Answer, scrutiny: Int = 1) {
  by = Secretary { account, name: account }
  edit_election(edit db, it => it.recorded = RecordedAnswer { id: "1", by, scrutiny, answer })
}

fn give_answer(edit db: State, answer: Answer) {
  if answer is :accepted { end_with(edit db, :accepted("b")) } else { go_on_without_b(edit db) }
}

test "an answer in another's name takes a secretary and another teller" {
  var won = won_by_stranger()
  (answer, other) = each((Answer.accepted, Answer.declined), (Answer.declined, Answer.accepted))
  rule = "the one elected answers for himself, or two do"
  expect broken_as(:secretary, "d", won, db => give_answer(edit db, answer)) == rule

  record_as(edit won, "d", answer)
  expect broken_by("e", won, db => give_answer(edit db, answer)) == ""
  expect broken_by("e", won, db => give_answer(edit db, other)) == rule
  for signer in ["b", "d", "secretary"] {
    expect broken_as(:secretary, signer, won, db => give_answer(edit db, answer)) == rule
  }

  record_as(edit won, "d", answer, scrutiny: 2)
  expect broken_by("e", won, db => give_answer(edit db, answer)) == rule
}

test "a recorded answer is a secretary's own, one at a time" {
  var won = won_by_stranger(), won_by_brother = being_counted(Review {})
  announce(edit won_by_brother, "e")
  rule = "a recorded answer is a secretary's own, one at a time"
  expect broken_by("secretary", won, db => record_as(edit db, "secretary", :declined)) == ""
  expect broken_by(each("secretary", "a"), won, db => record_as(edit db, "a", :declined)) == rule
  for before in [won_by_brother, at_stage(:open)] {
    expect broken_by("secretary", before, db => record_as(edit db, "secretary", :declined)) == rule
  }

  record_as(edit won, "secretary", :accepted)
  expect broken_by("secretary", won, db => record_as(edit db, "secretary", :declined)) == rule
}

// "a" and "b" vote before the tellers.
fn with_paper(paper: Paper?, stage: Stage = :open) -> State {
  var sample = at_stage(stage)
  edit_election(edit sample, name_two)
  plan = (sample.elections.get(1) else never).charter.first_plan([])
  sample.scrutinies.put(first, Scrutiny { plan, stage, paper })
  sample
}

fn carrier(account: Str) -> Carrier { Carrier { account, name: account } }

fn paper_for(name: Str, tellers: [Str]) -> Paper {
  Paper {
    id: "1",
    elector: Elector { id: name, name, account: none },
    first: carrier(tellers[0]),
    second: tellers.get(1).map(account => carrier(account)),
  }
}

fn set_paper(edit db: State, paper: Paper?) { edit_scrutiny(edit db, it => it.paper = paper) }

test "two different tellers sign for a named elector's paper" {
  rule = "two different tellers sign for a named elector's paper"
  (offer, joined) = (paper_for("a", ["d"]), paper_for("a", ["d", "e"]))
  (open, offered, out) = (with_paper(none), with_paper(offer), with_paper(joined))
  unnamed = Paper { ..offer, elector: Elector { id: "c", name: "c", account: "c" } }
  expect broken_by("d", open, db => set_paper(edit db, offer)) == ""
  expect broken_by("e", open, db => set_paper(edit db, offer)) == rule
  expect broken_by("c", open, db => set_paper(edit db, paper_for("a", ["c"]))) == rule
  expect broken_by("d", with_paper(none, stage: :ready), db => set_paper(edit db, offer)) == rule
  for wrong in [unnamed, paper_for("c", ["d"]), copy joined] {
    expect broken_by("d", open, db => set_paper(edit db, wrong)) == rule
  }

  expect broken_by("e", offered, db => set_paper(edit db, joined)) == ""
  expect broken_by("d", offered, db => set_paper(edit db, joined)) == rule
  for second in ["c", "d"] {
    expect broken_by(second, offered, db => set_paper(edit db, paper_for("a", ["d", second])))
      == rule
  }

  for before in [offered, out] {
    expect broken_by("e", before, db => set_paper(edit db, paper_for("b", ["d", "e"]))) == rule
  }
}

// Casts a ballot that "d" and "e" have carried to this elector, and leaves the urn with these
// totals.
fn carry(edit db: State, name: Str, votes: List<Size> = [1]) {
  ballot = CarriedBallot {
    elector: paper_for(name, ["d"]).elector,
    first: carrier("d"),
    second: carrier("e"),
  }

  edit_scrutiny(edit db, it => it.carried.push(ballot))
  set_paper(edit db, none)
  fill_urn(edit db, votes)
  db.lent_screens.put("d", LentScreen { paper: "1", elector: name, was_cast: true })
}

test "a carried ballot is cast once, on the paper that's out" {
  (joined, rule) =
    (paper_for("a", ["d", "e"]), "a carried ballot is cast once, on the paper that's out")
  out = with_paper(joined)
  expect broken_by("d", out, db => carry(edit db, "a")) == ""
  expect broken_by("e", out, db => carry(edit db, "a")) == rule
  expect broken_by("d", out, db => carry(edit db, "b")) == rule
  expect broken_by("d", out, db => carry(edit db, "a", votes: [2])).contains("one ballot for each")
  expect broken_by("d", out, db => {
    carry(edit db, "a")
    set_paper(edit db, joined)
  }) == rule

  expect broken_by("d", out, db => {
    carry(edit db, "a")
    vote(edit db, "d", [1])
  }) == rule

  var has_voted = copy out, stands_aside = copy out
  carry(edit has_voted, "a")
  set_paper(edit has_voted, joined)
  edit_scrutiny(edit stands_aside, it => _ = it.plan.voters.remove(0))
  unjoined = with_paper(paper_for("a", ["d"]))
  for before in [
    with_paper(none),
    unjoined,
    with_paper(joined, stage: :ready),
    has_voted,
    stands_aside,
  ] {
    expect broken_by("d", before, db => carry(edit db, "a")) == rule
  }
}

test "a screen stays lent until its teller takes it back" {
  var out = with_paper(paper_for("a", ["d", "e"]))
  rule = "a screen stays lent until its teller takes it back"
  expect broken_by("d", out, db => {
    carry(edit db, "a")
    db.lent_screens.remove("d")
  }) == rule

  carry(edit out, "a")
  expect broken_by("d", out, db => db.lent_screens.remove("d")) == ""
  expect broken_by(each("e", "secretary"), out, db => db.lent_screens.remove("d")) == rule
}

fn lend_screen(edit db: State, teller: Str = "d") {
  db.lent_screens.put(teller, LentScreen { paper: "1", elector: "a", was_cast: false })
}

fn call_off(edit db: State) {
  set_paper(edit db, none)
  lend_screen(edit db)
}

test "however a paper that's out ends, its screen is left lent" {
  rule = "however a paper that's out ends, its screen is left lent"
  (teller, is_dissolved) = (each("d", "e"), each(false, true))
  for (tellers, lent, broken) in [(2, "d", ""), (2, "e", rule), (2, "", rule), (1, "", "")] {
    var before = with_paper(paper_for("a", ["d", "e"][..tellers]))
    set_motion(edit before, motion_by("secretary"))
    expect broken_by(teller, before, db => {
      if is_dissolved { dissolve(edit db) } else { set_paper(edit db, none) }
      if not lent.is_empty() { lend_screen(edit db, teller: lent) }
    }) == broken
  }
}

test "only a teller stops a paper that's out" {
  rule = "only a teller stops a paper that's out"
  out = with_paper(paper_for("a", ["d", "e"]))
  expect broken_by("e", out, call_off) == ""
  expect broken_by("secretary", out, call_off) == rule
  expect broken_as(:secretary, "d", out, db => set_stage(edit db, :counting(Review {}))) == rule
}

fn elector(name: Str) -> Elector { Elector { id: name, name, account: Text(name) } }

fn set_away(edit db: State, names: [Str]) {
  edit_election(edit db, it => it.away = names.map(name => elector(name)))
}

test "only the secretary marks an elector away or back" {
  var open = at_stage(:open)
  rule = "only the secretary marks an elector away or back"
  expect broken_by("secretary", open, db => set_away(edit db, ["a"])) == ""
  expect broken_by("secretary", open, db => set_away(edit db, ["z"])) == rule
  expect broken_by("a", open, db => set_away(edit db, ["a"])) == rule
  expect broken_by_freezing(proposed(), it => it.away.push(it.tellers[0])) == rule

  set_away(edit open, ["a", "b"])
  expect broken_by("secretary", open, db => set_away(edit db, [])) == ""
  expect broken_by("a", open, db => set_away(edit db, ["b"])) == rule
  for (left, broken) in [("b", ""), ("a", rule)] {
    expect broken_by("a", open, db => {
      vote(edit db, "a", [1])
      set_away(edit db, [left])
    }) == broken
  }
}

fn close(edit db: State) {
  marked = copy (db.elections.get(1) else never).away
  edit_scrutiny(edit db, it => {
    it.stage = :counting(Review {})
    it.away = marked.filter(monk => not it.has_vote_of(monk))
  })
}

test "who was away is fixed when a scrutiny closes" {
  var open = at_stage(:open)
  rule = "who was away is fixed when a scrutiny closes"
  for voter in ["a", "b", "c", "d"] { vote(edit open, voter, [1]) }
  set_away(edit open, ["d", "e"])
  expect broken_by("secretary", open, close) == ""
  expect broken_by("secretary", open, db => set_stage(edit db, :counting(Review {}))) == rule
  expect broken_by("secretary", open, db => {
    close(edit db)
    edit_scrutiny(edit db, it => it.away.insert(0, elector("d")))
  }) == rule

  var closed = copy open
  close(edit closed)
  for before in [open, closed] {
    expect broken_as(:secretary, "d", before, db => {
      edit_scrutiny(edit db, it => it.away = [elector("a")])
    }) == rule
  }
}

test "an elector's act closes a scrutiny only with its quorum, and only if the rest are away" {
  var open = at_stage(:open)
  for voter in ["a", "b", "c"] { vote(edit open, voter, [1]) }
  set_away(edit open, ["d", "e"])
  expect broken_by("a", open, close) == "a scrutiny closes only with its quorum"
  vote(edit open, "d", [1])
  expect broken_by("a", open, close) == ""
  set_away(edit open, ["d"])
  expect broken_by("a", open, close) == "only the secretary presides"
}

test "a mark doesn't stop a paper that's out" {
  rule = "only a teller stops a paper that's out"
  paper = paper_for("a", ["d", "e"])
  var out = with_paper(paper)
  carry(edit out, "b")
  for voter in ["c", "d", "e"] { vote(edit out, voter, [1]) }
  set_paper(edit out, paper)

  var marked = copy out
  edit_election(edit marked, it => it.away = [copy paper.elector])
  expect broken_by("d", marked, close) == rule
  for (user, before, broken) in [
    ("e", copy marked, ""),
    ("secretary", marked, rule),
    ("e", out, rule),
  ] {
    expect broken_as(:secretary, user, before, db => {
      edit_election(edit db, it => it.away = [copy paper.elector])
      call_off(edit db)
      close(edit db)
    }) == broken
  }
}

test "an election that has ended never changes" {
  var ended = at_stage(:open)
  end_with(edit ended, :dissolved("The notice was late."))
  rule = "an election that has ended never changes"
  expect broken_by("a", ended, db => vote(edit db, "a", [0, 1])) == rule
  expect broken_by("secretary", ended, db => edit_election(edit db, it => it.ending = none)) == rule

  afterthought = Minute { at: Moment.epoch(), text: "Bede accepted." }
  expect broken_by("secretary", ended, db => db.minutes.put((1, 2), afterthought)) == rule
}

test "a line of the minutes never changes" {
  expect broken_by("secretary", at_stage(:open), db => db.minutes.remove(first))
    == "a line of the minutes never changes"
}
