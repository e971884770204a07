// What the tests in this folder share. They break each rule in `State.rules` on purpose. The
// mutations never do, so nothing else would notice if a rule were weakened or removed.
import server/members
import server/private_rows { Private }
import server/saved_state
import ../../share/house_rules { Rules, Setup }
import ../charter { charter_of, Elector }
import ../election { Election, Ending, Motion, Secretary }
import ../roles { Role }
import ../roll { day, particulars }
import ../scrutiny { Announcement, Review, Scrutiny, Stage }
import ../state { database, Minute, Monk, State, store_options, Upcoming, urn_owner }
import ../tally { Tally }

// ## Trying a change

// Returns the name of a rule that this edit breaks, or "" if it's allowed.
pub fn broken_by(user_id: Str, before: State, make_edit: fn(edit State)) -> Text {
  role = if user_id == "secretary" { Role.secretary } else { Role.member }
  broken_as(role, user_id, before, make_edit)
}

pub fn broken_as(role: Role, user_id: Str, before: State, make_edit: fn(edit State)) -> Text {
  var after = copy before, tx = saved_state.fake_tx(user_id, Moment.epoch(), role.rank())
  make_edit(edit after)
  broken_rule(before, after, edit tx)
}

fn broken_rule(before: State, after: State, edit tx: saved_state.Tx) -> Text {
  saved_state.run_rules(before, after, edit tx)
  if tx.broken_rule is some(rule) { "{rule.text()}" } else { "" }
}

// Freezes the election that `propose` asks for, after making this change to it. The rules ask the
// store about its accounts, so each is given the id of a real one.
pub fn broken_by_freezing(
  db: State,
  change: fn(edit Election),
  id: Int = 1,
  only_invited: Str = "",
) -> Text {
  var tx = saved_state.fake_tx("secretary", Moment.epoch(), Role.secretary.rank())
  ids = add_accounts(edit tx, only_invited)
  var before = copy db, frozen = at_stage(:ready).elections.get(1) else never
  change(edit frozen)
  for monk_id in db.monks.all().keys() {
    edit_monk(edit before, monk_id, it => it.account = it.account.map(name => copy ids[name]))
  }

  for edit it in frozen.tellers { it.account = it.account.map(name => copy ids[name]) }
  for edit it in frozen.charter.electors { it.account = it.account.map(name => copy ids[name]) }
  for edit it in frozen.charter.candidates { it.account = it.account.map(name => copy ids[name]) }

  var after = copy before
  after.scrutinies.put((id, 1), Scrutiny { plan: frozen.charter.first_plan([]) })
  after.elections.put(id, frozen)
  broken_rule(before, after, edit tx)
}

// Makes an account for each name that these tests use, and returns their ids.
fn add_accounts(edit tx: saved_state.Tx, only_invited: Str) -> Map<Text, Text> {
  var ids = Map<Text, Text>()
  with saved_state.Store = database.open_in("/{tx.new_id()}", store_options) {
    chosen = members.hash_password("a-password", database)
    for name in ["a", "b", "c", "d", "e", "secretary"] {
      password = if name == only_invited { members.no_password() } else { copy chosen }
      ids[name] = members.add_account(edit tx, "{name}@example.com", password, database).id
    }
  }

  ids
}

// ## States to start from

pub const first = (1, 1)

// Five monks, "a" to "e", are at their first scrutiny. The tellers are "d" and "e".
pub fn at_stage(stage: Stage) -> State {
  charter = charter_of(["a", "b", "c", "d", "e"])
  var sample = State {}
  sample.scrutinies.put(first, Scrutiny { plan: charter.first_plan([]), stage })
  sample.elections.put(1, Election { tellers: charter.electors[3..], charter })
  sample.minutes.put(first, Minute { at: Moment.epoch(), text: "The rules were frozen." })
  sample
}

pub fn proposed() -> State {
  var db = State {}
  propose(edit db)
  db
}

const b_wins: List<Size> = [1, 4, 0, 0, 0]

pub fn being_counted(review: Review) -> State {
  var sample = at_stage(:counting(review))
  fill_urn(edit sample, b_wins)
  sample
}

// ## Changes to make

pub fn edit_scrutiny(edit db: State, change: fn(edit Scrutiny)) {
  _ = db.scrutinies.update(first, change)
}

pub fn set_stage(edit db: State, stage: Stage) { edit_scrutiny(edit db, it => it.stage = stage) }

pub fn edit_election(edit db: State, change: fn(edit Election)) {
  _ = db.elections.update(1, change)
}

// Puts "a" to "e" on the roll, and proposes "d" and "e" as tellers. They're all of an age.
pub fn propose(edit db: State) {
  for name in ["a", "b", "c", "d", "e"] {
    db.monks.put(name, Monk { particulars: particulars(name), account: Text(name) })
  }

  rules = Rules {}
  db.upcoming = Upcoming {
    setup: Setup { house: "Wearmouth", day: day("2027-03-01"), rules, tellers: ["d", "e"] },
  }
}

pub fn edit_monk(edit db: State, id: Str, change: fn(edit Monk)) { _ = db.monks.update(id, change) }

// Has "a" and "b" vote before the tellers.
pub fn name_two(edit held: Election) {
  for i in 0..2 {
    held.charter.electors[i].account = none
    held.charter.candidates[i].account = none
  }
}

// Marks someone as having voted, and leaves the urn with these totals.
pub fn vote(edit db: State, voter: Str, votes: List<Size>) {
  edit_scrutiny(edit db, it => it.voted.push(voter))
  fill_urn(edit db, votes)
}

pub fn fill_urn(edit db: State, votes: List<Size>) {
  db.urns.put(first, Private(urn_owner, Tally { votes }))
}

pub fn announce(edit db: State, second_teller: Str, votes: List<Size> = b_wins, winner: Size? = 1) {
  set_stage(edit db, :announced(Announcement {
    tally: Tally { votes },
    winner,
    first_teller: "d",
    second_teller,
  }))
}

pub fn hold_again(edit db: State) {
  set_stage(edit db, :set_aside)
  db.scrutinies.put((1, 2), Scrutiny { plan: (db.scrutinies.get(first) else never).plan })
}

pub fn end_with(edit db: State, ending: Ending) { edit_election(edit db, it => it.ending = ending) }

pub fn motion_by(account: Str) -> Motion {
  Motion { id: "1", by: Secretary { account, name: account }, reason: "We're stuck." }
}

pub fn set_motion(edit db: State, motion: Motion?) {
  edit_election(edit db, it => it.motion = motion)
}

pub fn dissolve(edit db: State, reason: Str = "We're stuck.") {
  set_motion(edit db, none)
  end_with(edit db, :dissolved(reason))
}

pub fn elector(name: Str) -> Elector { Elector { id: name, name, account: Text(name) } }

pub fn set_away(edit db: State, names: [Str]) {
  edit_election(edit db, it => it.away = names.map(name => elector(name)))
}

pub fn close(edit db: State) {
  marked = copy (db.elections.get(1) else never).away
  edit_scrutiny(edit db, it => {
    it.stage = :counting(Review {})
    it.away = marked.filter(monk => not it.has_vote_of(monk))
  })
}
