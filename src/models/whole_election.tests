// Whole elections go through the real server, under generated rules, and are compared with a plain
// model of the rules. The proofs say nothing of a call that panics, so this is what would find one.
import test_tabs { BrowserTab, css }
import server/scenarios { kill, start }
import ../../share/house_rules { Round, Rules }
import ../../share/majority { Basis, Majority }
import ../answering
import ../house { at_first_scrutiny, House, scrutiny_number }
import ../main { play }

const choir: List<Text> = ["Anselm", "Bede", "Cuthbert", "Dunstan", "Egbert"]

// A pick is a place on the ballot, counted round and round, or 5 for a blank.
type Pick = Int where 0 <= it <= 5
type Sequel = confirmed | set_aside | confirmed_after_crash
data Turn { picks: [Pick; 5], is_closed_early: Bool, sequel: Sequel }

data Terms { first: Majority, second: Round, third: Round, basis: Basis, finalists_vote: Bool }

data Model { step: Int = 0, field: List<Text>, voters: List<Text>, declined: List<Text> = [] }

fn fresh(declined: List<Text>, step: Int = 0) -> Model {
  field = choir.filter(name => name != "Dunstan" and not declined.has(name))
  Model { step, field, voters: choir, declined }
}

// Gives the names that got a vote, with the most votes first, and then the senior.
fn ranked(model: Model, ballots: [Text]) -> List<Text> {
  model.field.filter(name => ballots.has(name)).sorted_by(name => -ballots.count(it => it == name))
}

fn whole(model: Model, ballots: [Text], basis: Basis) -> Int {
  match basis {
    :ballots => ballots.size
    :named_ballots => ballots.count(it => it != "")
    :voters => model.voters.size
  }
}

fn fewest_to_elect(majority: Majority, out_of: Int) -> Int {
  [1, 2, 3, 4, 5].first_where(votes => match majority {
    :three_quarters => votes * 4 >= out_of * 3
    :over_two_thirds => votes * 3 > out_of * 2
    :two_thirds => votes * 3 >= out_of * 2
    :over_half => votes * 2 > out_of
    :most_votes | :most_votes_or_senior => true
  }) else never
}

fn winner(model: Model, ballots: [Text], majority: Majority, basis: Basis) -> Text? {
  order = ranked(model, ballots)
  top = try order.first()
  votes = ballots.count(it => it == top)
  is_tied = order.size > 1 and ballots.count(it => it == order[1]) == votes
  if majority is :most_votes and is_tied { return none }
  if votes >= fewest_to_elect(majority, whole(model, ballots, basis)) { top } else { none }
}

fn after_no_winner(model: Model, ballots: [Text], next: Round, finalists_vote: Bool) -> Model {
  var leaders = ranked(model, ballots)
  match next.narrowing {
    :everyone => return fresh(model.declined, step: model.step + 1)
    :two => leaders.truncate(2)
    :three => leaders.truncate(3)
    :four | :five | :voted_for => {}  // Only four are eligible.
  }

  field = model.field.filter(name => leaders.size < 2 or leaders.has(name))
  voters = choir.filter(name => finalists_vote or field.size != 2 or not field.has(name))
  Model { step: model.step + 1, field, voters, declined: model.declined }
}

// Holds one scrutiny up to its count, and returns its ballots.
fn hold(abbey: House, model: Model, turn: Turn) -> List<Text> {
  turnout = if turn.is_closed_early and model.voters.size == 5 { 4 } else { model.voters.size }
  ballots = turn.picks[..turnout].map(pick => if pick == 5 {
    ""
  } else {
    copy model.field[pick % model.field.size]
  })

  abbey.vote(ballots.map(name => name[..]))
  if turnout < model.voters.size { abbey.close() }
  ballots
}

// The record has a line for the latest scrutiny, which leads to a rule in its list. Both have to
// agree with what the model applied. `out_of` is none if the count was set aside.
fn check_record(record: BrowserTab, model: Model, rounds: [Round], number: Int, out_of: Int?) {
  place = min(model.step, 2)
  Round { majority, narrowing } = rounds[place]
  lines = record.texts(css(".held-under li"))
  expect lines.size == number
  line = lines[number - 1].replace("were", "are")
  expect line.starts_with(
    "Scrutiny {number} Held under rule {place + 1}, by {majority.label.lower_ascii()}"
  )
  expect line.contains("among {narrowing.label.lower_ascii()}")
  expect line.contains("set aside") == (out_of is none)
  if majority.is_a_share and out_of is some(ballots) {
    expect line.ends_with("with {fewest_to_elect(majority, ballots)} needed.")
  } else {
    expect not line.contains("needed")
  }

  rule = record.texts(css(".rounds li"))[place]
  expect rule.starts_with("Rule {place + 1} {majority.label}")
  if rule.ends_with("of 5") {
    expect model.voters.size == 5 and rule.ends_with("{fewest_to_elect(majority, 5)} of 5")
  }
}

// Whoever is elected declines, so that the election goes on.
fn compare(terms: Terms, turns: [Turn]) {
  rounds = [Round { majority: terms.first }, terms.second, terms.third]
  rules = Rules {
    rounds,
    basis: terms.basis,
    finalists_vote: terms.finalists_vote,
    may_vote_for_self: true,
  }

  abbey = at_first_scrutiny(rules: rules)
  record = abbey.monk("Anselm").open_tab("/records/1")
  var model = fresh([])
  for i, turn in turns {
    (id, majority) = (scrutiny_number(i + 1), rounds[min(model.step, 2)].majority)
    sitting = abbey.sitting()
    expect sitting.id == id and sitting.majority == majority
    expect sitting.names.map(it => it.name) == model.field
    expect sitting.stalls.map(it => it.name) == model.voters

    ballots = hold(abbey, model, turn)
    if turn.sequel is :set_aside {
      abbey.set_aside()
      expect abbey.room().results[i].count is none
      record.reload()
      check_record(record, model, rounds, id.number, none)
      continue
    }

    if turn.sequel is :confirmed_after_crash {
      kill()
      start([])
    }

    abbey.confirm()
    count = abbey.room().results[i].count else never
    expect count.lines.all(line => line.votes == ballots.count(it => it == line.name))
    expect count.lines.size == model.field.size and count.ballots == ballots.size
    expect count.winner == winner(model, ballots, majority, terms.basis)
    record.reload()
    check_record(record, model, rounds, id.number, whole(model, ballots, terms.basis))
    if count.winner is some(elect) {
      abbey.monk(elect).send(Server.answering.decline(id))
      model = fresh(model.declined + [copy elect])
    } else {
      model = after_no_winner(model, ballots, rounds[min(model.step + 1, 2)], terms.finalists_vote)
    }

    expect (abbey.room().status == :ended(:all_declined)) == model.field.is_empty()
    if model.field.is_empty() { return }
  }
}

test "an election and its record go as a plain model says" (terms: Terms, turns: [Turn; 8])
    with scenarios, test_tabs {
  set_time_limit(5m)
  play(() => compare(terms, turns))
}
