// The one who has been elected accepts or declines. If he had no account at the freezing, a
// secretary records his answer, and a teller witnesses it.
import calls { Seen }
import server/backend { Staff, Tx, User }
import ./access
import ./charter { Candidate }
import ./election { Election, RecordedAnswer, ScrutinyId }
import ./minutes
import ./motions
import ./roles
import ./scrutiny { Scrutiny }
import ./state { State }

pub type Answer = election.Answer

// A recorded answer as the chapter room shows it.
pub data ShownAnswer { won: ScrutinyId, id: Text, recorder: Text, answer: Answer }

pub fn ShownAnswer.new(won: ScrutinyId, recorded: RecordedAnswer) -> ShownAnswer {
  ShownAnswer { won, id: recorded.id, recorder: recorded.by.name, answer: recorded.answer }
}

export mutation accept(_user: User, edit db: State, edit tx: Tx, id: ScrutinyId) {
  claim succeeds == old (awaited(db, id) is some((_, elect)) and elect.account == tx.user_id)
  claim if succeeds { has_taken_effect(old db, db, id, :accepted) }

  answer_for_self(edit db, tx, id, :accepted)
}

export mutation decline(_user: User, edit db: State, edit tx: Tx, id: ScrutinyId) {
  claim succeeds == old (awaited(db, id) is some((_, elect)) and elect.account == tx.user_id)
  claim if succeeds { has_taken_effect(old db, db, id, :declined) }

  answer_for_self(edit db, tx, id, :declined)
}

export mutation record(_staff: Staff, edit db: State, edit tx: Tx, id: ScrutinyId, answer: Answer) {
  claim succeeds
    == old (awaited(db, id) is some((held, chosen))
      and chosen.account is none
      and roles.with_rank(tx.role) is :secretary
      and held.recorded is none)

  // It only waits: the election hasn't ended, and no scrutiny follows.
  claim if succeeds {
    identical(db.scrutinies, old db.scrutinies)
      and db.elections.row(id.election) is some(saved)
      and saved.ending is none
      and saved.recorded?.answer == answer
  }

  (held, _, elect) = access.election_to_answer(db, id)
  if not access.may_record_answer(tx.role, elect) {
    fail calls.forbidden("{elect.name} answers for himself.")
  }

  if held.recorded is some(waiting) {
    fail calls.invalid("{waiting.by.name} has already recorded an answer.")
  }

  by = minutes.secretary(db, held, tx.user_id)
  recorded = RecordedAnswer { id: tx.new_id(), by, scrutiny: id.number, answer }
  db.elections.put(id.election, Election { ..held, recorded })
  minutes.record_act(edit db, tx, id.election, "recorded that {elect.name} {answer.name}.")
}

export mutation withdraw(_staff: Staff, edit db: State, edit tx: Tx, seen: Seen<ShownAnswer>) {
  claim succeeds == (old waiting_as_shown(db, seen.value) is not none)

  id = seen.value.won
  (held, _, elect) = access.election_to_answer(db, id)
  said = "{elect.name} {answer_as_seen(held, seen).answer.name}"
  db.elections.put(id.election, Election { ..held, recorded: none })
  minutes.record_act(edit db, tx, id.election, "withdrew the record that {said}.")
}

export mutation witness(_user: User, edit db: State, edit tx: Tx, seen: Seen<ShownAnswer>) {
  // Any other teller can witness it, and what takes effect is just the answer that he was shown.
  claim succeeds
    == old (waiting_as_shown(db, seen.value) is some((held, waiting))
      and held.has_teller(tx.user_id)
      and waiting.by.account != tx.user_id)
  claim if succeeds {
    has_taken_effect(old db, db, seen.value.won, seen.value.answer)
  }

  id = seen.value.won
  (held, _, elect) = access.election_to_answer(db, id)
  recorded = answer_as_seen(held, seen)
  teller = access.second_signer(held, tx.user_id, recorded.by)
  if elect.account is not none { panic("no answer is recorded for a monk who has an account") }
  said = "{elect.name} {recorded.answer.name}"
  minutes.record(edit db, tx, id.election, "{teller.name} witnessed that {said}.")
  take_effect(edit db, tx, id, recorded.answer)
}

fn answer_for_self(edit db: State, tx: Tx, id: ScrutinyId, answer: Answer) {
  (_, _, elect) = access.election_to_answer(db, id)
  if not access.may_answer(tx.user_id, elect) {
    fail calls.forbidden("You can't answer for {elect.name}.")
  }

  minutes.record(edit db, tx, id.election, "{elect.name} {answer.name}.")
  take_effect(edit db, tx, id, answer)
}

// After a refusal, voting starts again from the first rule, without his name.
fn take_effect(edit db: State, tx: Tx, id: ScrutinyId, answer: Answer) {
  (held, won, elect) = access.election_to_answer(db, id)
  plan = won.sequel(held.charter) else panic("a scrutiny that elected someone is over")
  var answered = Election { ..held, recorded: none }
  if answer is :accepted {
    answered.ending = :accepted(elect.name)
  } else if plan.field.is_empty() {
    answered.ending = :all_declined
    minutes.record(edit db, tx, id.election, "The election ended, since no eligible name was left.")
  } else {
    db.scrutinies.insert((id.election, id.number + 1), Scrutiny { plan })
  }

  db.elections.put(id.election, answered)
  motions.let_lapse(edit db, tx, id.election)
}

fn answer_as_seen(held: Election, seen: Seen<ShownAnswer>) -> RecordedAnswer {
  recorded = held.recorded else fail calls.invalid("That answer has been withdrawn.")
  if recorded.scrutiny != seen.value.won.number { panic("only the latest winner's answer waits") }
  seen.check_unchanged(ShownAnswer(seen.value.won, recorded))
  recorded
}

// ## What the claims above ask for

// The election and its winner, if that scrutiny is the latest and he hasn't answered.
spec fn awaited(db: State, id: ScrutinyId) -> (Election, Candidate)? {
  (held, won) = try access.in_play(db, id)
  if id.number == db.scrutinies.count_under(id.election) { (held, try won.elected()) } else { none }
}

spec fn waiting_as_shown(db: State, shown: ShownAnswer) -> (Election, RecordedAnswer)? {
  (held, _) = try awaited(db, shown.won)
  waiting = try held.recorded
  is_same =
    (waiting.id, waiting.by.name, waiting.answer) == (shown.id, shown.recorder, shown.answer)
  if is_same { (held, waiting) } else { none }
}

// Nothing is left waiting, and the election ends or goes on as that answer says.
spec fn has_taken_effect(before: State, after: State, id: ScrutinyId, answer: Answer) -> Bool {
  (some(was), some(now)) =
    (before.elections.row(id.election), after.elections.row(id.election)) else return false
  goes_on = now.ending is none
    and after.scrutinies.row((id.election, id.number + 1)) is some(next)
    and not next.plan.field.is_empty()
  now == Election { ..was, ending: now.ending, motion: none, recorded: none } and match answer {
    :accepted => now.ending is some(:accepted(_))
    :declined => now.ending is some(:all_declined) or goes_on
  }
}
