// The one who has been elected accepts or declines.
import server/backend { Tx, User }
import ./access
import ./charter { Candidate }
import ./election { Election, ScrutinyId }
import ./minutes
import ./motions
import ./scrutiny { Scrutiny }
import ./state { State }

export mutation accept(_user: User, edit db: State, edit tx: Tx, id: ScrutinyId) {
  claim succeeds == old access.awaits_answer_from(db, tx, id)
  claim if succeeds { db.elections.row(id.election)?.ending is some(:accepted(_)) }

  (held_in, _, elect) = access.election_to_answer(db, tx, id)
  db.elections.put(id.election, Election { ..held_in, ending: :accepted(elect.name) })
  record_answer(edit db, tx, id, elect, "accepted")
  motions.let_lapse(edit db, tx, id.election)
}

// Voting starts again from the first rule, without his name.
export mutation decline(_user: User, edit db: State, edit tx: Tx, id: ScrutinyId) {
  claim succeeds == old access.awaits_answer_from(db, tx, id)
  claim if succeeds {
    db.elections.row(id.election)?.ending is some(:all_declined)
      or (old db.elections.row(id.election) is some(held)
        and db.elections.row(id.election) == Election { ..held, motion: none }
        and db.scrutinies.row((id.election, id.number + 1)) is some(next)
        and not next.plan.field.is_empty())
  }

  (held_in, won, elect) = access.election_to_answer(db, tx, id)
  plan = won.sequel(held_in.charter) else panic("a scrutiny that elected someone is over")
  record_answer(edit db, tx, id, elect, "declined")
  if plan.field.is_empty() {
    db.elections.put(id.election, Election { ..held_in, ending: :all_declined })
    minutes.record(edit db, tx, id.election, "The election ended, since no eligible name was left.")
  } else {
    db.scrutinies.insert((id.election, id.number + 1), Scrutiny { plan })
  }

  motions.let_lapse(edit db, tx, id.election)
}

fn record_answer(edit db: State, tx: Tx, id: ScrutinyId, elect: Candidate, answer: Str) {
  if elect.account is none {
    minutes.record_act(edit db, tx, id.election, "recorded that {elect.name} {answer}.")
  } else {
    minutes.record(edit db, tx, id.election, "{elect.name} {answer}.")
  }
}
