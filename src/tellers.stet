// Checking a count. Two tellers who confirm it announce it, and two who object set it aside.
import server/backend { Tx, User }
import ./access
import ./election { Election, ScrutinyId }
import ./minutes
import ./motions
import ./scrutiny { Review, Scrutiny }
import ./state { State }

pub type Reason = election.Reason

// A count can't change once its scrutiny has closed, so the id says just what the teller saw.
export mutation confirm(_user: User, edit db: State, edit tx: Tx, id: ScrutinyId) {
  spec so_far = old review_open_to(db, tx.user_id, id)
  claim succeeds == (so_far is not none and so_far?.confirmed_by != old tx.user_id)
  claim if succeeds and db.scrutinies.row(id.key()) is some(saved) {
    if so_far?.confirmed_by is none {
      saved.stage is :counting(review) and review.confirmed_by == old tx.user_id
    } else {
      saved.stage is :announced(_)
    }
  }

  var (held, current) = access.scrutiny(db, id)
  teller = access.teller(held, tx.user_id)
  _ = current.review()  // This says why, if there's no count to confirm.
  tally = access.unannounced_count(db, tx.user_id, id) else panic("a closed urn has ballots in it")
  current.confirm(tx.user_id, tally, held.charter.rules.basis)
  minutes.record(
    edit db,
    tx,
    id.election,
    "{teller.name} confirmed the count of scrutiny {id.number}.",
  )
  settle(edit db, tx, held, id, current)
}

export mutation object(_user: User, edit db: State, edit tx: Tx, id: ScrutinyId, reason: Reason) {
  spec so_far = old review_open_to(db, tx.user_id, id)
  claim succeeds == (so_far is not none and so_far?.objected_by != old tx.user_id)
  claim if succeeds and db.scrutinies.row(id.key()) is some(saved) {
    if so_far?.objected_by is none {
      saved.stage is :counting(review) and review.objected_by == old tx.user_id
    } else {
      saved.stage is :set_aside
    }
  }

  var (held, current) = access.scrutiny(db, id)
  teller = access.teller(held, tx.user_id)
  current.object(tx.user_id)
  minutes.record(
    edit db,
    tx,
    id.election,
    "{teller.name} objected to the count of scrutiny {id.number}: {reason}",
  )
  settle(edit db, tx, held, id, current)
}

// The verdicts so far, if this is a teller and that count is being checked.
spec fn review_open_to(db: State, account: Str, id: ScrutinyId) -> Review? {
  (held, closed) = try access.in_play(db, id)
  if held.has_teller(account) and closed.stage is :counting(review) { review } else { none }
}

// Saves the scrutiny, and sets up the next one if it's over and has elected nobody.
fn settle(edit db: State, tx: Tx, held: Election, id: ScrutinyId, current: Scrutiny) {
  db.scrutinies.put(id.key(), current)
  if current.stage is :counting(_) { return }

  minutes.record(edit db, tx, id.election, "Scrutiny {id.number} {outcome(current)}.")
  motions.let_lapse(edit db, tx, id.election)
  if current.elected() is none and current.sequel(held.charter) is some(plan) {
    db.scrutinies.insert((id.election, id.number + 1), Scrutiny { plan })
  }
}

fn outcome(settled: Scrutiny) -> Text {
  if settled.elected() is some(elect) { return "elected {elect.name}" }
  if settled.stage is :set_aside { "was set aside, to be held again" } else { "elected nobody" }
}
