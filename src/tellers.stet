// Checking a count. Two tellers who confirm it announce it, and two who object set it aside.
import server/backend { Tx, User }
import ./access
import ./election { Election, ScrutinyId }
import ./minutes
import ./scrutiny { Scrutiny }
import ./state { State }

pub type Reason = election.Reason

// A count can't change once its scrutiny has closed, so the id says just what the teller saw.
export mutation confirm(_user: User, edit db: State, edit tx: Tx, id: ScrutinyId) {
  (held_in, found) = access.scrutiny(db, id)
  teller = access.teller(held_in, tx.user_id)
  _ = found.review()  // This says why, if there's no count to confirm.
  tally = access.unannounced_count(db, tx.user_id, id) else panic("a closed urn has ballots in it")
  var current = found
  current.confirm(tx.user_id, tally, held_in.charter.rules.basis)
  minutes.record(
    edit db,
    tx,
    id.election,
    "{teller.name} confirmed the count of scrutiny {id.number}.",
  )
  settle(edit db, tx, held_in, id, current)
}

export mutation object(_user: User, edit db: State, edit tx: Tx, id: ScrutinyId, reason: Reason) {
  (held_in, found) = access.scrutiny(db, id)
  teller = access.teller(held_in, tx.user_id)
  var current = found
  current.object(tx.user_id)
  minutes.record(
    edit db,
    tx,
    id.election,
    "{teller.name} objected to the count of scrutiny {id.number}: {reason}",
  )
  settle(edit db, tx, held_in, id, current)
}

// Saves the scrutiny, and sets up the next one if it's over and has elected nobody.
fn settle(edit db: State, tx: Tx, held_in: Election, id: ScrutinyId, current: Scrutiny) {
  db.scrutinies.put(id.key(), current)
  if current.stage is :counting(_) { return }

  minutes.record(edit db, tx, id.election, "Scrutiny {id.number} {outcome(current)}.")
  if current.elected() is none and current.sequel(held_in.charter) is some(plan) {
    db.scrutinies.insert((id.election, id.number + 1), Scrutiny { plan })
  }
}

fn outcome(settled: Scrutiny) -> Text {
  if settled.elected() is some(elect) { return "elected {elect.name}" }
  if settled.stage is :set_aside { "was set aside, to be held again" } else { "elected nobody" }
}
