// Once voting has begun, a secretary only proposes to dissolve an election, and a teller agrees.
import calls { Seen }
import server/backend { Staff, Tx, User }
import ./access
import ./carrying
import ./election { Election, Motion, Reason }
import ./minutes
import ./presiding { Progress }
import ./state { State }

// A proposal as the chapter room shows it.
pub data ShownMotion { election: Int, id: Text, proposer: Text, reason: Text }

pub fn ShownMotion.new(election: Int, motion: Motion) -> ShownMotion {
  ShownMotion { election, id: motion.id, proposer: motion.by.name, reason: motion.reason }
}

export mutation propose(
  _staff: Staff,
  edit db: State,
  edit tx: Tx,
  seen: Seen<Progress>,
  reason: Reason,
) {
  // Until a teller agrees, the election goes on as usual.
  claim if succeeds {
    identical(db.scrutinies, old db.scrutinies)
      and db.elections.row(seen.value.election) is some(saved)
      and saved.ending is none
      and saved.motion?.reason == reason
  }

  (id, held) = presiding.election_as_seen(db, seen)
  if not db.has_voting_begun(id) {
    fail calls.invalid("No scrutiny has opened yet, so you can dissolve it yourself.")
  }

  if held.motion is some(standing) {
    fail calls.invalid("{standing.by.name} has already proposed to dissolve it.")
  }

  motion = Motion { id: tx.new_id(), by: minutes.secretary(db, held, tx.user_id), reason }
  db.elections.put(id, Election { ..held, motion })
  minutes.record_act(edit db, tx, id, "proposed to dissolve the election: {reason}")
}

export mutation withdraw(_staff: Staff, edit db: State, edit tx: Tx, seen: Seen<ShownMotion>) {
  claim succeeds == (old standing_as_shown(db, seen.value) is not none)

  id = seen.value.election
  (held, _) = motion_as_seen(db, seen)
  db.elections.put(id, Election { ..held, motion: none })
  minutes.record_act(edit db, tx, id, "withdrew the proposal to dissolve the election.")
}

export mutation agree(_user: User, edit db: State, edit tx: Tx, seen: Seen<ShownMotion>) {
  // Any other teller can agree, to just the proposal that he was shown.
  claim succeeds
    == old (standing_as_shown(db, seen.value) is some((held, standing))
      and held.has_teller(tx.user_id)
      and standing.by.account != tx.user_id)
  claim if succeeds {
    db.elections.row(seen.value.election)?.ending is some(:dissolved(reason))
      and reason == seen.value.reason
  }

  id = seen.value.election
  (held, motion) = motion_as_seen(db, seen)
  teller = access.second_signer(held, tx.user_id, motion.by)
  db.elections.put(id, held.dissolved(motion.reason))
  (_, latest) = db.latest_scrutiny(id)
  if latest.paper is some(paper) { carrying.leave_screen_lent(edit db, paper) }

  agreement = "{teller.name} agreed with {motion.by.name}"
  minutes.record(edit db, tx, id, "{agreement}, and the election was dissolved: {motion.reason}")
}

// Call this when a count is announced or set aside, or an answer takes effect.
pub fn let_lapse(edit db: State, tx: Tx, id: Int) {
  held = db.elections.get(id) else return
  if held.motion is none { return }
  db.elections.put(id, Election { ..held, motion: none })
  minutes.record(edit db, tx, id, "The proposal to dissolve the election lapsed.")
}

fn motion_as_seen(db: State, seen: Seen<ShownMotion>) -> (Election, Motion) {
  held = access.election(db, seen.value.election)
  motion = held.motion else fail calls.invalid("That proposal has lapsed or been withdrawn.")
  seen.check_unchanged(ShownMotion(seen.value.election, motion))
  (held, motion)
}

spec fn standing_as_shown(db: State, shown: ShownMotion) -> (Election, Motion)? {
  held = try db.elections.row(shown.election)
  motion = try held.motion
  is_same = (motion.id, motion.by.name, motion.reason) == (shown.id, shown.proposer, shown.reason)
  if held.ending is none and is_same { (held, motion) } else { none }
}
