// What the secretary does to move an election along.
import calls { Seen }
import server/backend { Now, Staff, Tx }
import ./access
import ./counts
import ./days
import ./election { Election, Reason, ScrutinyId }
import ./minutes
import ./proposal { Proposal }
import ./scrutiny { Scrutiny }
import ./state { State }

// `seen` has the names as well as the rules, so a change to the roll is noticed too.
export mutation freeze(_staff: Staff, edit db: State, edit tx: Tx, now: Now, seen: Seen<Proposal>) {
  setup =
    copy (db.upcoming?.setup else fail calls.invalid("There are no rules waiting to be frozen."))
  if db.under_way() is not none { fail calls.invalid("Another election is still under way.") }
  proposed = Proposal(db, tx.members, setup, now)
  seen.check_unchanged(proposed)
  if proposed.obstacles.first() is some(obstacle) { fail calls.invalid(obstacle) }

  charter = proposal.draw_up(db, tx.members, setup)
  id = db.elections.size() + 1
  db.scrutinies.insert((id, 1), Scrutiny { plan: charter.first_plan([]) })
  db.elections.insert(id, Election { tellers: proposal.tellers(charter, setup), charter })
  db.upcoming = none
  tellers = proposed.sheet.tellers.join(", ")
  minutes.record_act(edit db, tx, id, "froze the rules. The tellers are {tellers}.")
}

export mutation open(_staff: Staff, edit db: State, edit tx: Tx, now: Now, id: ScrutinyId) {
  claim succeeds
    == (old access.in_play(db, id) is some((held, waiting))
      and waiting.stage is :ready
      and days.has_come(held.charter.day, now))
  claim if succeeds { db.scrutinies.row(id.key())?.stage is some(:open) }

  var (held, current) = access.scrutiny(db, id)
  if not days.has_come(held.charter.day, now) {
    fail calls.invalid("The day of the election hasn't come yet.")
  }

  current.open()
  db.scrutinies.put(id.key(), current)
  minutes.record_act(edit db, tx, id.election, "opened scrutiny {id.number}.")
}

export mutation close(_staff: Staff, edit db: State, edit tx: Tx, id: ScrutinyId) {
  claim succeeds
    == (old access.in_play(db, id) is some((held, sitting))
      and sitting.stage is :open
      and sitting.paper?.second is none
      and sitting.voted.size + sitting.carried.size
        >= held.charter.rules.quorum.ballots_needed(sitting.plan.voters.size))
  claim if succeeds { db.scrutinies.row(id.key())?.stage is some(:counting(_)) }
  claim if succeeds { db.scrutinies.row(id.key())?.paper is none }

  var (held, current) = access.scrutiny(db, id)
  current.close(held.away, held.charter.rules.quorum)
  db.scrutinies.put(id.key(), current)
  turnout = "{current.turnout()} of {current.plan.voters.size} had voted"
  minutes.record_act(edit db, tx, id.election, "closed scrutiny {id.number}, when {turnout}.")
}

// This is for when a teller has been called away, or two can't agree.
export mutation appoint_teller(
  _staff: Staff,
  edit db: State,
  edit tx: Tx,
  election_id: Int,
  name: Text,
) {
  var held = access.election(db, election_id)
  elector = held.charter.elector_named(name)
    else fail calls.invalid("A teller has to be one of the electors.")
  account = elector.account else fail calls.invalid(proposal.cannot_be_teller(name))
  if held.has_teller(account) { fail calls.invalid("{name} is already a teller.") }
  held.tellers.push(elector)
  db.elections.put(election_id, held)
  minutes.record_act(edit db, tx, election_id, "appointed {name} as a teller.")
}

// How far an election had got when the secretary chose to dissolve it, or to propose that.
pub data Progress { election: Int, results: Int }

pub fn election_as_seen(db: State, seen: Seen<Progress>) -> (Int, Election) {
  id = seen.value.election
  held = access.election(db, id)
  seen.check_unchanged(Progress { election: id, results: counts.results(db, id, held).size })
  (id, held)
}

// Once voting has begun, this takes a teller too (motions.stet).
export mutation dissolve(
  _staff: Staff,
  edit db: State,
  edit tx: Tx,
  seen: Seen<Progress>,
  reason: Reason,
) {
  (id, held) = election_as_seen(db, seen)
  if db.has_voting_begun(id) {
    fail calls.forbidden("Voting has begun, so you can only propose to dissolve it.")
  }

  db.elections.put(id, held.dissolved(reason))
  minutes.record_act(edit db, tx, id, "dissolved the election: {reason}")
}
