// The secretary marks an elector as away, so that no scrutiny waits for him.
import calls
import server/backend { Staff, Tx }
import ../share/monks
import ./access
import ./charter { Elector }
import ./election { Election, ScrutinyId }
import ./minutes
import ./scrutiny { Scrutiny, Voter }
import ./state { State }

const only_electors = "Only an elector can be marked away or back."

export mutation mark_away(
  _staff: Staff,
  edit db: State,
  edit tx: Tx,
  election_id: Int,
  name: Text,
) {
  claim succeeds == (old is_marked(db, election_id, name) == false)
  claim if succeeds { changes_only_mark(old db, db, election_id, name, true) }

  // It casts no ballot and takes none back. All that it can do to a scrutiny is close it.
  spec key = (election_id, old db.scrutinies.count_under(election_id))
  claim identical(db.urns, old db.urns) and db.scrutinies.differs_only_at(old db.scrutinies, key)
  claim if succeeds {
    old db.scrutinies.row(key) is some(was) and is_closed_if_due(db, key, was)
  }

  var held = access.election(db, election_id)
  elector = held.charter.elector_named(name) else fail calls.invalid(only_electors)
  if held.away.has(elector) { fail calls.invalid("{name} is already marked away.") }
  held.away.push(elector)
  db.elections.put(election_id, held)
  minutes.record_act(edit db, tx, election_id, "marked {name} away.")

  (id, latest) = db.latest_scrutiny(election_id)
  close_if_due(edit db, tx, held, id, latest)
}

export mutation mark_back(
  _staff: Staff,
  edit db: State,
  edit tx: Tx,
  election_id: Int,
  name: Text,
) {
  claim succeeds == (old is_marked(db, election_id, name) == true)
  claim if succeeds { changes_only_mark(old db, db, election_id, name, false) }
  claim identical(db.urns, old db.urns) and identical(db.scrutinies, old db.scrutinies)

  var held = access.election(db, election_id)
  elector = held.charter.elector_named(name) else fail calls.invalid(only_electors)
  if not held.away.has(elector) { fail calls.invalid("{name} isn't marked away.") }
  held.away.retain(it => it != elector)
  db.elections.put(election_id, held)
  minutes.record_act(edit db, tx, election_id, "marked {name} back.")
}

// Call this when he has cast a ballot. The minutes have no line for it.
pub fn end_mark(edit db: State, election_id: Int, edit held: Election, voter: Voter) {
  if not held.away.any(it => voter.is_elector(it)) { return }
  held.away.retain(it => not voter.is_elector(it))
  db.elections.put(election_id, held)
}

// Call this after a ballot, a marking or a calling off, with the rows as they've just been saved.
pub fn close_if_due(edit db: State, tx: Tx, held: Election, id: ScrutinyId, current: Scrutiny) {
  if not current.is_due_to_close(held.away, held.charter.rules.quorum) { return }
  var closed = copy current
  closed.pass_to_tellers(held.away)
  db.scrutinies.put(id.key(), closed)
  minutes.record(edit db, tx, id.election, closing_minute(id.number, closed.away))
}

fn closing_minute(number: Int, away: [Elector]) -> Text {
  if away.is_empty() { return "Scrutiny {number} closed, since everyone had voted." }
  verb = if away.size == 1 { "was" } else { "were" }
  "Scrutiny {number} closed without {monks.listed(away.map(it => it.name))}, who {verb} away."
}

// ## What the claims ask for, here and on a ballot or a calling off

// This is none unless he's an elector, and that election is under way.
spec fn is_marked(db: State, election: Int, name: Str) -> Bool? {
  held = try db.elections.row(election)
  elector = try held.charter.electors.first_where(it => it.name == name)
  if held.ending is none { held.away.has(elector) } else { none }
}

spec fn changes_only_mark(before: State, after: State, id: Int, name: Str, is_away: Bool) -> Bool {
  (some(was), some(now)) = (before.elections.row(id), after.elections.row(id)) else return false
  named = was.charter.electors.first_where(it => it.name == name)
  now == Election { ..was, away: now.away } and every elector: Elector {
    now.away.has(elector) == if named == elector { is_away } else { was.away.has(elector) }
  }
}

// Someone hasn't voted, and he isn't away, or a paper is out, or the quorum hasn't been reached.
pub spec fn is_waiting(held: Election, open: Scrutiny) -> Bool {
  quorum = held.charter.rules.quorum.ballots_needed(open.plan.voters.size)
  is_held_up = open.paper?.second is not none or open.voted.size + open.carried.size < quorum
  any voter in open.plan.voters {
    not open.has_vote_of(voter) and (is_held_up or not held.away.has(voter))
  }
}

// The saved scrutiny is `was`, or has closed if that was open with nothing to wait for.
pub spec fn is_closed_if_due(db: State, key: (Int, Int), was: Scrutiny) -> Bool {
  (some(held), some(saved)) = (db.elections.row(key.0), db.scrutinies.row(key)) else return false
  if was.stage is not :open or is_waiting(held, was) { return saved == was }
  saved.stage is :counting(_)
    and saved == Scrutiny { ..was, stage: saved.stage, away: saved.away, paper: none }
}
