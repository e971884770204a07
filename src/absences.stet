// The secretary marks an elector as away, so that no scrutiny waits for him.
import calls
import server/backend { Staff, Tx }
import ../share/monks
import ./access
import ./charter { Elector }
import ./election { Election, ScrutinyId }
import ./minutes
import ./scrutiny { Scrutiny }
import ./state { State }

export mutation mark_away(
  _staff: Staff,
  edit db: State,
  edit tx: Tx,
  election_id: Int,
  name: Text,
) {
  var held = access.election(db, election_id)
  elector = elector_named(held, name)
  if held.away.has(elector) { fail calls.invalid("{name} is already marked away.") }
  held.away.push(elector)
  db.elections.put(election_id, held)
  minutes.record_act(edit db, tx, election_id, "marked {name} away.")

  id = ScrutinyId { election: election_id, number: db.scrutinies.count_under(election_id) }
  latest = db.scrutinies.get(id.key()) else panic("an election begins with a scrutiny")
  close_if_due(edit db, tx, held, id, latest)
}

export mutation mark_back(
  _staff: Staff,
  edit db: State,
  edit tx: Tx,
  election_id: Int,
  name: Text,
) {
  var held = access.election(db, election_id)
  elector = elector_named(held, name)
  if not held.away.has(elector) { fail calls.invalid("{name} isn't marked away.") }
  held.away.retain(it => it != elector)
  db.elections.put(election_id, held)
  minutes.record_act(edit db, tx, election_id, "marked {name} back.")
}

// Call this after a ballot, a marking or a calling off, with the rows as they've just been saved.
pub fn close_if_due(edit db: State, tx: Tx, held: Election, id: ScrutinyId, current: Scrutiny) {
  if not current.is_due_to_close(held.away, held.charter.rules.quorum) { return }
  var closed = copy current
  closed.pass_to_tellers(held.away)
  db.scrutinies.put(id.key(), closed)
  minutes.record(edit db, tx, id.election, closing_minute(id.number, closed.away))
}

fn closing_minute(number: Int, away: [Elector]) -> Text {
  if away.is_empty() { return "Scrutiny {number} closed, since everyone had voted." }
  verb = if away.size == 1 { "was" } else { "were" }
  "Scrutiny {number} closed without {monks.listed(away.map(it => it.name))}, who {verb} away."
}

// No two electors share a name.
fn elector_named(held: Election, name: Str) -> Elector {
  held.charter.electors.first_where(it => it.name == name)
    else fail calls.invalid("Only an elector can be marked away or back.")
}
