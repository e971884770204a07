// The secretary marks an elector as away, so that no scrutiny waits for him.
import calls
import server/backend { Staff, Tx }
import ./access
import ./charter { Elector }
import ./election { Election }
import ./minutes
import ./state { State }

export mutation mark_away(
  _staff: Staff,
  edit db: State,
  edit tx: Tx,
  election_id: Int,
  name: Text,
) {
  var held = access.election(db, election_id)
  elector = elector_named(held, name)
  if held.away.has(elector) { fail calls.invalid("{name} is already marked away.") }
  held.away.push(elector)
  db.elections.put(election_id, held)
  minutes.record_act(edit db, tx, election_id, "marked {name} away.")
}

export mutation mark_back(
  _staff: Staff,
  edit db: State,
  edit tx: Tx,
  election_id: Int,
  name: Text,
) {
  var held = access.election(db, election_id)
  elector = elector_named(held, name)
  if not held.away.has(elector) { fail calls.invalid("{name} isn't marked away.") }
  held.away.retain(it => it != elector)
  db.elections.put(election_id, held)
  minutes.record_act(edit db, tx, election_id, "marked {name} back.")
}

// No two electors share a name.
fn elector_named(held: Election, name: Str) -> Elector {
  held.charter.electors.first_where(it => it.name == name)
    else fail calls.invalid("Only an elector can be marked away or back.")
}
