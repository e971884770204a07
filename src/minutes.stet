// The minutes say who did what in an election, apart from voting from his own account.
import server/backend { Tx }
import ./account
import ./election { Election, Secretary }
import ./names
import ./state { Minute, State }

// Adds a line that begins with the secretary's name, as in "Bede opened scrutiny 2."
pub fn record_act(edit db: State, tx: Tx, election: Int, act: Str) {
  held = db.elections.get(election) else panic("only an election has minutes")
  record(edit db, tx, election, "{signature(db, held, tx.user_id)} {act}")
}

pub fn secretary(db: State, held: Election, user_id: Str) -> Secretary {
  Secretary { account: user_id, name: signature(db, held, user_id) }
}

const unnamed = "A secretary"

fn signature(db: State, held: Election, user_id: Str) -> Text {
  // Someone who has a part in the election acts under the name that was frozen with his account.
  claim if held.involves(user_id) {
    (any it in held.charter.electors { it.account == user_id and it.name == result })
      or any it in held.charter.candidates { it.account == user_id and it.name == result }
  }

  // Nobody else acts under one of those names, whatever has been done to the roll.
  claim if not held.involves(user_id) and result != unnamed {
    (every it in held.charter.electors { it.name != result })
      and every it in held.charter.candidates { it.name != result }
  }

  (electors, candidates) = (held.charter.electors, held.charter.candidates)
  if electors.first_where(it => it.account == user_id) is some(own) { return own.name }
  if candidates.first_where(it => it.account == user_id) is some(own) { return own.name }

  name = account.name_of(db, user_id)
  key = names.key(name)
  is_taken =
    electors.any(it => names.key(it.name) == key) or candidates.any(it => names.key(it.name) == key)
  if is_taken { unnamed } else { name }
}

pub fn record(edit db: State, tx: Tx, election: Int, text: Str) {
  line = db.minutes.count_under(election) + 1
  db.minutes.insert((election, line), Minute { at: tx.now, text })
}
