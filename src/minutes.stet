// The minutes say who did what in an election, apart from voting.
import server/backend { Tx }
import ./account
import ./state { Minute, State }

// Adds a line that begins with the caller's name, as in "Bede opened scrutiny 2."
pub fn record_act(edit db: State, tx: Tx, election: Int, act: Str) {
  record(edit db, tx, election, "{account.name_of(db, tx.user_id)} {act}")
}

pub fn record(edit db: State, tx: Tx, election: Int, text: Str) {
  line = db.minutes.count_under(election) + 1
  db.minutes.insert((election, line), Minute { at: tx.now, text })
}
