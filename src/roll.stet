// The roll of the community, from which the electors and the eligible names are drawn.
import calls
import time
import unicode
import server/backend { Now, Staff, Tx, User }
import ../share/monks { Particulars }
import ./state { Monk, State }

pub data Entry { key id: Text, particulars: Particulars }

// Gives the monks in order of profession, as they sit in choir.
export query list(_user: User, db: State) -> List<Entry> {
  db.monks.all()
    .map(row => Entry { id: row.key(), particulars: row.value().particulars })
    .sorted_by(entry => entry.particulars.professed.day_number())
}

export mutation add(
  _staff: Staff,
  edit db: State,
  edit tx: Tx,
  now: Now,
  particulars: Particulars,
) {
  id = tx.new_id()
  check_particulars(db, id, particulars, now)
  db.monks.insert(id, Monk { particulars })
}

fn check_particulars(db: State, id: Str, particulars: Particulars, now: Moment) {
  if particulars.professed <= particulars.born {
    fail calls.invalid("His profession has to come after his birth.", field: "professed")
  }

  // The first time zone is 14 hours ahead of UTC.
  if particulars.professed > time.date(now + 14h) {
    fail calls.invalid("That day hasn't come yet.", field: "professed")
  }

  // A ballot shows only names, so two that are alike couldn't be told apart.
  name = unicode.name_key(particulars.name)
  for row in db.monks.all() {
    if row.key() != id and unicode.name_key(row.value().particulars.name) == name {
      fail calls.invalid("Someone on the roll has that name. Add a surname.", field: "name")
    }
  }
}
