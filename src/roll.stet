// The roll of the community, from which the electors and the eligible names are drawn.
import calls { Edit, Seen }
import server/backend { After, Now, Staff, Tx, User }
import server/members { Members }
import server/password_reset
import ../share/monks { Particulars }
import ./access
import ./account_mail
import ./days
import ./names
import ./people
import ./state { database, Monk, State }

pub type Account = missing | invited | active

pub data Entry { key id: Text, particulars: Particulars, account: Account }

fn Entry.new(id: Str, monk: Monk) -> Entry {
  Entry { id, particulars: monk.particulars, account: account_of(monk, database.members()) }
}

pub fn account_of(monk: Monk, accounts: Members) -> Account {
  id = monk.account else return :missing
  member = accounts.get(id) else return :missing
  if member.invited { :invited } else { :active }
}

fn monk_with_id(db: State, id: Str) -> Monk {
  db.monks.get(id) else fail calls.not_found("He's no longer on the roll.")
}

// Gives the monks in order of profession, as they sit in choir.
export query list(_user: User) -> List<Entry> {
  database.state().monks
    .all()
    .map(row => Entry(row.key(), row.value()))
    .sorted_by(entry => entry.particulars.professed.day_number())
}

export mutation add(
  _staff: Staff,
  edit db: State,
  edit tx: Tx,
  now: Now,
  particulars: Particulars,
) {
  id = tx.new_id()
  check_particulars(db, id, particulars, now)
  db.monks.insert(id, Monk { particulars })
}

export mutation update(
  _staff: Staff,
  edit db: State,
  now: Now,
  id: Text,
  change: Edit<Particulars>,
) -> Particulars {
  monk = monk_with_id(db, id)
  particulars = change.over(monk.particulars)
  check_particulars(db, id, particulars, now)
  db.monks.put(id, Monk { ..monk, particulars })
  particulars
}

export mutation remove(_staff: Staff, edit db: State, id: Text, seen: Seen<Particulars>) {
  monk = db.monks.get(id) else return
  seen.check_unchanged(monk.particulars)
  db.monks.remove(id)
}

// Gives a monk the account that has this address. If there's none, or its invitation hasn't been
// accepted yet, he's mailed one.
export mutation give_account(_: Staff, id: Text, email: Text) -> After<NewAccount, ()> {
  account_mail.check_can_send()
  After(NewAccount { monk_id: id, email })
}

data NewAccount { monk_id: Text, email: Text }

NewAccount is backend.Change {
  fn save(self, staff: Staff, edit db: State, edit tx: Tx) {
    monk = monk_with_id(db, @monk_id)
    member = match tx.members.by_name(@email) {
      some(known) if known.disabled =>
        fail calls.invalid("That account is disabled. Enable it first.", field: "email")
      some(known) if not known.invited => known
      else => password_reset.invite(edit tx, @email, members.as_staff(staff), database)
    }

    if db.monks.find(it => it.account, member.id) is some((id, holder)) and id != @monk_id {
      fail calls.invalid("{holder.particulars.name} signs in with that address.", field: "email")
    }

    if not db.names.has(member.id) { db.names.insert(member.id, monk.particulars.name) }
    db.monks.put(@monk_id, Monk { ..monk, account: member.id })

    // The address that this replaces may have been mistyped, and its link would let a stranger in.
    replaced = monk.account else return
    is_unused = replaced != member.id and tx.members.get(replaced)?.invited == true
    if is_unused and not access.takes_part(db, replaced) {
      people.withdraw(staff, edit db, edit tx, replaced)
    }
  }
}

// Nobody can sign in with an account that's been disabled or withdrawn, so the roll shows that its
// monk has none.
pub fn release_account(edit db: State, account: Str) {
  (id, monk) = db.monks.find(it => it.account, account) else return
  db.monks.put(id, Monk { ..monk, account: none })
}

fn check_particulars(db: State, id: Str, particulars: Particulars, now: Moment) {
  claim if succeeds {
    every other_id: Text {
      other_id == id or db.monks.row(other_id)?.particulars.name != particulars.name
    }
  }

  if particulars.professed <= particulars.born {
    fail calls.invalid("His profession has to come after his birth.", field: "professed")
  }

  if not days.has_come(particulars.professed, now) {
    fail calls.invalid("That day hasn't come yet.", field: "professed")
  }

  // A ballot shows only names, so two that are alike couldn't be told apart.
  name = names.key(particulars.name)
  for row in db.monks.all() {
    if row.key() != id and names.key(row.value().particulars.name) == name {
      fail calls.invalid("Someone on the roll has that name. Add a surname.", field: "name")
    }
  }
}
