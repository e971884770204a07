// Entering the rules for the next election.
import calls { Edit, Seen }
import time
import server/backend { Now, Staff, Tx, User }
import ../share/house_rules { Rules, Setup }
import ./proposal { Proposal }
import ./state { database, State, Upcoming }

export query proposed(_user: User, now: Now) -> Proposal? {
  db = database.state()
  Proposal(db, database.members(), try db.upcoming?.setup, now)
}

// Gives what the secretary's form starts from.
export query setup(_staff: Staff, db: State, now: Now) -> Setup { setup_to_edit(db, now) }

export mutation save(_staff: Staff, edit db: State, now: Now, change: Edit<Setup>) -> Setup {
  saved = change.over(setup_to_edit(db, now))
  db.upcoming = Upcoming { setup: saved }
  saved
}

export mutation discard(
  _staff: Staff,
  edit db: State,
  edit tx: Tx,
  now: Now,
  seen: Seen<Proposal>,
) {
  upcoming =
    db.upcoming else fail calls.invalid("Those rules have already been frozen or discarded.")
  seen.check_unchanged(Proposal(db, tx.members, upcoming.setup, now))
  db.upcoming = none
}

// A house's rules seldom change, so each election's start as a copy of the last one's.
fn setup_to_edit(db: State, now: Moment) -> Setup {
  if db.under_way() is not none {
    fail calls.forbidden("The rules are frozen until this election has ended.")
  }

  if db.upcoming is some(upcoming) { return upcoming.setup }
  last = db.elections.get(db.elections.size())?.charter
  Setup {
    house: last?.house else "Our abbey",
    day: time.date(now),
    rules: last?.rules else Rules {},
    before_tellers: (last?.electors else [])
      .filter(it => it.votes_before_tellers())
      .map(it => it.id),
  }
}
