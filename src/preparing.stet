// Entering the rules for the next election.
import calls { Edit }
import time
import server/backend { Now, Staff, User }
import ../share/house_rules { Rules, Setup }
import ./proposal { Proposal }
import ./state { State, Upcoming }

export query proposed(_user: User, db: State, now: Now) -> Proposal? {
  Proposal(db, try db.upcoming?.setup, now)
}

// Gives what the secretary's form starts from.
export query setup(_staff: Staff, db: State, now: Now) -> Setup { setup_to_edit(db, now) }

export mutation save(_staff: Staff, edit db: State, now: Now, change: Edit<Setup>) -> Setup {
  saved = change.over(setup_to_edit(db, now))
  db.upcoming = Upcoming { setup: saved }
  saved
}

fn setup_to_edit(db: State, now: Moment) -> Setup {
  db.upcoming?.setup else Setup { house: "Our abbey", day: time.date(now), rules: Rules {} }
}
