// Casting a ballot. Nothing here saves, logs or returns who chose whom.
import calls
import server/backend { Tx, User }
import server/private_rows { Private }
import ./access
import ./election { Election, ScrutinyId }
import ./minutes
import ./scrutiny { Scrutiny }
import ./state { State, urn_owner }
import ./tally { Choice, Tally }

// `candidate` is an id on the roll, or none for a blank ballot.
export mutation cast(_user: User, edit db: State, edit tx: Tx, id: ScrutinyId, candidate: Text?) {
  (held_in, found) = access.scrutiny(db, id)
  var current = found
  current.mark_voted(tx.user_id)
  choice = if candidate is some(chosen) {
    named(held_in, current, tx.user_id, chosen)
  } else {
    Choice.blank
  }

  drop_in_urn(edit db, id, current.plan.field.size, choice)
  db.scrutinies.put(id.key(), current)
  if current.stage is not :open {
    minutes.record(
      edit db,
      tx,
      id.election,
      "Scrutiny {id.number} closed, since everyone had voted.",
    )
  }
}

fn named(held_in: Election, current: Scrutiny, account: Str, candidate: Str) -> Choice {
  claim if succeeds {
    result is :name(place)
      and current.plan.field.get(place) is some(chosen)
      and chosen.id == candidate
      and (held_in.charter.rules.may_vote_for_self or chosen.account != account)
  }

  place = current.plan.field.find_where(it => it.id == candidate)
    else fail calls.invalid("That name isn't on this ballot.")
  if not access.may_name(held_in, account, current.plan.field[place]) {
    fail calls.invalid("The rules don't let you vote for yourself.")
  }

  :name(place)
}

// This looks inside the urn, so it mustn't return anything.
pub fn drop_in_urn(edit db: State, id: ScrutinyId, names: Size, choice: Choice) {
  spec was = old db.urn(id.key(), private_rows.read_as(urn_owner))
  claim db.urn(id.key(), private_rows.read_as(urn_owner)) is some(now)
    and if was is some(earlier) {
      now.ballots() == earlier.ballots() + 1 and now.has_all_of(earlier)
    } else {
      now.ballots() == 1
    }

  var tally = db.urn(id.key(), private_rows.read_as(urn_owner)) else Tally.empty(names)
  tally.add(choice)
  db.urns.put(id.key(), Private(urn_owner, tally))
}
