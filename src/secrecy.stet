// Proofs that no screen or mutation gives away a choice, or what's in an urn. Nothing calls these.
import server/backend { Tx, User }
import server/private_rows { Private }
import ./election { ScrutinyId }
import ./records
import ./room
import ./state { State, urn_owner }
import ./tally { Tally }
import ./tellers
import ./voting

// Putting any other ballots in an urn makes no difference to what the chapter room shows anyone,
// except to a teller while that count is being checked, once he has his screen back.
pub fn room_hides_urn(edit db: State, reader: User, id: ScrutinyId, other: Tally) -> ProofOnly<Bool>
    fails nothing {
  claim result

  is_being_checked = db.scrutinies.get(id.key())?.stage is some(:counting(_))
  is_teller = db.elections.get(id.election) is some(held) and held.has_teller(reader.id)
  if is_being_checked and is_teller and not db.lent_screens.has(reader.id) {
    return proof_only(true)
  }

  before = reply_to(() => room.latest(reader, db))
  db.urns.put(id.key(), Private(urn_owner, other))
  after = reply_to(() => room.latest(reader, db))
  proof_only(identical(before, after))
}

// It makes no difference to anyone's view of a record.
pub fn record_hides_urn(
  edit db: State,
  reader: User,
  asked: Int,
  id: ScrutinyId,
  other: Tally,
) -> ProofOnly<Bool> fails nothing {
  claim result

  before = reply_to(() => records.one(reader, db, asked))
  db.urns.put(id.key(), Private(urn_owner, other))
  after = reply_to(() => records.one(reader, db, asked))
  proof_only(identical(before, after))
}

// The next three take two worlds that are alike outside their urns, and show that they stay so.

// It doesn't matter which allowed ballot a voter casts, on his own paper or a carried one.
pub fn choice_stays_in_urn(
  edit first: World,
  edit second: World,
  voter: User,
  id: ScrutinyId,
  choice: Text?,
  other: Text?,
  paper_id: Text?,
) -> ProofOnly<Bool> fails nothing {
  claim result

  voting.cast(voter, edit first.db, edit first.tx, id, choice, paper_id: paper_id) catch _ {
    return proof_only(true)
  }

  voting.cast(voter, edit second.db, edit second.tx, id, other, paper_id: paper_id) catch _ {
    return proof_only(true)
  }

  proof_only(if old first.looks_like(second) { first.looks_like(second) })
}

// The same ballot gets the same reply, whatever is in the urn already.
pub fn vote_hides_urn(
  edit first: World,
  edit second: World,
  voter: User,
  id: ScrutinyId,
  choice: Text?,
  paper_id: Text?,
) -> ProofOnly<Bool> fails nothing {
  claim result

  reply =
    reply_to(() => voting.cast(voter, edit first.db, edit first.tx, id, choice, paper_id: paper_id))
  other = reply_to(
    () => voting.cast(voter, edit second.db, edit second.tx, id, choice, paper_id: paper_id)
  )
  proof_only(
    if old first.looks_like(second) { identical(reply, other) and first.looks_like(second) }
  )
}

// So does a confirmation. Only the second teller's, which announces the count, saves anything of
// it.
pub fn confirmation_hides_urn(
  edit first: World,
  edit second: World,
  teller: User,
  id: ScrutinyId,
) -> ProofOnly<Bool> fails nothing {
  claim result

  is_teller =
    first.db.elections.get(id.election) is some(held) and held.has_teller(first.tx.user_id)
  is_second = first.db.scrutinies.get(id.key())?.stage is some(:counting(review))
    and review.confirmed_by is some(earlier)
    and earlier != first.tx.user_id
  if is_teller and is_second and first.db.urns.get(id.key()) != second.db.urns.get(id.key()) {
    return proof_only(true)
  }

  reply = reply_to(() => tellers.confirm(teller, edit first.db, edit first.tx, id))
  other = reply_to(() => tellers.confirm(teller, edit second.db, edit second.tx, id))
  proof_only(
    if old first.looks_like(second) { identical(reply, other) and first.looks_like(second) }
  )
}

// All that a mutation can change.
pub data World { db: State, tx: Tx }

spec fn World.looks_like(self, other: World) -> Bool {
  // A new table won't compile until it's listed here.
  State { names, monks, upcoming, elections, scrutinies, urns: _, minutes, lent_screens } = @db
  identical(@tx, other.tx)
    and identical(names, other.db.names)
    and identical(monks, other.db.monks)
    and identical(upcoming, other.db.upcoming)
    and identical(elections, other.db.elections)
    and identical(scrutinies, other.db.scrutinies)
    and identical(minutes, other.db.minutes)
    and identical(lent_screens, other.db.lent_screens)
}

// A refusal could give something away too, so it's compared like any other reply.
type Reply<T, E> = answered(T) | refused(E)

fn reply_to<T, E>(query: fn() -> T fails E) -> Reply<T, E> {
  :answered(query() catch failure { return :refused(failure) })
}
