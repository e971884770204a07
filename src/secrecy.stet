// Proofs that the screens give nothing away about what's in an urn. Nothing calls these.
import server/backend { User }
import server/private_rows { Private }
import ./election { ScrutinyId }
import ./records
import ./room
import ./state { State, urn_owner }
import ./tally { Tally }

// Putting any other ballots in an urn makes no difference to what the chapter room shows anyone,
// except to a teller while that count is being checked.
pub fn room_hides_urn(edit db: State, reader: User, id: ScrutinyId, other: Tally) -> ProofOnly<Bool>
    fails nothing {
  claim result

  is_being_checked = db.scrutinies.get(id.key())?.stage is some(:counting(_))
  is_teller = db.elections.get(id.election) is some(held) and held.has_teller(reader.id)
  if is_being_checked and is_teller { return proof_only(true) }

  before = reply_to(() => room.latest(reader, db))
  db.urns.put(id.key(), Private(urn_owner, other))
  after = reply_to(() => room.latest(reader, db))
  proof_only(identical(before, after))
}

// It makes no difference to anyone's view of a record.
pub fn record_hides_urn(
  edit db: State,
  reader: User,
  asked: Int,
  id: ScrutinyId,
  other: Tally,
) -> ProofOnly<Bool> fails nothing {
  claim result

  before = reply_to(() => records.one(reader, db, asked))
  db.urns.put(id.key(), Private(urn_owner, other))
  after = reply_to(() => records.one(reader, db, asked))
  proof_only(identical(before, after))
}

// A refusal could give something away too, so it's compared like any other reply.
type Reply<T, E> = answered(T) | refused(E)

fn reply_to<T, E>(query: fn() -> T fails E) -> Reply<T, E> {
  :answered(query() catch failure { return :refused(failure) })
}
