// Casting a ballot. Nothing here puts who chose whom in a table, the log or a reply. The store's
// journal does show it (README.md, Limits).
import calls
import server/backend { Tx, User }
import server/private_rows { Private }
import ./absences
import ./access
import ./carrying
import ./charter { Elector }
import ./election { Election, ScrutinyId }
import ./scrutiny { Scrutiny, Voter }
import ./state { State, urn_owner }
import ./tally { Choice, Tally }

// `candidate` is an id on the roll, or none for a blank ballot. The ballot is the caller's own,
// unless `paper_id` names a paper that he's carrying.
export mutation cast(
  _user: User,
  edit db: State,
  edit tx: Tx,
  id: ScrutinyId,
  candidate: Text?,
  paper_id: Text? = none,
) {
  spec key = id.key()

  // An elector who is called can always cast a ballot that the rules allow, and nobody else can.
  claim succeeds
    == old (access.in_play(db, id) is some((held, called))
      and if paper_id is some(asked_for) {
        may_cast_carried(held, called, tx.user_id, asked_for, candidate)
      } else {
        may_cast(held, called, tx.user_id, candidate)
      })

  // It goes to the name that he chose, in that scrutiny's urn, and he's marked as having voted.
  claim if succeeds {
    old db.scrutinies.row(key) is some(called)
      and db.scrutinies.row(key) is some(saved)
      and (if paper_id is none {
        saved.voted == called.voted + [Text(old tx.user_id)]
      } else {
        saved.voted == called.voted and called.paper is some(out) and saved.has_vote_of(out.elector)
      })
      and db.urns.differs_only_at(old db.urns, key)
      and blanks_in(db, key) == blanks_in(old db, key) + Int(candidate is none)
      and every place in 0..called.plan.field.size {
        votes_in(db, key, place)
          == votes_in(old db, key, place) + Int(is_chosen(called, place, candidate))
      }
  }

  // It ends his mark and no other, and closes the scrutiny unless there's more to wait for.
  claim if succeeds {
    old access.in_play(db, id) is some((held, called))
      and access.in_play(db, id) is some((later, saved))
      and (every elector: Elector {
        is_his = if paper_id is none {
          elector.account == old tx.user_id
        } else {
          called.paper?.elector == elector
        }

        later.away.has(elector) == (held.away.has(elector) and not is_his)
      })
      and (saved.stage is :open) == absences.is_waiting(later, Scrutiny {
        ..saved,
        paper: if paper_id is none { called.paper } else { none },
      })
  }

  var (held, current) = access.scrutiny(db, id)
  voter: Voter = if paper_id is some(out) {
    :carried(carrying.use_paper(edit db, tx, id.election, edit current, out))
  } else {
    current.mark_voted(tx.user_id)
    :own(tx.user_id)
  }

  choice = if candidate is some(chosen) {
    named(held, current, voter, chosen)
  } else {
    Choice.blank
  }

  drop_in_urn(edit db, id, current.plan.field.size, choice)
  db.scrutinies.put(id.key(), current)
  absences.end_mark(edit db, id.election, edit held, voter)
  absences.close_if_due(edit db, tx, held, id, current)
}

fn named(held: Election, current: Scrutiny, voter: Voter, candidate: Str) -> Choice {
  claim if succeeds {
    result is :name(place)
      and current.plan.field.get(place) is some(chosen)
      and chosen.id == candidate
      and (held.charter.rules.may_vote_for_self or match voter {
        :own(account) => chosen.account != account
        :carried(elector) => chosen.id != elector.id
      })
  }

  place = current.plan.field.find_where(it => it.id == candidate)
    else fail calls.invalid("That name isn't on this ballot.")
  if not access.may_name(held, voter, current.plan.field[place]) {
    fail calls.invalid("The rules don't let you vote for yourself.")
  }

  :name(place)
}

// This looks inside the urn, so it mustn't return anything.
pub fn drop_in_urn(edit db: State, id: ScrutinyId, names: Size, choice: Choice) {
  spec was = old db.urn(id.key(), private_rows.read_as(urn_owner))
  claim db.urn(id.key(), private_rows.read_as(urn_owner)) is some(now)
    and if was is some(earlier) {
      now.ballots() == earlier.ballots() + 1 and now.has_all_of(earlier)
    } else {
      now.ballots() == 1
    }

  var tally = db.urn(id.key(), private_rows.read_as(urn_owner)) else Tally.empty(names)
  tally.add(choice)
  db.urns.put(id.key(), Private(urn_owner, tally))
}

// ## What the claims above ask for

spec fn may_cast(held: Election, called: Scrutiny, account: Str, candidate: Text?) -> Bool {
  called.stage is :open
    and not called.voted.has(account)
    and (any voter in called.plan.voters { voter.account == account })
    and (candidate is none or any place, name in called.plan.field {
      is_chosen(called, place, candidate)
        and (held.charter.rules.may_vote_for_self or name.account != account)
    })
}

spec fn may_cast_carried(
  held: Election,
  called: Scrutiny,
  account: Str,
  paper_id: Str,
  candidate: Text?,
) -> Bool {
  out = called.paper else return false
  called.stage is :open
    and out.id == paper_id
    and out.first.account == account
    and out.second is not none
    and out.elector.account is none
    and called.plan.voters.has(out.elector)
    and (every ballot in called.carried { ballot.elector.id != out.elector.id })
    and (candidate is none or any place, name in called.plan.field {
      is_chosen(called, place, candidate)
        and (held.charter.rules.may_vote_for_self or name.id != out.elector.id)
    })
}

// A ballot lists each monk once. If one were listed twice, only the first would get his vote.
spec fn is_chosen(called: Scrutiny, place: Int, candidate: Text?) -> Bool {
  called.plan.field.find_where(name => name.id == candidate) == place
}

spec fn votes_in(db: State, key: (Int, Int), place: Int) -> Int {
  db.urn(key, private_rows.read_as(urn_owner))?.votes.get(place) else 0
}

spec fn blanks_in(db: State, key: (Int, Int)) -> Int {
  db.urn(key, private_rows.read_as(urn_owner))?.blank else 0
}
