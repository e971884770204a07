// The rules on what only a secretary may do.
import server/saved_state { Tx }
import ../charter { Elector }
import ../roles { Role }
import ../scrutiny { Scrutiny }
import ../state { State }

pub fn rules(before: State, after: State, edit tx: Tx) {
  is_secretary = tx.role >= Role.secretary.rank()

  only_own_name = after.names.all_changes(before.names, (id, _, _) => id == tx.user_id)
  kept_names =
    tx.keeps_rule("only the secretary can set someone else's name", is_secretary or only_own_name)
  proved require kept_names

  same_roll = after.monks.all_changes(before.monks, (_, _, _) => false)
  kept_roll = tx.keeps_rule("only the secretary keeps the roll", is_secretary or same_roll)
  proved require kept_roll

  same_setup = after.upcoming == before.upcoming
  kept_setup = tx.keeps_rule("only the secretary enters the rules", is_secretary or same_setup)
  proved require kept_setup

  may_preside = is_secretary or members_do_not_preside(before, after)
  kept_chair = tx.keeps_rule("only the secretary presides", may_preside)
  proved require kept_chair

  may_mark = secretaries_mark_electors(before, after, is_secretary)
  kept_marks = tx.keeps_rule("only the secretary marks an elector away or back", may_mark)
  proved require kept_marks
}

// Who may end an election is left to countersigning.stet.
fn members_do_not_preside(before: State, after: State) -> Bool {
  after.elections.all_changes(before.elections, (_, was, now) => {
    (some(earlier), some(later)) = (was, now) else return false
    later.tellers == earlier.tellers
  })
    and after.scrutinies.all_changes(before.scrutinies, (key, was, now) => {
      (some(earlier), some(later)) = (was, now) else return true
      match earlier.stage {
        :ready => later.stage is :ready
        :open => later.stage is :open or lacks_only_those_away(before, key.0, later)
        else => true
      }
    })
}

pub fn lacks_only_those_away(db: State, election: Int, closed: Scrutiny) -> Bool {
  away = db.elections.get(election)?.away else []
  closed.plan.voters.all(voter => closed.has_vote_of(voter) or away.has(voter))
}

// An election begins with nobody away, and only a secretary marks anyone. A mark also goes when
// that elector votes.
fn secretaries_mark_electors(before: State, after: State, is_secretary: Bool) -> Bool {
  after.elections.all_changes(before.elections, (id, was, now) => {
    later = now else return true
    earlier = was else return later.away.is_empty()
    later.away.all(it => earlier.away.has(it) or (is_secretary and later.charter.electors.has(it)))
      and earlier.away.all(
        it => later.away.has(it) or is_secretary or has_just_voted(before, after, id, it)
      )
  })
}

fn has_just_voted(before: State, after: State, election: Int, elector: Elector) -> Bool {
  not after.scrutinies.all_changes(before.scrutinies, (key, was, now) => {
    (some(earlier), some(later)) = (was, now) else return true
    key.0 != election or earlier.has_vote_of(elector) or not later.has_vote_of(elector)
  })
}
