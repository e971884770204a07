// The rules on what stays as it is, once an election has been frozen or has ended.
import server/saved_state { Tx }
import ../state { State }

pub fn rules(before: State, after: State, edit tx: Tx) {
  is_frozen = charters_are_frozen(before, after)
  kept_frozen = tx.keeps_rule("frozen rules and names never change", is_frozen)
  proved require kept_frozen

  is_in_turn = elections_take_turns(before, after)
  kept_turns = tx.keeps_rule("only one election is under way", is_in_turn)
  proved require kept_turns

  tellers_stay = tellers_are_electors_and_stay(before, after)
  kept_desk = tx.keeps_rule("tellers are electors, and are never removed", tellers_stay)
  proved require kept_desk

  can_sign = new_tellers_have_accounts(before, after)
  kept_signing = tx.keeps_rule("no teller votes before the tellers", can_sign)
  proved require kept_signing

  endings_stay = ended_elections_stay(before, after)
  kept_endings = tx.keeps_rule("an election that has ended never changes", endings_stay)
  proved require kept_endings

  minutes_stay = after.minutes.all_old_rows(before.minutes, _ => false)
  kept_minutes = tx.keeps_rule("a line of the minutes never changes", minutes_stay)
  proved require kept_minutes
}

fn charters_are_frozen(before: State, after: State) -> Bool {
  after.elections.all_changes(before.elections, (_, was, now) => {
    was is none or now?.charter == was?.charter
  })
}

// A new election takes the next number, once the last has ended. So only the latest is under way.
fn elections_take_turns(before: State, after: State) -> Bool {
  latest = before.elections.size()
  is_under_way = before.elections.get(latest) is some(last) and last.ending is none
  after.elections.all_changes(before.elections, (id, was, _) => {
    was is not none or (id == latest + 1 and not is_under_way)
  })
}

fn tellers_are_electors_and_stay(before: State, after: State) -> Bool {
  after.elections.all_changes(before.elections, (_, was, now) => {
    later = now else return false
    earlier = was?.tellers else []
    earlier.all(teller => later.tellers.has(teller))
      and later.tellers.all(teller => earlier.has(teller) or later.charter.electors.has(teller))
  })
}

fn new_tellers_have_accounts(before: State, after: State) -> Bool {
  after.elections.all_changes(before.elections, (_, was, now) => {
    earlier = was?.tellers else []
    (now?.tellers else []).all(teller => earlier.has(teller) or teller.account is not none)
  })
}

fn ended_elections_stay(before: State, after: State) -> Bool {
  after.elections.all_old_rows(before.elections, was => was.ending is none)
    and after.scrutinies.all_changes(before.scrutinies, (key, _, _) => {
      before.elections.get(key.0)?.ending is none
    })
    and after.minutes.all_changes(before.minutes, (key, _, _) => {
      before.elections.get(key.0)?.ending is none
    })
}
