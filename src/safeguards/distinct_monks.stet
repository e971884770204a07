// The check behind `State.invariants`, that no two monks share a name or an account.
import ../state { State }

pub fn monks_are_distinct(db: State) -> Bool {
  claim if result { db.has_distinct_monks() }

  roll = db.monks.all().to_list()
  var names = Set<Text>(), accounts = Set<Text>()
  for done, (_, monk) in roll {
    invariant every i in 0..done {
      names.has(roll[i].1.particulars.name)
        and if roll[i].1.account is some(account) { accounts.has(account) }
    }

    invariant every j in 0..done {
      every i in 0..j { roll[i].1.is_unlike(roll[j].1) }
    }

    if names.has(monk.particulars.name) { return false }
    names.add(monk.particulars.name)
    account = monk.account else continue
    if accounts.has(account) { return false }
    accounts.add(account)
  }

  true
}
