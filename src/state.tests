// These tests break each rule in `State.rules` on purpose. The mutations never do, so nothing else
// would notice if a rule were weakened or removed.
import ./roll { day, particulars }

// Returns whether the rules let `user_id` make this edit, starting from an empty State.
fn is_allowed(user_id: Str, role: Int = 0, make_edit: fn(edit State)) -> Bool {
  before = State {}
  var after = copy before, tx = saved_state.fake_tx(user_id, Moment.epoch(), role)
  make_edit(edit after)
  saved_state.run_rules(before, after, edit tx)
  tx.broken_rule is none  // It's an Error, whose text() is the rule's message, or else its name.
}

test "only the secretary can set someone else's name" {
  expect is_allowed("ann", current => current.names.put("ann", "Ann"))
  expect not is_allowed("bo", current => current.names.put("ann", "Ann"))
  expect is_allowed("bo", Role.secretary.rank(), current => current.names.put("ann", "Ann"))
}

test "only the secretary keeps the roll" {
  monk = Monk { particulars: particulars("Bede") }
  expect is_allowed("ann", Role.secretary.rank(), current => current.monks.put("1", monk))
  expect not is_allowed("bo", current => current.monks.put("1", monk))
}

test "only the secretary enters the rules" {
  setup = Setup { house: "Jarrow", day: day("2027-03-01"), rules: house_rules.Rules {} }
  expect is_allowed("ann", Role.secretary.rank(), current => current.upcoming = Upcoming { setup })
  expect not is_allowed("bo", current => current.upcoming = Upcoming { setup })
}
