// These tests break each rule in `State.rules` on purpose. The mutations never do, so nothing else
// would notice if a rule were weakened or removed. The same works for a rule that you add.
import ./orders { outfit }
import ./records { Stamp }

fn stamped(user_id: Str) -> Stamp { Stamp { user_id, at: Moment.epoch() } }

// Returns whether the rules let `user_id` make this edit, starting from a State in which Ann has
// entered one order.
fn is_allowed(user_id: Str, role: Int = 0, make_edit: fn(edit State)) -> Bool {
  var before = State {}
  before.orders.insert("1", Order.from_sale(outfit(), stamped("ann")) else never)
  var after = copy before, tx = saved_state.fake_tx(user_id, Moment.epoch(), role)
  make_edit(edit after)
  saved_state.run_rules(before, after, edit tx)
  tx.broken_rule is none  // It's an Error, whose text() is the rule's message, or else its name.
}

test "only a manager can set someone else's name" {
  expect is_allowed("ann", current => current.names.put("ann", "Ann"))
  expect not is_allowed("bo", current => current.names.put("ann", "Ann"))
  expect is_allowed("bo", Role.manager.rank(), current => current.names.put("ann", "Ann"))
}

test "an order is never removed" {
  expect not is_allowed("ann", current => current.orders.remove("1"))
}

test "only an agent or a manager changes an order" {
  order = Order.from_sale(outfit("B-2"), stamped("ann")) else never
  role = each(Role.all)
  expect is_allowed("ann", role.rank(), current => current.orders.put("2", order))
    == (role != :inspector)
}
