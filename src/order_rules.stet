// The rules about orders and their money, which state.stet names. Each looks at the rows that a
// change has touched. `was` is a row before the change, and `now` is the row after it.
import server/saved_state { Tx }
import ../share/refund
import ../share/refund { Item, Standing }
import ./order_numbers { number_key }
import ./records { Order, Payment }
import ./roles
import ./state { State }

pub fn are_changed_by_agents(before: State, after: State, tx: Tx) -> Bool {
  may_serve = roles.with_rank(tx.role).may(:serve)
  after.orders.all_changes(before.orders, (_, _, _) => may_serve)
    and after.customers.all_changes(before.customers, (_, _, _) => may_serve)
}

pub fn new_numbers_are_unique(before: State, after: State) -> Bool {
  after.orders.all_new_values(
    before.orders,
    order => order.sale.number,
    number => after.orders.count_by(it => it.number, number_key(number)) == 1,
  )
}

pub fn prices_stay(before: State, after: State) -> Bool {
  all_with_returns(before, after, (was, now) => {
    now.sale == was.sale
      and now.paid == was.paid
      and all_items(was, now, (old_item, item) => item.price == old_item.price)
  })
}

// A payment only covers the items that it marks as refunded, so one that stays marked isn't covered
// by another.
pub fn refunded_items_stay(before: State, after: State) -> Bool {
  all_with_returns(before, after, (was, now) => {
    all_items(was, now, (old_item, item) => {
      not old_item.is_refunded
        or (item.is_refunded and item.return_number == old_item.return_number)
    })
  })
}

pub fn items_stay_held(before: State, after: State) -> Bool {
  all_with_returns(before, after, (was, now) => {
    all_items(was, now, (old_item, item) => {
      number = old_item.return_number else return true
      item.return_number == number or after.returns.get(number)?.canceled is not none
    })
  })
}

// The earlier payments stay, and any new ones are the caller's and itemize just this change.
pub fn payments_stay(before: State, after: State, user_id: Str) -> Bool {
  after.orders.all_changes(before.orders, (_, old_order, new_order) => {
    now = new_order else return false
    was = old_order else return now.payments.is_empty()
    if now.payments == was.payments { return true }
    if now.payments.size <= was.payments.size { return false }
    added = now.payments[was.payments.size..]
    now.payments[..was.payments.size] == was.payments
      and added.all(payment => payment.by.user_id == user_id)
      and lead_from(was.standing(), added, now.standing())
  })
}

// Whether each payment starts where the one before it left the order.
pub fn lead_from(start: Standing, payments: [Payment], end: Standing) -> Bool {
  payments.first()?.refund.before == start
    and payments.last()?.refund.after == end
    and every i in 1..payments.size { payments[i].refund.before == payments[i - 1].refund.after }
}

// Each new payment carries the grades that stand for its return, and was worked out from those.
pub fn payments_follow_grades(before: State, after: State) -> Bool {
  after.orders.all_changes(before.orders, (_, old_order, new_order) => {
    (some(was), some(now)) = (old_order, new_order) else return true
    if now.payments.size <= was.payments.size { return true }
    added = now.payments[was.payments.size..]
    refunds = refund.quote_in_turn(was.items, was.sale.promotion, added.map(it => it.grades))
    every i, payment in added {
      after.returns.get(payment.return_number) is some(saved)
        and payment.grades == saved.grades()
        and payment.refund == refunds[i]
        and payment.counts_faults
    }
  })
}

// Until an order has returns, a correction may change anything in it.
fn all_with_returns(before: State, after: State, test: fn(Order, Order) -> Bool) -> Bool {
  after.orders.all_changes(before.orders, (_, old_order, new_order) => {
    was = old_order else return true
    now = new_order else return false
    not was.has_returns() or test(was, now)
  })
}

// Whether every item is still there, and passes `test` as it was and as it is.
fn all_items(was: Order, now: Order, test: fn(Item, Item) -> Bool) -> Bool {
  if now.items.size != was.items.size { return false }
  for position, item in was.items {
    if not test(item, now.items[position]) { return false }
  }

  true
}
