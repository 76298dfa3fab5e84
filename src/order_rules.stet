// The rules about orders and their money, which State.rules names. Each looks at the rows that a
// change has touched. `was` is a row before the change, and `now` is the row after it.
import ../share/refund { Item, Refund }
import ./records { Order }
import ./state { State }

pub fn prices_stay(before: State, after: State) -> Bool {
  all_with_returns(before, after, (was, now) => {
    now.sale == was.sale
      and now.paid == was.paid
      and all_items(was, now, (old_item, item) => item.price == old_item.price)
  })
}

// A payment only covers the items that it marks as refunded, so one that stays marked isn't covered
// by another.
pub fn refunded_items_stay(before: State, after: State) -> Bool {
  all_with_returns(before, after, (was, now) => {
    all_items(was, now, (old_item, item) => {
      not old_item.is_refunded
        or (item.is_refunded and item.return_number == old_item.return_number)
    })
  })
}

pub fn items_stay_held(before: State, after: State) -> Bool {
  all_with_returns(before, after, (was, now) => {
    all_items(was, now, (old_item, item) => {
      number = old_item.return_number else return true
      item.return_number == number or after.returns.get(number)?.canceled is not none
    })
  })
}

// The earlier payments stay, and any new one is the caller's and itemizes just this change.
pub fn payments_stay(before: State, after: State, user_id: Str) -> Bool {
  after.orders.all_changes(before.orders, (_, old_order, new_order) => {
    now = new_order else return false
    was = old_order else return now.payments.is_empty()
    if now.payments == was.payments { return true }
    newest = now.payments.last() else return false
    now.payments[..now.payments.size - 1] == was.payments
      and newest.by.user_id == user_id
      and newest.refund == Refund { before: was.standing(), after: now.standing() }
  })
}

// A new payment carries the grades that stand for its return, and was worked out from those.
pub fn payments_follow_grades(before: State, after: State) -> Bool {
  after.orders.all_changes(before.orders, (_, old_order, new_order) => {
    (some(was), some(now)) = (old_order, new_order) else return true
    newest = now.payments.get(was.payments.size) else return true
    saved = after.returns.get(newest.return_number) else return false
    newest.grades == saved.grades()
      and newest.refund == was.quote(newest.grades)
      and newest.counts_faults
  })
}

// Until an order has returns, a correction may change anything in it.
fn all_with_returns(before: State, after: State, test: fn(Order, Order) -> Bool) -> Bool {
  after.orders.all_changes(before.orders, (_, old_order, new_order) => {
    was = old_order else return true
    now = new_order else return false
    not was.has_returns() or test(was, now)
  })
}

// Whether every item is still there, and passes `test` as it was and as it is.
fn all_items(was: Order, now: Order, test: fn(Item, Item) -> Bool) -> Bool {
  if now.items.size != was.items.size { return false }
  for position, item in was.items {
    if not test(item, now.items[position]) { return false }
  }

  true
}
