// The tests that State.rules puts each changed row to. `was` is the row before the change, and
// `now` is the row after it.
import ../share/grading { Grade }
import ../share/pricing { Money }
import ../share/refund { Item, Refund }
import ../share/returning { ReturnedItem }
import ./records { Order, Return }

// What was paid but is neither refunded nor kept.
pub fn unaccounted(order: Order) -> Money {
  order.paid - order.refunded() - order.standing().money_kept()
}

// Whether the earlier payments stay, and any new one is the caller's and itemizes just this change.
pub fn keeps_payments(was: Order, now: Order, user_id: Str) -> Bool {
  if now.payments == was.payments { return true }
  newest = now.payments.last() else return false
  now.payments[..now.payments.size - 1] == was.payments
    and newest.by.user_id == user_id
    and newest.refund == Refund { before: was.standing(), after: now.standing() }
}

// A payment only covers the items that it marks as refunded, so one that stays marked isn't covered
// by another.
pub fn keeps_refunded_items(was: Order, now: Order) -> Bool {
  not was.has_returns() or all_items(was, now, (old_item, item) => {
    not old_item.is_refunded or (item.is_refunded and item.return_number == old_item.return_number)
  })
}

pub fn keeps_prices(was: Order, now: Order) -> Bool {
  if not was.has_returns() { return true }
  now.sale == was.sale
    and now.paid == was.paid
    and all_items(was, now, (a, b) => a.price == b.price)
}

// Whether every item is still there, and passes `test` as it was and as it is.
pub fn all_items(was: Order, now: Order, test: fn(Item, Item) -> Bool) -> Bool {
  if now.items.size != was.items.size { return false }
  for position, item in was.items {
    if not test(item, now.items[position]) { return false }
  }

  true
}

// An item has room for one return's number, so two returns can't both pass this for the same item.
pub fn holds_its_items(number: Int, saved: Return, order: Order) -> Bool {
  saved.items.all(returned => {
    order.items.get(returned.position) is some(item)
      and item.return_number == number
      and item.price == returned.price
  })
}

pub fn keeps_history(was: Return, now: Return) -> Bool {
  (now.order_id, now.items, now.reason, now.note, now.opened)
      == (was.order_id, was.items, was.reason, was.note, was.opened)
    and (was.inspection is none or now.inspection == was.inspection)
    and (was.appeal is none or now.appeal == was.appeal)
    and (was.decision is none or now.decision == was.decision)
    and (was.canceled is none or now == was)
}

pub fn are_within_prices(grades: [Grade], items: [ReturnedItem]) -> Bool {
  if grades.size != items.size { return false }
  for i, grade in grades {
    if grade.position != items[i].position or grade.deduction > items[i].price { return false }
  }

  true
}

pub fn are_no_higher(grades: [Grade], appealed: [Grade]) -> Bool {
  for i, grade in grades {
    earlier = appealed.get(i) else return false
    if grade.deduction > earlier.deduction { return false }
  }

  true
}
