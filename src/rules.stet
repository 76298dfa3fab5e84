// The tests that State.rules puts each changed row to. `was` is the row before the change, and
// `now` is the row after it.
import ../share/grading { Grade }
import ../share/refund { Item }
import ../share/returning { ReturnedItem }
import ./records { Order, Return }

pub fn keeps_prices(was: Order, now: Order) -> Bool {
  if not was.has_returns() { return true }
  now.sale == was.sale
    and now.paid == was.paid
    and all_items(was, now, (a, b) => a.price == b.price)
}

// Whether every item is still there, and passes `test` as it was and as it is.
pub fn all_items(was: Order, now: Order, test: fn(Item, Item) -> Bool) -> Bool {
  if now.items.size != was.items.size { return false }
  for position, item in was.items {
    if not test(item, now.items[position]) { return false }
  }

  true
}

// An item has room for one return's number, so two returns can't both pass this for the same item.
pub fn holds_its_items(number: Int, saved: Return, order: Order) -> Bool {
  saved.items.all(returned => {
    order.items.get(returned.position) is some(item)
      and item.return_number == number
      and item.price == returned.price
  })
}

pub fn keeps_history(was: Return, now: Return) -> Bool {
  (now.order_id, now.items, now.reason, now.note, now.opened)
      == (was.order_id, was.items, was.reason, was.note, was.opened)
    and (was.inspection is none or now.inspection == was.inspection)
    and (was.canceled is none or now == was)
}

pub fn are_within_prices(grades: [Grade], items: [ReturnedItem]) -> Bool {
  if grades.size != items.size { return false }
  for i, grade in grades {
    if grade.position != items[i].position or grade.deduction > items[i].price { return false }
  }

  true
}
