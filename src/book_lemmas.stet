// The steps by which a mutation shows that it keeps the books valid. None of this runs.
import ../share/grading { Grade }
import ../share/refund { Item, Items }
import ./books { agree, are_valid, is_sound, names }
import ./records { Order, Return, Stamp }
import ./state { State }

// A change to one return and its order leaves the order's other returns as right as they were.
pub proof fn one_return_changed(before: State, after: State, id: Text, number: Int) {
  require after.returns.differs_only_at(before.returns, number)
  require after.orders.differs_only_at(before.orders, id)
  require if before.returns.row(number) is some(earlier) { earlier.order_id == id }
  claim if are_valid(before)
      and before.orders.row(id) is some(was)
      and after.orders.row(id) is some(now)
      and after.returns.row(number) is some(saved)
      and saved.order_id == id
      and is_sound_step(was, now, number, saved) {
    are_valid(after)
  }

  if are_valid(before)
      and before.orders.row(id) is some(was)
      and after.orders.row(id) is some(now)
      and after.returns.row(number) is some(saved)
      and saved.order_id == id
      and is_sound_step(was, now, number, saved) {
    prove every other: Int, it: Return {
      if other != number and agree(was, other, it) { agree(now, other, it) }
    } by {
      others_still_agree(was, now, number, other, it)
    }

    prove every other: Int {
      if other != number and names(now, other) { names(was, other) }
    }

    prove books.orders_name_their_own_returns(after)
  }
}

pub spec fn is_sound_step(was: Order, now: Order, number: Int, saved: Return) -> Bool {
  differ_only_for(was, now, number) and is_sound(now) and agree(now, number, saved)
}

pub proof fn paying_is_sound(order: Order, number: Int, saved: Return, by: Stamp) {
  claim if is_sound(order)
      and agree(order, number, saved)
      and saved.awaits_payment()
      and order.with_payment(number, saved.grades(), by) returns now {
    is_sound_step(order, now, number, Return { ..saved, payout: :paid })
  }

  if is_sound(order)
      and agree(order, number, saved)
      and saved.awaits_payment()
      and order.with_payment(number, saved.grades(), by) returns now {
    prove books.fit_prices(saved.grades(), saved.items)
    settles_its_items(order, number, saved, saved.grades(), now.items)
  }
}

proof fn settles_its_items(
  order: Order,
  number: Int,
  saved: Return,
  grades: [Grade],
  items: Items,
) {
  require saved.canceled is none
    and books.holds_its_items(order, number, saved)
    and books.fit_prices(grades, saved.items)
  require refund.settled(order.items, grades) == items
  claim books.are_refunded_as(items, grades)
  claim every i, item in order.items {
    if item.return_number == number {
      items[i] == Item { ..item, is_refunded: true, deduction: items[i].deduction }
    } else {
      items[i] == item
    }
  }
}

pub spec fn differ_only_for(was: Order, now: Order, number: Int) -> Bool {
  now.items.size == was.items.size
    and (every i, item in was.items {
      now.items[i] == item
        or ((item.return_number else number) == number and now.items[i].return_number == number)
    })
    and (now.payments == was.payments
      or (now.payments.last() is some(newest)
        and newest.return_number == number
        and now.payments == was.payments + [newest]))
}

proof fn others_still_agree(was: Order, now: Order, number: Int, other: Int, saved: Return) {
  require differ_only_for(was, now, number) and other != number and agree(was, other, saved)
  claim agree(now, other, saved)
}
