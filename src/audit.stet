// Finds the rows for State.invariants to test: all of them at a start, and after a change just
// those that it may have made wrong.
import ./books { every_return, names, orders_name_their_own_returns }
import ./records { Order, Return }
import ./state { State }

pub fn all_rows_pass(db: State) -> Bool {
  claim result == books.are_valid(db)

  db.orders.keys_in(:all).all(id => order_passes(db, id))
    and db.returns.keys_in(:all).all(number => return_passes(db, number, books.agree))
}

fn order_passes(db: State, id: Text) -> Bool {
  claim result
    == (db.orders.row(id) is some(order) and books.is_sound(order) and every number: Int {
      if names(order, number) {
        db.returns.row(number) is some(saved) and saved.order_id == id
      }
    })

  order = db.orders.get(id) else return false
  books.unaccounted(order) == 0
    and books.matches_its_sale(order)
    and books.kept_items_are_untouched(order)
    and numbers_in(none, order)
      .all(number => db.returns.get(number) is some(saved) and saved.order_id == id)
}

fn return_passes(db: State, number: Int, test: fn(Order, Int, Return) -> Bool) -> Bool {
  saved = db.returns.get(number) else return false
  db.orders.get(saved.order_id) is some(order) and test(order, number, saved)
}

// Whether each return's order exists, and each return that an order names exists and is its own.
pub fn are_linked(before: State, after: State) -> Bool {
  all_returns(before, after, (_, _, _) => true)
}

// Tests each return with its order, if the change has touched either of them.
pub fn all_returns(before: State, after: State, test: fn(Order, Int, Return) -> Bool) -> Bool {
  // It never refuses valid books.
  claim if rows_stay(before, after)
      and orders_name_their_own_returns(before)
      and orders_name_their_own_returns(after)
      and every_return(after, test) {
    result
  }

  after.returns.all_changes(before.returns, (number, _, _) => return_passes(after, number, test))
    and after.orders.all_changes(before.orders, (id, was, now) => {
      order = now else return false
      numbers_in(was, order).all(number => {
        after.returns.get(number) is some(saved)
          and saved.order_id == id
          and test(order, number, saved)
      })
    })
}

// The returns that an order named before the change or names after it, each once.
fn numbers_in(was: Order?, now: Order) -> List<Int> {
  claim every number: Int {
    result.has(number) == (names(now, number) or (was is some(order) and names(order, number)))
  }

  var numbers = List<Int>()
  add_numbers(edit numbers, now)
  if was is some(order) { add_numbers(edit numbers, order) }
  numbers
}

fn add_numbers(edit numbers: List<Int>, order: Order) {
  claim every number: Int {
    numbers.has(number) == ((old numbers).has(number) or names(order, number))
  }

  for item in order.items {
    if item.return_number is some(number) and not numbers.has(number) { numbers.push(number) }
  }

  for payment in order.payments {
    if not numbers.has(payment.return_number) { numbers.push(payment.return_number) }
  }
}

pub spec fn rows_stay(before: State, after: State) -> Bool {
  (every id: Text {
    before.orders.row(id) is none or after.orders.row(id) is not none
  })
    and every number: Int {
      if before.returns.row(number) is some(was) {
        after.returns.row(number) is some(now) and now.order_id == was.order_id
      }
    }
}
