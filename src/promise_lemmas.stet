// Steps toward the promises in promises.stet. None of this runs.
import ../share/grading { Grade }
import ../share/refund_proofs
import ./book_lemmas
import ./books
import ./dues
import ./dues { parcel }
import ./promises
import ./promises { final_grades, is_paid_up_for }
import ./records { Order }
import ./returns
import ./state { State }

// An item that none of the paid returns graded is still priced as kept.
pub proof fn other_items_are_kept(
  db: State,
  id: Text,
  order: Order,
  together: [Grade],
  position: Int,
) {
  require books.are_valid(db) and db.orders.row(id) == order and is_paid_up_for(db, id, together)
  require 0 <= position < order.items.size

  spec item = order.items[position]
  claim together.any(grade => grade.position == position)
    or (not item.is_refunded and item.deduction == 0)

  if item.return_number is some(number) {
    prove books.names(order, number)
    prove db.returns.row(number) is some(it)
      and it.order_id == id
      and books.agree(order, number, it)
    if db.returns.row(number) is some(saved) and saved.payout != :unpaid {
      prove final_grades(saved).any(grade => grade.position == position)
    }
  }
}

// Once the named returns are canceled, paying the rest of the list in turn comes to one refund for
// all of their grades, which is how a warning prices them.
pub proof fn the_rest_comes_to_one_refund(
  db: State,
  after: State,
  id: Text,
  was: Order,
  now: Order,
  named: [Int],
) {
  spec due = dues.list(db.returns, was)
  spec graded = dues.graded_returns(db.returns, due)
  spec together = dues.grades_without(graded, named)

  require books.are_valid(db) and db.orders.row(id) == was and after.orders.row(id) == now
  require returns.are_canceled(db, after, id, named)
  require not due.is_empty() and together.size <= Size.max_items()

  spec parcels = dues.parcels(after.returns, dues.payable(after.returns, now))
  claim refund_proofs.total_in_turn(now.items, now.sale.promotion, parcels)
    == was.quote(together).amount()

  left = dues.payable(after.returns, now)
  book_lemmas.the_list_has_just_the_payable(db.returns, was, due)
  prove every number: Int {
    left.has(number) == (dues.is_payable(db.returns, was, number) and not named.has(number))
  }

  prove every grade: Grade {
    together.has(grade) == any number in left { parcel(db.returns, number).has(grade) }
  } by {
    prove together.has(grade) == any it in graded { not named.has(it.0) and it.1.has(grade) }
    prove together.has(grade) == any it in due {
      not named.has(it.return_number) and parcel(db.returns, it.return_number).has(grade)
    }
  }

  prove every grade: Grade {
    (any grades in parcels { grades.has(grade) })
      == any number in left { parcel(db.returns, number).has(grade) }
  }

  prove every one: Grade, other: Grade, first: Int, second: Int {
    if left.has(first)
        and left.has(second)
        and parcel(db.returns, first).has(one)
        and parcel(db.returns, second).has(other) {
      one.position != other.position or one == other
    }
  } by {
    an_item_has_one_grade(db, id, was, (first, second), one, other)
  }

  refund_proofs.in_turn_is_together(now.items, now.sale.promotion, parcels, together)
  book_lemmas.holding_changes_no_quote(was, now, together)
}

proof fn an_item_has_one_grade(
  db: State,
  id: Text,
  order: Order,
  numbers: (Int, Int),
  one: Grade,
  other: Grade,
) {
  require books.are_valid(db) and db.orders.row(id) == order
  claim if dues.is_payable(db.returns, order, numbers.0)
      and dues.is_payable(db.returns, order, numbers.1)
      and parcel(db.returns, numbers.0).has(one)
      and parcel(db.returns, numbers.1).has(other) {
    one.position != other.position or one == other
  }

  promises.the_list_misses_nothing(db, id, order, numbers.0)
  promises.the_list_misses_nothing(db, id, order, numbers.1)
}
