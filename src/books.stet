// What's true of the saved rows at all times, which State.invariants names. It shares only the
// pricing with the code that changes them, and that has claims of its own. Whatever else looks like
// a copy of that code is here to check it, so don't merge the two.
import ../share/grading { Grade }
import ../share/pricing { Money, discount_on }
import ../share/refund { Item }
import ../share/returning { ReturnedItem }
import ../share/sale { Line, max_items }
import ./records { Order, Payment, Return }
import ./state { State }

// A server only starts on valid books, and every mutation is proved to keep them so.
pub spec fn are_valid(db: State) -> Bool {
  opaque

  (every id: Text {
    if db.orders.row(id) is some(order) { is_sound(order) }
  })
    and orders_name_their_own_returns(db)
    and every_return(db, agree)
}

pub spec fn is_sound(order: Order) -> Bool {
  order.paid == order.payments.sum(payment => payment.amount) + order.standing().money_kept()
    and matches_its_sale(order)
    and kept_items_are_untouched(order)
}

pub proof fn new_books_are_valid() { claim are_valid(State {}) }

pub fn agree(order: Order, number: Int, saved: Return) -> Bool {
  holds_its_items(order, number, saved)
    and grades_fit(saved)
    and refunds_follow_grades(order, number, saved)
    and payments_match_payout(order, number, saved)
}

pub spec fn every_return(db: State, test: fn(Order, Int, Return) -> Bool) -> Bool {
  every number: Int {
    if db.returns.row(number) is some(saved) {
      db.orders.row(saved.order_id) is some(order) and test(order, number, saved)
    }
  }
}

pub spec fn orders_name_their_own_returns(db: State) -> Bool {
  every id: Text, number: Int {
    if db.orders.row(id) is some(order) and names(order, number) {
      db.returns.row(number) is some(saved) and saved.order_id == id
    }
  }
}

pub spec fn names(order: Order, number: Int) -> Bool {
  (any item in order.items { item.return_number == number })
    or any payment in order.payments { payment.return_number == number }
}

// ## An order by itself

// What was paid but is neither refunded nor kept.
pub fn unaccounted(order: Order) -> Money {
  order.paid - order.refunded() - order.standing().money_kept()
}

// The items are the lines that were typed, one piece at a time, and what was paid is their price.
pub fn matches_its_sale(order: Order) -> Bool {
  lines = order.sale.lines
  if not (1 <= lines.size <= max_items) { return false }
  bought = lines.sum(line => line.price * line.quantity)
  order.paid == bought - discount_on(bought, order.sale.promotion)
    and order.items.sum(item => item.price) == bought
    and order.items.size == lines.sum(line => line.quantity)
    and every at in 0..lines.size { has_line(order.items, lines, at) }
}

// A line's pieces come straight after those of the lines above it.
pub fn has_line(items: [Item], lines: [Line], at: Int) -> Bool {
  require 0 <= at < lines.size

  (line, first) = (lines[at], lines[..at].sum(it => it.quantity))
  every position in first..first + line.quantity {
    items.get(position) is some(item) and item.name == line.name and item.price == line.price
  }
}

pub fn kept_items_are_untouched(order: Order) -> Bool {
  order.items.all(item => item.return_number is not none or is_untouched(item))
}

pub fn is_untouched(item: Item) -> Bool {
  item.return_number is none and not item.is_refunded and item.deduction == 0
}

// ## A return and its order

// An item has room for one return's number, so two returns can't both pass this for the same item.
pub fn holds_its_items(order: Order, number: Int, saved: Return) -> Bool {
  if saved.canceled is not none { return order.items.all(item => item.return_number != number) }

  holds_each = saved.items.all(returned => {
    order.items.get(returned.position) is some(item)
      and item.return_number == number
      and item.name == returned.name
      and item.price == returned.price
  })

  holds_no_other = every position, item in order.items {
    item.return_number != number or saved.items.any(returned => returned.position == position)
  }

  lists_each_once = every j in 0..saved.items.size {
    every i in 0..j { saved.items[i].position != saved.items[j].position }
  }

  not saved.items.is_empty() and holds_each and holds_no_other and lists_each_once
}

// The inspection and the decision each grade just the return's items.
pub fn grades_fit(saved: Return) -> Bool {
  inspection = saved.inspection else return true
  first = inspection.findings.grades
  if not fit_prices(first, saved.items) { return false }
  decision = saved.decision else return true
  second = decision.findings.grades
  fit_prices(second, saved.items)
    and every i in 0..second.size { second[i].deduction <= first[i].deduction }
}

pub fn fit_prices(grades: [Grade], items: [ReturnedItem]) -> Bool {
  grades.size == items.size and every i in 0..items.size {
    grades[i].position == items[i].position and grades[i].deduction <= items[i].price
  }
}

// A paid return's items are refunded with the deductions that stand. While they still have ones
// that an appeal has lowered, a top-up is due, and one is only due if the appeal was won.
pub fn refunds_follow_grades(order: Order, number: Int, saved: Return) -> Bool {
  if saved.payout is :unpaid {
    return order.items.all(
      item => item.return_number != number or (not item.is_refunded and item.deduction == 0)
    )
  }

  if saved.canceled is not none { return false }
  inspection = saved.inspection else return false
  first = inspection.findings.grades
  decision =
    saved.decision else return saved.payout is :paid and have_deductions_of(order.items, first)
  second = decision.findings.grades
  if saved.payout is :paid { return have_deductions_of(order.items, second) }
  have_deductions_of(order.items, first) and is_improved(first, second)
}

// A paid return has the right payments, and its items and its decision agree with the latest.
pub fn payments_match_payout(order: Order, number: Int, saved: Return) -> Bool {
  payments = order.payments.filter(payment => payment.return_number == number)
  if saved.payout is :unpaid { return payments.is_empty() }
  latest = payments.last() else return false
  are_refund_and_any_top_up(payments, saved)
    and have_deductions_of(order.items, latest.grades)
    and faults_count_as(order.items, latest)
    and faults_are_paid_or_due(latest, saved)
}

// A paid return has one payment, and a second only as the top-up for a won appeal.
fn are_refund_and_any_top_up(payments: [Payment], saved: Return) -> Bool {
  inspection = saved.inspection else return false
  first = inspection.findings.grades
  is_paid_as_graded = payments.size == 1 and payments[0].grades == first
  decision = saved.decision else return is_paid_as_graded

  // Once the decision's grades have been paid for, no top-up is due.
  if saved.payout is :top_up_due { return is_paid_as_graded }
  second = decision.findings.grades
  if payments.size == 1 { return is_paid_as_graded or payments[0].grades == second }
  payments.size == 2
    and payments[0].grades == first
    and payments[1].grades == second
    and is_improved(first, second)
}

// A payment's Faulty goods count toward the threshold, unless an earlier release recorded it.
pub fn faults_count_as(items: [Item], payment: Payment) -> Bool {
  payment.grades.all(grade => {
    items.get(grade.position) is some(item)
      and item.is_faulty == (payment.counts_faults and grade.condition is :faulty)
  })
}

// The decision keeps each fault that was paid for, and a top-up is due for any other. That isn't
// asked of an earlier release's payment, since a decision of that time could break it.
pub fn faults_are_paid_or_due(payment: Payment, saved: Return) -> Bool {
  decision = saved.decision else return true
  if not payment.counts_faults { return true }
  (paid, decided) = (payment.grades, decision.findings.grades)
  paid.size == decided.size and every i in 0..paid.size {
    if paid[i].condition is :faulty {
      decided[i].condition is :faulty
    } else {
      decided[i].condition != :faulty or saved.payout is :top_up_due
    }
  }
}

// Whether the graded items have been refunded with these deductions. It doesn't look at Faulty.
pub fn have_deductions_of(items: [Item], grades: [Grade]) -> Bool {
  grades.all(grade => {
    items.get(grade.position) is some(item)
      and item.is_refunded
      and item.deduction == grade.deduction
  })
}

// Whether an appeal was won. It's written apart from `grading.allows_appeal`, to check that.
pub fn is_improved(first: [Grade], second: [Grade]) -> Bool {
  first.size == second.size and any i in 0..first.size {
    second[i].deduction < first[i].deduction
      or (second[i].condition is :faulty and first[i].condition != :faulty)
  }
}
