// Lemmas for the mutations and for the promises. None of this runs.
import ../share/grading { Grade }
import ../share/pricing { Promotion }
import ../share/refund { Item, Items }
import ../share/sale { Line, max_items }
import ./books { agree, are_valid, is_sound }
import ./order_rules
import ./records { Order, Payment, Return, Stamp }
import ./state { Returns, State }
import ../share/returning { DuePayment }
import ./dues

// ## Keeping the books valid

// A change to one return and its order leaves the order's other returns as right as they were.
pub proof fn one_return_changed(before: State, after: State, id: Text, number: Int) {
  require after.returns.differs_only_at(before.returns, number)
  require after.orders.differs_only_at(before.orders, id)
  require if before.returns.row(number) is some(earlier) { earlier.order_id == id }
  claim if are_valid(before)
      and before.orders.row(id) is some(was)
      and after.orders.row(id) is some(now)
      and after.returns.row(number) is some(saved)
      and saved.order_id == id
      and is_sound_step(was, now, number, saved) {
    are_valid(after)
  }

  if are_valid(before)
      and before.orders.row(id) is some(was)
      and after.orders.row(id) is some(now)
      and after.returns.row(number) is some(saved)
      and saved.order_id == id
      and is_sound_step(was, now, number, saved) {
    prove every other: Int, it: Return {
      if other != number and agree(was, other, it) { agree(now, other, it) }
    } by {
      others_still_agree(was, now, number, other, it)
    }
  }
}

pub spec fn is_sound_step(was: Order, now: Order, number: Int, saved: Return) -> Bool {
  differ_only_for(was, now, number) and is_sound(now) and agree(now, number, saved)
}

pub proof fn paying_is_sound(order: Order, number: Int, saved: Return, by: Stamp) {
  claim if is_sound(order)
      and agree(order, number, saved)
      and saved.awaits_payment()
      and order.with_payment(number, saved.grades(), by) returns now {
    is_sound_step(order, now, number, Return { ..saved, payout: :paid })
  }

  if is_sound(order)
      and agree(order, number, saved)
      and saved.awaits_payment()
      and order.with_payment(number, saved.grades(), by) returns now {
    prove books.fit_prices(saved.grades(), saved.items)
    settles_its_items(order, number, saved, saved.grades(), now.items)
    prove now.standing().paid == order.standing().paid
    prove books.matches_its_sale(now)
    prove books.kept_items_are_untouched(now)
    prove is_sound(now)
    spec paid = Return { ..saved, payout: :paid }
    prove books.holds_its_items(now, number, paid)
    prove books.refunds_follow_grades(now, number, paid)
    prove now.payments.last() is some(newest) and now.payments == order.payments + [newest]
    if now.payments.last() is some(newest) {
      prove books.faults_count_as(now.items, newest)
      payment_matches_payout(order, now, number, saved, newest)
    }
  }
}

proof fn payment_matches_payout(
  was: Order,
  now: Order,
  number: Int,
  saved: Return,
  newest: Payment,
) {
  require saved.awaits_payment() and agree(was, number, saved)
  require now.payments == was.payments + [newest]
  require newest.return_number == number and newest.grades == saved.grades()
  require books.have_deductions_of(now.items, newest.grades)
    and books.faults_count_as(now.items, newest)
  claim books.payments_match_payout(now, number, Return { ..saved, payout: :paid })

  earlier = was.payments.filter(payment => payment.return_number == number)
  prove now.payments.filter(payment => payment.return_number == number) == earlier + [newest]
  prove books.faults_are_paid_or_due(newest, Return { ..saved, payout: :paid })
  if saved.payout is :top_up_due {
    prove earlier.size == 1 and earlier[0].grades == saved.inspection?.findings.grades
  }
}

proof fn settles_its_items(
  order: Order,
  number: Int,
  saved: Return,
  grades: [Grade],
  items: Items,
) {
  require saved.canceled is none
    and books.holds_its_items(order, number, saved)
    and books.fit_prices(grades, saved.items)
  require refund.settled(order.items, grades) == items
  claim every grade in grades { is_refunded_as(items, grade) }
  claim every i, item in order.items {
    if item.return_number == number {
      items[i] == Item {
        ..item,
        is_refunded: true,
        deduction: items[i].deduction,
        is_faulty: items[i].is_faulty,
      }
    } else {
      items[i] == item
    }
  }
}

pub spec fn differ_only_for(was: Order, now: Order, number: Int) -> Bool {
  now.items.size == was.items.size
    and (every i, item in was.items {
      now.items[i] == item
        or ((item.return_number else number) == number
          and (now.items[i].return_number else number) == number)
    })
    and (now.payments == was.payments
      or (now.payments.last() is some(newest)
        and newest.return_number == number
        and now.payments == was.payments + [newest]))
}

proof fn others_still_agree(was: Order, now: Order, number: Int, other: Int, saved: Return) {
  require differ_only_for(was, now, number) and other != number and agree(was, other, saved)
  claim agree(now, other, saved)
}

// ## Several payments in one change

// What State.rules asks of an order that has gained payments, whether or not the books are valid.
pub spec fn has_gained_payments(before: State, after: State, id: Text) -> Bool {
  before.orders.row(id) is some(was)
    and after.orders.row(id) is some(now)
    and after.orders.differs_only_at(before.orders, id)
    and is_paid_in_turn(was, now)
    and every payment in now.payments[was.payments.size..] {
      payment.counts_faults
        and after.returns.row(payment.return_number) is some(saved)
        and payment.grades == saved.grades()
    }
}

spec fn is_paid_in_turn(was: Order, now: Order) -> Bool {
  if now.payments.size < was.payments.size { return false }
  added = now.payments[was.payments.size..]
  parcels = added.map(it => it.grades)
  now.sale == was.sale
    and keeps_its_goods(was, now)
    and now.items == refund.settled_in_turn(was.items, parcels)
    and (every i, payment in added {
      payment.refund == refund.quote(
        refund.settled_in_turn(was.items, parcels[..i]),
        was.sale.promotion,
        payment.grades,
      )
    })
    and if added.is_empty() {
      now.items == was.items
    } else {
      order_rules.lead_from(was.standing(), added, now.standing())
    }
}

spec fn keeps_its_goods(was: Order, now: Order) -> Bool {
  now.payments.sum(it => it.amount) + now.standing().money_kept()
      == was.payments.sum(it => it.amount) + was.standing().money_kept()
    and books.matches_its_sale(now) == books.matches_its_sale(was)
    and now.items.size == was.items.size
    and every i, item in was.items {
      now.items[i].price == item.price
        and now.items[i].return_number == item.return_number
        and (now.items[i].is_refunded or not item.is_refunded)
    }
}

proof fn paying_keeps_the_goods(order: Order, number: Int, grades: [Grade], by: Stamp) {
  claim if order.with_payment(number, grades, by) returns now { keeps_its_goods(order, now) }
}

pub proof fn one_more_payment(first: Order, order: Order, number: Int, grades: [Grade], by: Stamp) {
  require is_paid_in_turn(first, order)
  claim if order.with_payment(number, grades, by) returns now { is_paid_in_turn(first, now) }

  paying_keeps_the_goods(order, number, grades, by)
  if order.with_payment(number, grades, by) returns now {
    earlier = order.payments[first.payments.size..].map(it => it.grades)
    parcels = now.payments[first.payments.size..].map(it => it.grades)
    prove parcels[..earlier.size] == earlier
    prove every i in 0..earlier.size { parcels[..i] == earlier[..i] }
    prove now.items == refund.settled_in_turn(first.items, parcels)
  }
}

// ## An order's list

pub proof fn the_list_has_just_the_payable(rows: Returns, order: Order, due: [DuePayment]) {
  require due.map(it => it.return_number) == dues.payable(rows, order)
  claim every number: Int {
    dues.is_payable(rows, order, number) == due.any(it => it.return_number == number)
  }

  prove every number: Int {
    due.map(it => it.return_number).has(number) == dues.is_payable(rows, order, number)
  }
}

pub proof fn the_list_has_all_that_is_due(db: State, id: Text, order: Order, due: [DuePayment]) {
  require db.orders.row(id) == order
  require due.map(it => it.return_number) == dues.payable(db.returns, order)
  claim every number: Int {
    if are_valid(db) and db.returns.row(number) is some(saved) {
      due.any(it => it.return_number == number) == (saved.order_id == id and saved.awaits_payment())
    }
  }

  the_list_has_just_the_payable(db.returns, order, due)
}

// ## Where an order stands

// Whether the graded item has been refunded with its deduction, and counts as faulty just if it is.
pub spec fn is_refunded_as(items: [Item], grade: Grade) -> Bool {
  items.get(grade.position) is some(item)
    and item.is_refunded
    and item.deduction == grade.deduction
    and item.is_faulty == (grade.condition is :faulty)
}

pub proof fn stands_as_if_returned_together(as_bought: Order, order: Order, grades: [Grade]) {
  require books.matches_its_sale(as_bought) and books.matches_its_sale(order)
  require as_bought.sale.lines == order.sale.lines
    and as_bought.sale.promotion == order.sale.promotion
  require every item in as_bought.items { books.is_untouched(item) }
  require every grade in grades { is_refunded_as(order.items, grade) }
  require every position, item in order.items {
    grades.any(grade => grade.position == position)
      or (not item.is_refunded and item.deduction == 0)
  }

  claim as_bought.quote(grades).after == order.standing()
  claim as_bought.quote(grades).before.money_kept() == order.paid

  same_lines_same_prices(as_bought.items, order.items, order.sale.lines, order.sale.lines.size)
  items = refund.settled(as_bought.items, grades)
  prove every i, item in order.items {
    items[i].price == item.price
      and items[i].is_refunded == item.is_refunded
      and items[i].deduction == item.deduction
      and items[i].is_faulty == item.is_faulty
  }
}

proof fn same_lines_same_prices(a: [Item], b: [Item], lines: [Line], count: Int) {
  require 0 <= count <= lines.size <= max_items
  require every at in 0..lines.size {
    books.has_line(a, lines, at) and books.has_line(b, lines, at)
  }

  claim every i in 0..lines[..count].sum(it => it.quantity) { a.get(i)?.price == b.get(i)?.price }

  if count > 0 {
    same_lines_same_prices(a, b, lines, count - 1)
    prove books.has_line(a, lines, count - 1) and books.has_line(b, lines, count - 1)
  }
}

// A refund doesn't depend on which returns hold the items.
pub proof fn holding_changes_no_quote(was: Order, now: Order, grades: [Grade]) {
  require now.sale == was.sale and now.items.size == was.items.size
  require every i, item in was.items {
    now.items[i] == Item { ..item, return_number: now.items[i].return_number }
  }

  require every one in grades {
    every other in grades { one.position != other.position or one == other }
  }

  claim now.quote(grades) == was.quote(grades)

  prove now.standing() == was.standing()

  (one, other) = (refund.settled(was.items, grades), refund.settled(now.items, grades))
  prove every i, item in one {
    other[i] == Item { ..item, return_number: other[i].return_number }
  }

  prove refund.standing(one, was.sale.promotion) == refund.standing(other, was.sale.promotion)
}

// ## What a refund's lines come to

pub proof fn first_refund_is_itemized(order: Order, number: Int, saved: Return, grades: [Grade]) {
  require saved.canceled is none and saved.payout is :unpaid and agree(order, number, saved)
  require books.fit_prices(grades, saved.items)
  claim order.quote(grades).goods() == saved.items.sum(item => item.price)
  claim order.quote(grades).deductions() == grades.sum(grade => grade.deduction)

  items = refund.settled(order.items, grades)
  settles_its_items(order, number, saved, grades, items)
  goods_are_kept_prices(order.items, order.sale.promotion)
  goods_are_kept_prices(items, order.sale.promotion)
  positions = saved.items.map(it => it.position)
  sums_differ_by(
    order.items.map(kept_price),
    items.map(kept_price),
    positions,
    saved.items.map(it => it.price.units),
    saved.items.map(_ => 0),
  )
  sums_differ_by(
    items.map(it => it.deduction.units),
    order.items.map(it => it.deduction.units),
    positions,
    grades.map(it => it.deduction.units),
    grades.map(_ => 0),
  )
}

pub proof fn top_up_is_itemized(
  order: Order,
  number: Int,
  saved: Return,
  paid: [Grade],
  grades: [Grade],
) {
  require saved.canceled is none and books.holds_its_items(order, number, saved)
  require books.fit_prices(grades, saved.items) and books.fit_prices(paid, saved.items)
  require books.have_deductions_of(order.items, paid)
  claim order.quote(grades).goods() == 0
  claim order.quote(grades).after.paid == order.standing().paid
  claim order.quote(grades).deductions()
    == grades.sum(it => it.deduction) - paid.sum(it => it.deduction)

  items = refund.settled(order.items, grades)
  settles_its_items(order, number, saved, grades, items)
  prove every i, item in order.items {
    item.is_refunded == items[i].is_refunded and item.price == items[i].price
  }

  sums_differ_by(
    items.map(it => it.deduction.units),
    order.items.map(it => it.deduction.units),
    saved.items.map(it => it.position),
    grades.map(it => it.deduction.units),
    paid.map(it => it.deduction.units),
  )
}

spec fn kept_price(item: Item) -> Int {
  if item.is_refunded { 0 } else { item.price.units }
}

proof fn goods_are_kept_prices(items: Items, promotion: Promotion?) {
  claim refund.standing(items, promotion).goods.units == items.map(kept_price).sum()
}

// Two lists that differ only at some positions have sums that differ by what's there.
proof fn sums_differ_by(a: [Int], b: [Int], positions: [Int], in_a: [Int], in_b: [Int]) {
  require a.size == b.size and in_a.size == positions.size and in_b.size == positions.size
  require every k, at in positions { 0 <= at < a.size and a[at] == in_a[k] and b[at] == in_b[k] }
  require every k in 0..positions.size {
    every j in 0..k { positions[j] != positions[k] }
  }

  require every at in 0..a.size { a[at] == b[at] or positions.has(at) }
  claim a.sum() - b.sum() == in_a.sum() - in_b.sum()
  decreases positions.size

  if positions.size > 0 {
    last = positions.size - 1
    sums_differ_by(
      a.with_item_at(positions[last], in_b[last]),
      b,
      positions[..last],
      in_a[..last],
      in_b[..last],
    )
  }
}
