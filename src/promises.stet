// What a customer can rely on, in their terms. Each follows from the books being valid, so it holds
// after any steps that anyone takes, in any order. None of this runs, and the longer steps of the
// proofs are in promise_lemmas.stet.
import ../share/grading { Grade, is_no_worse }
import ../share/pricing { Money }
import ../share/refund
import ../share/refund { Refund }
import ../share/refund_proofs
import ../share/returning { KeepWarning }
import ../share/sale { Sale }
import ./access
import ./book_lemmas
import ./books
import ./dues
import ./promise_lemmas
import ./records { Order, Payment, Return, Stamp }
import ./returns
import ./state { State }

// These two are written apart from `total_deduction` and `Return.grades`, in order to check those.
spec fn deducted(grades: [Grade]) -> Money { grades.sum(grade => grade.deduction) }

// The grades as the appeal left them, or else as the inspector set them.
pub spec fn final_grades(saved: Return) -> [Grade] {
  match (saved.decision, saved.inspection) {
    (some(decision), _) => decision.findings.grades
    (none, some(inspection)) => inspection.findings.grades
    else => []
  }
}

// A customer never gets back more than they paid, and never ends up paying more than they did at
// first. What they paid is worked out here from the lines that were typed.
pub proof fn refunds_stay_within_what_was_paid(db: State, id: Text, order: Order) {
  require books.are_valid(db) and db.orders.row(id) == order

  spec bought = order.sale.lines.sum(line => line.price * line.quantity)
  claim order.paid == match order.sale.promotion {
    some(offer) if bought > offer.threshold => bought - offer.discount
    else => bought
  }

  claim order.standing().paid == order.paid
  claim 0 <= order.payments.sum(payment => payment.amount) <= order.paid
}

// Whether no top-up is due on the order, and its paid returns ended with just these grades. It says
// nothing of how they were split between returns, of which came first, or of when a fault was
// found.
pub spec fn is_paid_up_for(db: State, id: Text, grades: [Grade]) -> Bool {
  (every number: Int {
    if db.returns.row(number) is some(saved) and saved.order_id == id and saved.payout != :unpaid {
      saved.payout is :paid
        and not has_uncounted_fault(db, number, saved)
        and every grade in final_grades(saved) { grades.has(grade) }
    }
  })
    and every grade in grades {
      any number: Int { is_paid_with(db, id, number, grade) }
    }
}

// The limit on saved data. It needs a return whose latest payment is from an earlier release.
spec fn has_uncounted_fault(db: State, number: Int, saved: Return) -> Bool {
  db.orders.row(saved.order_id) is some(order)
    and order.payments_for(number).last() is some(latest)
    and not latest.counts_faults
    and any grade in final_grades(saved) { grade.condition is :faulty }
}

spec fn is_paid_with(db: State, id: Text, number: Int, grade: Grade) -> Bool {
  db.returns.row(number) is some(saved)
    and saved.order_id == id
    and saved.payout is :paid
    and final_grades(saved).has(grade)
}

// An order's recorded payments, with their top-ups and repayments, come to the refund for sending
// all of those goods back at once.
pub proof fn payments_add_up_to_one_refund(
  db: State,
  id: Text,
  order: Order,
  together: [Grade],
  sale: Sale,
  entered: Stamp,
) {
  require sale.lines == order.sale.lines and sale.promotion == order.sale.promotion
  require books.are_valid(db) and db.orders.row(id) == order and is_paid_up_for(db, id, together)
  claim Order.from_sale(sale, entered) is some(as_bought)
    and order.payments.sum(payment => payment.amount) == as_bought.quote(together).amount()

  prove books.is_sound(order)
  prove every grade in together { book_lemmas.is_refunded_as(order.items, grade) }

  prove every position, item in order.items {
    together.any(grade => grade.position == position)
      or (not item.is_refunded and item.deduction == 0)
  } by {
    promise_lemmas.other_items_are_kept(db, id, order, together, position)
  }

  if Order.from_sale(sale, entered) is some(as_bought) {
    book_lemmas.stands_as_if_returned_together(as_bought, order, together)
  }
}

// So two customers who bought the same goods, and sent back the same ones in the same condition,
// get the same total, however each split their returns and whichever was paid first.
pub proof fn any_order_gives_the_same_total(
  db: State,
  ids: (Text, Text),
  one: Order,
  other: Order,
  grades: [Grade],
) {
  require books.are_valid(db) and db.orders.row(ids.0) == one and db.orders.row(ids.1) == other
  require one.sale.lines == other.sale.lines and one.sale.promotion == other.sale.promotion
  require is_paid_up_for(db, ids.0, grades) and is_paid_up_for(db, ids.1, grades)
  claim one.payments.sum(it => it.amount) == other.payments.sum(it => it.amount)

  payments_add_up_to_one_refund(db, ids.0, one, grades, one.sale, one.entered)
  payments_add_up_to_one_refund(db, ids.1, other, grades, one.sale, one.entered)
}

// Whether two lists grade the same goods, and each grade in `better` is one that an appeal could
// give.
spec fn are_no_worse(better: [Grade], grades: [Grade]) -> Bool {
  better.size == grades.size and every i, grade in grades {
    better[i].position == grade.position and is_no_worse(better[i], grade)
  }
}

// Grading an item Faulty never gives the customer a smaller total than another grade would, and
// nor does any decision that an appeal can reach.
pub proof fn better_grades_never_lower_the_total(
  db: State,
  ids: (Text, Text),
  one: Order,
  other: Order,
  grades: [Grade],
  better: [Grade],
) {
  require books.are_valid(db) and db.orders.row(ids.0) == one and db.orders.row(ids.1) == other
  require one.sale.lines == other.sale.lines and one.sale.promotion == other.sale.promotion
  require is_paid_up_for(db, ids.0, grades) and is_paid_up_for(db, ids.1, better)
  require are_no_worse(better, grades)
  claim one.payments.sum(it => it.amount) <= other.payments.sum(it => it.amount)

  payments_add_up_to_one_refund(db, ids.0, one, grades, one.sale, one.entered)
  payments_add_up_to_one_refund(db, ids.1, other, better, one.sale, one.entered)
  if Order.from_sale(one.sale, one.entered) is some(as_bought) {
    better_grades_refund_no_less(as_bought, grades, better)
  }
}

// The same goes for one return, whatever has been refunded before it.
pub proof fn better_grades_refund_no_less(order: Order, grades: [Grade], better: [Grade]) {
  require are_no_worse(better, grades)
  claim order.quote(grades).amount() <= order.quote(better).amount()

  (was, now) = (refund.settled(order.items, grades), refund.settled(order.items, better))
  prove every i, item in was { refund_proofs.is_no_dearer(now[i], item) }
  refund_proofs.faults_cost_nothing(was, now, order.sale.promotion)
}

// A return of only Faulty goods never breaks up a promotion, and never leaves the customer owing.
pub proof fn faulty_goods_cost_nothing(order: Order, saved: Return, due: Refund) {
  require order.due_for(saved) == due
  require every grade in final_grades(saved) { grade.condition is :faulty and grade.deduction == 0 }
  claim due.after.earned() >= due.before.earned() and due.discount_lost() == 0
  claim due.amount() >= 0

  items = refund.settled(order.items, saved.grades())
  prove every i, item in order.items { refund_proofs.is_no_dearer(items[i], item) }
  refund_proofs.faults_cost_nothing(order.items, items, order.sale.promotion)
}

// An order's list is drawn from just those of its returns that an agent could pay now.
pub proof fn the_list_misses_nothing(db: State, id: Text, order: Order, number: Int) {
  require books.are_valid(db) and db.orders.row(id) == order
  claim dues.is_payable(db.returns, order, number)
    == (db.returns.row(number) is some(saved)
      and saved.order_id == id
      and access.may_take(:pay, "any agent", :agent, false, saved))
}

// If the returns that a warning names are canceled, paying all that's then due, oldest first, comes
// to exactly the warning's total. That may be several payments, or one, or none.
pub proof fn a_warning_gives_what_is_then_due(
  db: State,
  after: State,
  id: Text,
  was: Order,
  now: Order,
  warning: KeepWarning,
) {
  require books.are_valid(db) and db.orders.row(id) == was and after.orders.row(id) == now
  require dues.warning(db.returns, was, dues.list(db.returns, was)) == warning
  require returns.are_canceled(db, after, id, warning.return_numbers)

  spec parcels = dues.parcels(after.returns, dues.payable(after.returns, now))
  claim refund_proofs.total_in_turn(now.items, now.sale.promotion, parcels) == warning.total

  promise_lemmas.the_rest_comes_to_one_refund(db, after, id, was, now, warning.return_numbers)
}

// A graded return is owed a refund, which counts just its own goods and its own deductions.
pub proof fn graded_goods_are_owed(db: State, number: Int, saved: Return, order: Order) {
  require books.are_valid(db)
  require db.returns.row(number) == saved and db.orders.row(saved.order_id) == order
  require saved.inspection is not none and saved.canceled is none
  require order.payments_for(number).is_empty()
  claim saved.stage()
    == if saved.appeal is not none and saved.decision is none { :appealed } else { :to_pay }
  claim order.due_for(saved) is some(due)
    and due.goods() == saved.items.sum(item => item.price)
    and due.deductions() == deducted(final_grades(saved))

  book_lemmas.first_refund_is_itemized(order, number, saved, saved.grades())
}

// A customer who wins an appeal after being paid is owed the difference, and any promotion that's
// won back. What the shop absorbed was never charged, so that isn't given back.
pub proof fn a_won_appeal_is_topped_up(
  db: State,
  number: Int,
  saved: Return,
  order: Order,
  paid: Payment,
) {
  require books.are_valid(db)
  require db.returns.row(number) == saved and db.orders.row(saved.order_id) == order
  require order.payments_for(number).last() == paid
  require deducted(final_grades(saved)) < deducted(paid.grades)
    or (paid.counts_faults and books.is_improved(paid.grades, final_grades(saved)))

  spec won = deducted(paid.grades) - deducted(final_grades(saved))
  claim saved.stage() is :to_pay
  claim order.due_for(saved) is some(due)
    and due.goods() == 0
    and due.deductions() == -won
    and due.promotion() >= 0
    and due.amount() == max(0, won + due.promotion() - order.standing().absorbed())

  prove books.agree(order, number, saved)
  book_lemmas.top_up_is_itemized(order, number, saved, paid.grades, saved.grades())
  items = refund.settled(order.items, saved.grades())
  prove every i, item in order.items { refund_proofs.is_no_dearer(items[i], item) }
  refund_proofs.faults_cost_nothing(order.items, items, order.sale.promotion)
}
