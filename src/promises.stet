// What a customer can rely on, in their terms. Each follows from the books being valid, so it holds
// after any steps that anyone takes, in any order. None of this runs.
import ../share/grading { Grade }
import ../share/pricing { Money }
import ./book_lemmas
import ./books
import ./records { Order, Payment, Return }
import ./state { State }

spec fn deducted(grades: [Grade]) -> Money { grades.sum(grade => grade.deduction) }

// The grades as the appeal left them, or else as the inspector set them.
spec fn final_grades(saved: Return) -> [Grade] {
  match (saved.decision, saved.inspection) {
    (some(decision), _) => decision.findings.grades
    (none, some(inspection)) => inspection.findings.grades
    else => []
  }
}

// A graded return is owed a refund, which counts just its own goods and its own deductions.
pub proof fn graded_goods_are_owed(db: State, number: Int, saved: Return, order: Order) {
  require books.are_valid(db)
  require db.returns.row(number) == saved and db.orders.row(saved.order_id) == order
  require saved.inspection is not none and saved.canceled is none
  require order.payments_for(number).is_empty()
  claim order.due_for(saved) is some(due)
    and due.goods() == saved.items.sum(item => item.price)
    and due.deductions() == deducted(final_grades(saved))

  prove books.agree(order, number, saved)

  book_lemmas.first_refund_is_itemized(order, number, saved, saved.grades())
}

// A customer who wins an appeal after being paid is owed the difference. The part of the old
// deduction that the shop absorbed was never charged, so that isn't given back.
pub proof fn a_won_appeal_is_topped_up(
  db: State,
  number: Int,
  saved: Return,
  order: Order,
  paid: Payment,
) {
  require books.are_valid(db)
  require db.returns.row(number) == saved and db.orders.row(saved.order_id) == order
  require order.payments_for(number).last() == paid
  require deducted(final_grades(saved)) < deducted(paid.grades)

  spec won = deducted(paid.grades) - deducted(final_grades(saved))
  claim saved.stage() is :to_pay
  claim order.due_for(saved) is some(due)
    and due.goods() == 0
    and due.deductions() == -won
    and due.amount() == max(0, won - order.standing().absorbed())

  prove books.agree(order, number, saved)
  prove books.fit_prices(paid.grades, saved.items) and books.fit_prices(saved.grades(), saved.items)
  book_lemmas.top_up_is_itemized(order, number, saved, paid.grades, saved.grades())
  prove saved.payout is :top_up_due
}
