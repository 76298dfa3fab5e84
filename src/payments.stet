// Recording the money for a return. The app moves none itself.
import calls
import calls { Seen }
import server/backend { Tx }
import ../share/pricing { Money }
import ../share/refund
import ../share/refund { Refund }
import ../share/returning { DuePayment, list_has_changed, total_due }
import ./access
import ./book_lemmas
import ./book_lemmas { has_gained_payments }
import ./books
import ./dues
import ./records { Order, Payment, Return, Stamp }
import ./roles
import ./state { State }

// Paying another of the order's returns changes this one's refund, so it's only recorded if it's
// still the one that the agent saw.
export mutation record(edit db: State, edit tx: Tx, number: Int, seen: Seen<Refund>) {
  claim succeeds
    == ((old db).returns.row(number) is some(was)
      and access.caller_may(:pay, old db, tx, was)
      and (old db).orders.row(was.order_id)?.due_for(was) == seen.value)

  // It records just what the agent saw, and nothing more is then due.
  claim if succeeds {
    db.returns.row(number) is some(now)
      and not now.awaits_payment()
      and db.orders.row(now.order_id)?.payments.last() is some(payment)
      and payment.return_number == number
      and payment.refund == seen.value
      and payment.amount == seen.value.amount()
  }

  claim if succeeds and books.are_valid(old db) { books.are_valid(db) }
  claim if succeeds {
    (old db).returns.row(number) is some(was) and has_gained_payments(old db, db, was.order_id)
  }

  saved = access.return_to(:pay, db, tx, number)
  order = access.order_to_change(db, tx, saved.order_id)
  seen.check_unchanged(
    order.quote(saved.grades()),
    message: "This refund has changed since you saw it. Check the new figures first.",
  )
  proof book_lemmas.one_more_payment(order, order, number, saved.grades(), access.stamp(tx))
  settle(edit db, saved.order_id, number, saved, access.stamp(tx))
}

// Records everything in the order's list, in one change, if that's still the list that the agent
// saw.
export mutation record_all(
  edit db: State,
  edit tx: Tx,
  order_id: Text,
  seen: Seen<List<DuePayment>>,
) {
  claim succeeds
    == (roles.with_rank(tx.role) != :inspector and is_its_list(old db, order_id, seen.value))

  // It records all of the list or none of it, and that comes to the total that the agent saw.
  claim if succeeds {
    is_all_recorded(old db, db, order_id, seen.value, access.stamp(tx))
  } else {
    identical(db, old db)
  }

  claim if succeeds { has_paid_out(old db, db, order_id, total_due(seen.value)) }

  // Nothing is then due on the order, so any repeat is refused.
  claim if succeeds and books.are_valid(old db) { is_nothing_due(db, order_id) }
  claim if succeeds and books.are_valid(old db) { books.are_valid(db) }
  claim if succeeds { has_gained_payments(old db, db, order_id) }

  order = access.order_to_change(db, tx, order_id)
  due = dues.list(db.returns, order)
  seen.check_unchanged(due, message: list_has_changed)
  if due.is_empty() {
    fail calls.invalid("This order has no list of payments to record.")
  }

  proof book_lemmas.the_list_has_all_that_is_due(db, order_id, order, due)
  for done, payment in due {
    invariant are_recorded(old db, db, order_id, due[..done], access.stamp(tx))
    invariant is_paid_so_far(old db, db, order_id, due, done)

    number = payment.return_number
    saved = access.return_to(:pay, db, tx, number)
    spec so_far = db.orders.row(order_id) else order
    proof book_lemmas.one_more_payment(order, so_far, number, saved.grades(), access.stamp(tx))
    settle(edit db, order_id, number, saved, access.stamp(tx))
  }
}

// Gives one return its payment.
fn settle(edit db: State, order_id: Text, number: Int, saved: Return, by: Stamp) {
  spec is_due =
    (old db).returns.row(number) == saved and saved.order_id == order_id and saved.awaits_payment()
  claim if is_due and books.are_valid(old db) { books.are_valid(db) }

  order = db.orders.get(order_id) else panic("an order is never removed")
  proof book_lemmas.paying_is_sound(order, number, saved, by)
  db.orders.put(order_id, order.with_payment(number, saved.grades(), by))
  db.returns.put(number, Return { ..saved, payout: :paid })
  proof if is_due { book_lemmas.one_return_changed(old db, db, order_id, number) }
}

// ## What the claims of `record_all` mean

spec fn is_its_list(db: State, id: Text, due: [DuePayment]) -> Bool {
  opaque

  db.orders.row(id) is some(order) and dues.list(db.returns, order) == due and not due.is_empty()
}

// The proofs of State.rules get lost in these details unless they're opaque, but the loop's proof
// needs them in the open.
spec fn is_all_recorded(
  before: State,
  after: State,
  id: Text,
  due: [DuePayment],
  by: Stamp,
) -> Bool {
  opaque

  are_recorded(before, after, id, due, by)
}

// Whether each line has got its own payment, its return is marked paid, and nothing else has
// changed but the order's items.
spec fn are_recorded(before: State, after: State, id: Text, due: [DuePayment], by: Stamp) -> Bool {
  was = before.orders.row(id) else return false
  now = after.orders.row(id) else return false
  identical(after, State { ..before, orders: after.orders, returns: after.returns })
    and after.orders.differs_only_at(before.orders, id)
    and now == Order { ..was, items: now.items, payments: now.payments }
    and now.payments.size == was.payments.size + due.size
    and now.payments[..was.payments.size] == was.payments
    and (every i, line in due {
      before.returns.row(line.return_number) is some(saved)
        and saved.awaits_payment()
        and after.returns.row(line.return_number) == Return { ..saved, payout: :paid }
        and now.payments[was.payments.size + i] == Payment {
          return_number: line.return_number,
          amount: line.refund.amount(),
          refund: line.refund,
          grades: saved.grades(),
          by,
          counts_faults: true,
        }
    })
    and every number: Int {
      due.any(line => line.return_number == number)
        or after.returns.row(number) == before.returns.row(number)
    }
}

spec fn has_paid_out(before: State, after: State, id: Text, total: Money) -> Bool {
  before.orders.row(id) is some(was)
    and after.orders.row(id) is some(now)
    and now.payments.sum(it => it.amount) == was.payments.sum(it => it.amount) + total
}

spec fn is_nothing_due(db: State, id: Text) -> Bool {
  every number: Int {
    if db.returns.row(number) is some(saved) and saved.order_id == id { not saved.awaits_payment() }
  }
}

// What else holds once the first `done` lines of the list have been paid.
spec fn is_paid_so_far(
  before: State,
  after: State,
  id: Text,
  due: [DuePayment],
  done: Size,
) -> Bool {
  require done <= due.size

  was = before.orders.row(id) else return false
  parcels = dues.parcels(before.returns, dues.payable(before.returns, was))
  done <= parcels.size
    and after.orders.row(id)?.items == refund.settled_in_turn(was.items, parcels[..done])
    and has_paid_out(before, after, id, due[..done].sum(it => it.refund.amount()))
    and has_gained_payments(before, after, id)
    and if books.are_valid(before) { books.are_valid(after) }
}
