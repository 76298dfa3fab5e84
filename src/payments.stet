// Recording the money for a return. The app moves none itself.
import calls
import calls { Seen }
import server/backend { Tx }
import ../share/refund { Refund }
import ../share/returning { DuePayment, list_has_changed }
import ./access
import ./book_lemmas
import ./books
import ./dues
import ./records { Return, Stamp }
import ./state { State }

// Paying another of the order's returns changes this one's refund, so it's only recorded if it's
// still the one that the agent saw.
export mutation record(edit db: State, edit tx: Tx, number: Int, seen: Seen<Refund>) {
  claim succeeds
    == ((old db).returns.row(number) is some(was)
      and access.caller_may(:pay, old db, tx, was)
      and (old db).orders.row(was.order_id)?.due_for(was) == seen.value)

  // It records just what the agent saw, and nothing more is then due.
  claim if succeeds {
    db.returns.row(number) is some(now)
      and not now.awaits_payment()
      and db.orders.row(now.order_id)?.payments.last() is some(payment)
      and payment.return_number == number
      and payment.refund == seen.value
      and payment.amount == seen.value.amount()
  }

  claim if succeeds and books.are_valid(old db) { books.are_valid(db) }

  saved = access.return_to(:pay, db, tx, number)
  order = access.order_to_change(db, tx, saved.order_id)
  seen.check_unchanged(
    order.quote(saved.grades()),
    message: "This refund has changed since you saw it. Check the new figures first.",
  )
  settle(edit db, saved.order_id, number, saved, access.stamp(tx))
}

// Records everything in the order's list, in one change, if that's still the list that the agent
// saw.
export mutation record_all(
  edit db: State,
  edit tx: Tx,
  order_id: Text,
  seen: Seen<List<DuePayment>>,
) {
  due = dues.list(db.returns, access.order_to_change(db, tx, order_id))
  seen.check_unchanged(due, message: list_has_changed)
  if due.is_empty() {
    fail calls.invalid("This order has no list of payments to record.")
  }

  for payment in due {
    saved = access.return_to(:pay, db, tx, payment.return_number)
    settle(edit db, order_id, payment.return_number, saved, access.stamp(tx))
  }
}

fn settle(edit db: State, order_id: Text, number: Int, saved: Return, by: Stamp) {
  order = db.orders.get(order_id) else panic("an order is never removed")
  db.orders.put(order_id, order.with_payment(number, saved.grades(), by))
  db.returns.put(number, Return { ..saved, payout: :paid })
}
