// Recording the money for a return. The app moves none itself.
import calls { Seen }
import server/backend { Tx }
import ../share/refund { Refund }
import ./access
import ./book_lemmas
import ./books
import ./records { Return }
import ./state { State }

// Paying another of the order's returns changes this one's refund, so it's only recorded if it's
// still the one that the agent saw.
export mutation record(edit db: State, edit tx: Tx, number: Int, seen: Seen<Refund>) {
  claim succeeds
    == ((old db).returns.row(number) is some(was)
      and access.caller_may(:pay, old db, tx, was)
      and (old db).orders.row(was.order_id)?.due_for(was) == seen.value)

  // It records just what the agent saw, and nothing more is then due.
  claim if succeeds {
    db.returns.row(number) is some(now)
      and not now.awaits_payment()
      and db.orders.row(now.order_id)?.payments.last() is some(payment)
      and payment.return_number == number
      and payment.refund == seen.value
      and payment.amount == seen.value.amount()
  }

  claim if succeeds and books.are_valid(old db) { books.are_valid(db) }

  saved = access.return_to(:pay, db, tx, number)
  order = access.order_to_change(db, tx, saved.order_id)
  seen.check_unchanged(
    order.quote(saved.grades()),
    message: "This refund has changed since you saw it. Check the new figures first.",
  )
  spec order_id = saved.order_id
  proof book_lemmas.paying_is_sound(order, number, saved, access.stamp(tx))
  db.orders.put(saved.order_id, order.with_payment(number, saved.grades(), access.stamp(tx)))
  db.returns.put(number, Return { ..saved, payout: :paid })
  proof book_lemmas.one_return_changed(old db, db, order_id, number)
}
