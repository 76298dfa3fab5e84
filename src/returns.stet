// Opening and canceling a return.
import calls { Seen }
import server/backend { Tx }
import ../share/grading { Note }
import ../share/refund { Item }
import ../share/returning { Reason, ReturnedItem, Stage, reference }
import ../share/sale { Sale }
import ./access
import ./records { Order, Return }
import ./state { State }

const first_number = 1001

// Returns the new return's number. A position only means something in the sale that the agent saw.
export mutation open(
  edit db: State,
  edit tx: Tx,
  order_id: Text,
  seen: Seen<Sale>,
  positions: List<Int>,
  reason: Reason,
  note: Note,
) -> Int {
  order = access.order_to_change(db, tx, order_id)
  seen.check_unchanged(order.sale)
  items = items_to_return(order, positions)
  number = first_number + db.returns.size()
  db.orders.put(order_id, order.with_items_held(items, number))
  db.returns.insert(number, Return { order_id, items, reason, note, opened: access.stamp(tx) })
  number
}

fn items_to_return(order: Order, positions: [Int]) -> List<ReturnedItem> {
  var items = List<ReturnedItem>()
  for position, item in order.items {
    invariant every it in items { order.items.get(it.position)?.price == it.price }

    if not positions.has(position) { continue }
    if item.is_refunded {
      fail calls.invalid("“{item.name}” has already been refunded.")
    }

    if item.return_number is some(other) {
      fail calls.invalid("“{item.name}” is already in return {reference(other)}.")
    }

    items.push(ReturnedItem { position, name: item.name, price: item.price })
  }

  if items.is_empty() or items.size != positions.size {
    fail calls.invalid("Choose one or more of this order's items, each only once.")
  }

  items
}

// The goods go back to the customer, and can be returned again.
export mutation cancel(edit db: State, edit tx: Tx, number: Int, seen: Seen<Stage>) {
  saved = access.return_to(:cancel, db, tx, number)
  seen.check_unchanged(saved.stage())
  order = access.order_to_change(db, tx, saved.order_id)
  db.orders.put(saved.order_id, order.with_items_released(number))
  db.returns.put(number, Return { ..saved, canceled: access.stamp(tx) })
}
