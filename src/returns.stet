// Opening and canceling a return.
import calls { Seen }
import server/backend { Tx }
import ../share/grading { Note }
import ../share/refund { Item }
import ../share/returning { Reason, ReturnedItem, Stake, reference }
import ../share/sale { Sale }
import ./access
import ./book_lemmas
import ./books
import ./records { Order, Return }
import ./roles
import ./state { State }

const first_number = 1001

// Returns the new return's number. A position only means something in the sale that the agent saw.
export mutation open(
  edit db: State,
  edit tx: Tx,
  order_id: Text,
  seen: Seen<Sale>,
  positions: List<Int>,
  reason: Reason,
  note: Note,
) -> Int {
  claim succeeds
    == (roles.with_rank(tx.role) != :inspector
      and (old db).orders.row(order_id) is some(was)
      and was.sale == seen.value
      and can_come_back(was, positions))
  claim if succeeds {
    db.returns.row(result) is some(opened)
      and opened.order_id == order_id
      and opened.stage() is :to_inspect
      and opened.reason == reason
      and opened.note == note
      and are_at(opened.items, positions)
  }

  claim if succeeds and books.are_valid(old db) { books.are_valid(db) }

  order = access.order_to_change(db, tx, order_id)
  seen.check_unchanged(order.sale)
  items = items_to_return(order, positions)
  number = first_number + db.returns.size()
  db.orders.put(order_id, order.with_items_held(items, number))
  db.returns.insert(number, Return { order_id, items, reason, note, opened: access.stamp(tx) })
  proof book_lemmas.one_return_changed(old db, db, order_id, number)
  number
}

// One or more of the order's items, each once, and none that's in a return or has been refunded.
spec fn can_come_back(order: Order, positions: [Int]) -> Bool {
  not positions.is_empty() and every j, position in positions {
    order.items.get(position) is some(item)
      and item.return_number is none
      and not item.is_refunded
      and every i in 0..j { positions[i] != position }
  }
}

spec fn are_at(items: [ReturnedItem], positions: [Int]) -> Bool {
  every position: Int {
    items.any(it => it.position == position) == positions.has(position)
  }
}

fn items_to_return(order: Order, positions: [Int]) -> List<ReturnedItem> {
  claim succeeds == can_come_back(order, positions)
  claim if succeeds { are_at(result, positions) }
  claim if succeeds { not result.is_empty() and are_free(order, result) }

  var items = List<ReturnedItem>()
  for position, item in order.items {
    invariant are_free(order, items)
      and every it in items { it.position < position and positions.has(it.position) }
    invariant every chosen in positions {
      if 0 <= chosen < position { items.any(it => it.position == chosen) }
    }

    if not positions.has(position) { continue }
    if item.is_refunded {
      fail calls.invalid("“{item.name}” has already been refunded.")
    }

    if item.return_number is some(other) {
      fail calls.invalid("“{item.name}” is already in return {reference(other)}.")
    }

    items.push(ReturnedItem { position, name: item.name, price: item.price })
  }

  proof pigeonhole(items, it => it.position, positions)
  prove if can_come_back(order, positions) { positions.size <= items.size } by {
    pigeonhole(positions, it => it, items.map(it => it.position))
  }

  if items.is_empty() or items.size != positions.size {
    fail calls.invalid("Choose one or more of this order's items, each only once.")
  }

  items
}

spec fn are_free(order: Order, items: [ReturnedItem]) -> Bool {
  every j, it in items {
    order.items.get(it.position) is some(item)
      and item.return_number is none
      and item.name == it.name
      and item.price == it.price
      and every i in 0..j { items[i].position < it.position }
  }
}

// The goods go back to the customer, and can be returned again. They only give up a refund that the
// agent has seen, since an appeal or another return's payment may have raised it.
export mutation cancel(edit db: State, edit tx: Tx, number: Int, seen: Seen<Stake>) {
  claim succeeds
    == ((old db).returns.row(number) is some(was)
      and access.caller_may(:cancel, old db, tx, was)
      and (old db).orders.row(was.order_id) is some(its_order)
      and was.stage() == seen.value.stage
      and its_order.due_for(was) == seen.value.due)
  claim if succeeds { db.returns.row(number)?.canceled is not none }
  claim if succeeds {
    (old db).returns.row(number) is some(was) and are_canceled(old db, db, was.order_id, [number])
  }

  claim if succeeds and books.are_valid(old db) { books.are_valid(db) }

  saved = access.return_to(:cancel, db, tx, number)
  order = access.order_to_change(db, tx, saved.order_id)
  seen.check_unchanged(Stake { stage: saved.stage(), due: order.due_for(saved) })
  spec order_id = saved.order_id
  db.orders.put(saved.order_id, order.with_items_released(number))
  db.returns.put(number, Return { ..saved, canceled: access.stamp(tx) })
  prove if books.are_valid(old db) {
    db.orders.row(order_id) is some(now)
      and db.returns.row(number) is some(canceled)
      and book_lemmas.is_sound_step(order, now, number, canceled)
  }

  proof book_lemmas.one_return_changed(old db, db, order_id, number)
}

// Whether these returns of an order have been canceled, and all else that's priced is as it was.
pub spec fn are_canceled(before: State, after: State, id: Text, numbers: [Int]) -> Bool {
  was = before.orders.row(id) else return false
  now = after.orders.row(id) else return false
  now.sale == was.sale
    and now.items.size == was.items.size
    and (every i, item in was.items {
      now.items[i] == item
        or (now.items[i] == Item { ..item, return_number: none }
          and item.return_number is some(number)
          and numbers.has(number))
    })
    and every number: Int {
      if numbers.has(number) {
        after.returns.row(number)?.canceled is not none
      } else {
        after.returns.row(number) == before.returns.row(number)
      }
    }
}
