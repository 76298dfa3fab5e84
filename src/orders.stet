// Entering and correcting orders.
import calls { Edit }
import time
import server/backend { Tx, User }
import ../share/pricing { Money, Promotion }
import ../share/refund { Items, Standing }
import ../share/returning { DuePayment, KeepWarning }
import ../share/sale { Customer, Sale, max_items }
import ./access
import ./account
import ./account { Signature }
import ./books
import ./dues
import ./order_numbers { number_key }
import ./records { Order, Stamp }
import ./state { State }

// No time zone is further ahead of UTC than this.
const earliest_zone = 14h

// What an agent types.
pub data OrderEntry { customer: Customer, sale: Sale }

pub data OrderDetails {
  id: Text,
  entry: OrderEntry,
  items: Items,
  standing: Standing,
  refunded: Money,
  due: List<DuePayment>,  // empty unless two or more payments are due
  warning: KeepWarning?,
  entered: Signature,
  may_correct: Bool,
}

export query one(user: User, db: State, id: Text) -> OrderDetails {
  order = access.order(db, user, id)
  due = dues.list(access.returns(db, user), order)
  OrderDetails {
    id,
    entry: entry_of(db, user, id, order),
    items: order.items,
    standing: order.standing(),
    refunded: order.refunded(),
    due,
    warning: dues.warning(access.returns(db, user), order, due),
    entered: account.signature(db, order.entered),
    may_correct: not order.has_returns(),
  }
}

fn entry_of(db: State, user: User, id: Str, order: Order) -> OrderEntry {
  customer = access.customer(db, user, id) else panic("whoever sees an order sees its customer")
  OrderEntry { customer, sale: order.sale }
}

// The promotions of the latest orders, newest first, so that an agent needn't type them again.
export query recent_promotions(user: User, db: State) -> List<Promotion> {
  var promotions = List<Promotion>()
  for row in access.orders(db, user).all().reversed().limit(100) {
    promotion = row.value().sale.promotion else continue
    if promotions.size < 3 and not promotions.has(promotion) { promotions.push(promotion) }
  }

  promotions
}

// Returns the new order's id.
export mutation enter(edit db: State, edit tx: Tx, entry: OrderEntry) -> Text {
  claim if succeeds { db.orders.row(result)?.sale == entry.sale }
  claim if succeeds {
    db.customers.row(result) is some(saved)
      and identical(saved, access.hide_customer(entry.customer))
  }

  claim if succeeds and books.are_valid(old db) { books.are_valid(db) }

  access.permit(tx.role, :serve)
  id = tx.new_id()
  db.orders.insert(id, checked_order(db, id, entry.sale, access.stamp(tx)))
  db.customers.insert(id, access.hide_customer(entry.customer))
  id
}

export mutation correct(
  user: User,
  edit db: State,
  edit tx: Tx,
  id: Text,
  entry: Edit<OrderEntry>,
) -> OrderEntry {
  claim if succeeds {
    (old db).orders.row(id) is some(was)
      and result == entry.over(entry_of(old db, user, id, was))
      and db.orders.row(id)?.sale == result.sale
      and db.customers.row(id) is some(saved)
      and identical(saved, access.hide_customer(result.customer))
  }

  claim if succeeds and books.are_valid(old db) { books.are_valid(db) }

  order = access.order_to_change(db, tx, id)
  if order.has_returns() {
    fail calls.forbidden("An order can't be corrected while it has returns.")
  }

  corrected = entry.over(entry_of(db, user, id, order))
  db.orders.put(id, checked_order(db, id, corrected.sale, access.stamp(tx)))
  db.customers.put(id, access.hide_customer(corrected.customer))
  corrected
}

fn checked_order(db: State, order_id: Str, sale: Sale, entered: Stamp) -> Order {
  claim if succeeds { Order.from_sale(sale, entered) == result }

  check_number(db, order_id, sale.number)
  if sale.bought_on > time.date(entered.at + earliest_zone) {
    fail calls.invalid("That date is in the future.", field: "sale.bought_on")
  }

  // The form that corrects an order tells its lines apart by their ids.
  if Set.of(sale.lines.map(line => line.id)).size != sale.lines.size {
    fail calls.invalid("Each line needs an id of its own.")
  }

  Order.from_sale(sale, entered)
    else fail calls.invalid("An order has to have 1 to {max_items} items.")
}

fn check_number(db: State, order_id: Str, number: Str) {
  // An earlier release may have saved a number that wouldn't pass now, and its order can keep it.
  saved_number = db.orders.get(order_id)?.sale.number
  if saved_number == number { return }

  key = number_key(number)
  if key.is_empty() {
    fail calls.invalid("An order number needs a letter or a digit.", field: "sale.number")
  }

  own_count = if saved_number is some(saved) and number_key(saved) == key { 1 } else { 0 }
  if db.orders.count_by(it => it.number, key) == own_count { return }
  matches = db.orders.all_with_key(it => it.number, key).to_list()
  (_, other) = matches.first_where(((id, _)) => id != order_id) else panic("it was just counted")
  fail calls.invalid(
    "That order has already been entered, as “{other.sale.number}”.",
    field: "sale.number",
  )
}
