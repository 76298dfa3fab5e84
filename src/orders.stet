// Entering and correcting orders.
import calls
import time
import unicode
import server/backend { Tx, User }
import ../share/sale { Sale, max_items }
import ./access
import ./state { Order, State }

// No time zone is further ahead of UTC than this.
const earliest_zone = 14h

// Returns the new order's id.
export mutation enter(user: User, edit db: State, edit tx: Tx, sale: Sale) -> Text {
  access.permit(user, :serve)
  id = tx.new_id()
  check_sale(db, id, sale, tx.now)
  db.orders.insert(id, Order { sale, entered: access.stamp(tx) })
  id
}

fn check_sale(db: State, order_id: Str, sale: Sale, now: Moment) {
  same_number = db.orders.find(it => it.number, unicode.name_key(sale.number))
  if same_number is some((other_id, _)) and other_id != order_id {
    fail calls.invalid("That order has already been entered.", field: "sale.number")
  }

  if sale.bought_on > time.date(now + earliest_zone) {
    fail calls.invalid("That date is in the future.", field: "sale.bought_on")
  }

  if not 1 <= sale.lines.sum(line => Int(line.quantity)) <= max_items {
    fail calls.invalid("An order has to have 1 to {max_items} items.")
  }
}
