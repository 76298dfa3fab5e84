// The long lists, which are searched, sorted and cut into pages here.
import fields
import text_search
import time
import extra/data_table { Query, ServerPage }
import server/backend { User }
import ../share/pricing { Money }
import ./access
import ./state { State }

pub data OrderRow {
  id: Text,
  number: Text,
  customer: Text,
  contact: Text,
  bought_on: time.Date,
  item_count: Int,
  paid: Money,
}

pub OrderRow is fields.Fields

export query orders(user: User, db: State, query: Query) -> ServerPage<OrderRow> {
  var rows = List<OrderRow>()
  for row in access.orders(db, user).all() {
    (id, order) = (row.key(), row.value())
    customer = access.customer(db, user, id)
    rows.push(OrderRow {
      id,
      number: order.sale.number,
      customer: customer?.name else "",
      contact: customer?.contact else "",
      bought_on: order.sale.bought_on,
      item_count: order.items.size,
      paid: order.paid,
    })
  }

  search(edit rows, query, row => "{row.number} {row.customer} {row.contact}")
  sort = query.order("-bought_on")
  match sort.field {
    "number" => rows.sort_by(row => text_search.fold(row.number))
    "customer" => rows.sort_by(row => text_search.fold(row.customer))
    "item_count" => rows.sort_by(row => row.item_count)
    "paid" => rows.sort_by(row => row.paid)
    else => rows.sort_by(row => row.bought_on)
  }

  if sort.is_descending { rows.reverse() }
  query.page_of(rows)
}

// Keeps the rows whose text has every word of the search.
fn search<T>(edit rows: List<T>, query: Query, text_of: fn(T) -> Text) {
  words = query.search_words()
  rows.retain(row => words.all(word => text_search.contains(text_of(row), word)))
}
