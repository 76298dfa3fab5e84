// The long lists, which are searched, sorted and cut into pages here.
import calls
import fields
import text_search
import time
import extra/data_table { Query, ServerPage }
import server/backend { User }
import ../share/pricing { Money }
import ../share/returning { ReturnedItem, Stage, reference }
import ./access
import ./order_numbers { plain_spelling }
import ./records { Return }
import ./state { State }

pub data OrderRow {
  id: Text,
  number: Text,
  customer: Text,
  contact: Text,
  bought_on: time.Date,
  item_count: Int,
  paid: Money,
}

pub OrderRow is fields.Fields

export query orders(user: User, db: State, query: Query) -> ServerPage<OrderRow> {
  var rows = List<OrderRow>()
  for row in access.orders(db, user).all() {
    (id, order) = (row.key(), row.value())
    customer = access.customer(db, user, id)
    rows.push(OrderRow {
      id,
      number: order.sale.number,
      customer: customer?.name else "",
      contact: customer?.contact else "",
      bought_on: order.sale.bought_on,
      item_count: order.items.size,
      paid: order.paid,
    })
  }

  // The plain spelling lets a number that was pasted be found by typing it.
  search(
    edit rows,
    query,
    row => "{row.number} {plain_spelling(row.number)} {row.customer} {row.contact}",
  )
  sort = query.order("-bought_on")
  match sort.field {
    "number" => rows.sort_by(row => text_search.fold(row.number))
    "customer" => rows.sort_by(row => text_search.fold(row.customer))
    "item_count" => rows.sort_by(row => row.item_count)
    "paid" => rows.sort_by(row => row.paid)
    else => rows.sort_by(row => row.bought_on)
  }

  if sort.is_descending { rows.reverse() }
  query.page_of(rows)
}

pub data ReturnRow {
  number: Int,
  stage: Stage,
  goods: Text,
  order_number: Text,
  customer: Text?,  // none for an inspector
  opened: Moment,
  value: Money,  // at full price
  refunded: Money,
  due: Money?,
}

pub ReturnRow is fields.Fields

export query returns(user: User, db: State, query: Query) -> ServerPage<ReturnRow> {
  var rows = access.returns(db, user).all().map(row => return_row(db, user, row.key(), row.value()))
  check_length(query)
  stages = query.filter_values("stage")
  rows.retain(row => stages.is_empty() or stages.has(row.stage.name))
  search(
    edit rows,
    query,
    row => "{reference(row.number)} {row.goods} {row.order_number} {row.customer else ""}",
  )
  sort = query.order("-reference")
  match sort.field {
    "stage" => rows.sort_by(row => Int(row.stage))
    "value" => rows.sort_by(row => row.value)
    "refunded" => rows.sort_by(row => row.refunded)
    else => rows.sort_by(row => row.number)
  }

  if sort.is_descending { rows.reverse() }
  query.page_of(rows)
}

pub fn return_row(db: State, user: User, number: Int, saved: Return) -> ReturnRow {
  order = access.order_of(db, saved)
  ReturnRow {
    number,
    stage: saved.stage(),
    goods: summary(saved.items),
    order_number: order.sale.number,
    customer: access.customer(db, user, saved.order_id)?.name,
    opened: saved.opened.at,
    value: saved.items.sum(item => item.price),
    refunded: order.payments_for(number).sum(payment => payment.amount),
    due: order.due_for(saved)?.amount(),
  }
}

// Gives a text such as "Scarf + Socks × 2".
fn summary(items: [ReturnedItem]) -> Text {
  var counts = Map<Text, Int>()
  for item in items { counts.get_or_insert(item.name, 0) += 1 }
  counts.map((name, count) => if count == 1 { "{name}" } else { "{name} × {count}" }).join(" + ")
}

const max_query_bytes = 2_000

// The time to read a query grows with the square of its length.
pub fn check_length(query: Query) {
  if query.search.size + query.filter.size + query.sort.size > max_query_bytes {
    fail calls.invalid("That search is too long.")
  }
}

// Keeps the rows whose text has every word of the search.
pub fn search<T>(edit rows: List<T>, query: Query, text_of: fn(T) -> Text) {
  check_length(query)
  words = query.search_words()
  rows.retain(row => words.all(word => text_search.contains(text_of(row), word)))
}
