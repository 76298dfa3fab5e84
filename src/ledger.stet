// Every payment, and the totals of all the orders.
import csv
import fields
import extra/data_table { Query, ServerPage }
import server/backend { User }
import ../share/pricing { Money }
import ../share/returning { reference }
import ./access
import ./account
import ./lists
import ./state { State }

pub data Totals { paid: Money = 0, refunded: Money = 0, kept: Money = 0 }

export query totals(user: User, db: State) -> Totals {
  var sums = Totals {}
  for row in access.orders(db, user).all() {
    order = row.value()
    sums.paid += order.paid
    sums.refunded += order.refunded()
    sums.kept += order.standing().money_kept()
  }

  sums
}

// The four parts have their signs, so they add up to `amount`.
pub data LedgerRow {
  id: Text,
  at: Moment,
  return_number: Int,
  order_number: Text,
  agent: Text,
  goods: Money,
  promotion: Money,
  deductions: Money,
  absorbed: Money,
  amount: Money,
}

pub LedgerRow is fields.Fields

export query payments(user: User, db: State, query: Query) -> ServerPage<LedgerRow> {
  query.page_of(matching_rows(db, user, query))
}

// Has every row that the query finds, whichever page it's on.
export query spreadsheet(user: User, db: State, query: Query) -> Text {
  var sheet = csv.Writer.for_people(',', [:general, :words, :words, :words])
  sheet.write_row([
    "Time (UTC)", "Return", "Order", "Agent", "Goods", "Promotion", "Deductions", "Absorbed",
    "Refund",
  ])
  for row in matching_rows(db, user, query) {
    labels: List<Text> = ["{row.at}", reference(row.return_number), row.order_number, row.agent]
    amounts = [row.goods, row.promotion, row.deductions, row.absorbed, row.amount]
    sheet.write_row(labels + amounts.map(amount => amount.text()))
  }

  // Without this mark, Excel garbles accented letters.
  "\u{feff}{sheet.take_text()}"
}

fn matching_rows(db: State, user: User, query: Query) -> List<LedgerRow> {
  var rows = all_rows(db, user)
  lists.search(
    edit rows,
    query,
    row => "{reference(row.return_number)} {row.order_number} {row.agent}",
  )
  sort = query.order("-at")
  match sort.field {
    "reference" => rows.sort_by(row => row.return_number)
    "amount" => rows.sort_by(row => row.amount)
    else => rows.sort_by(row => row.at)
  }

  if sort.is_descending { rows.reverse() }
  rows
}

fn all_rows(db: State, user: User) -> List<LedgerRow> {
  var rows = List<LedgerRow>()
  for row in access.orders(db, user).all() {
    order = row.value()
    for i, payment in order.payments {
      rows.push(LedgerRow {
        id: "{row.key()}-{i}",
        at: payment.by.at,
        return_number: payment.return_number,
        order_number: order.sale.number,
        agent: account.name_of(db, payment.by.user_id),
        goods: payment.refund.goods(),
        promotion: payment.refund.promotion(),
        deductions: -payment.refund.deductions(),
        absorbed: payment.refund.absorbed(),
        amount: payment.amount,
      })
    }
  }

  rows
}
