// Every payment that has been recorded, for checking against the till.
import icons { Icon }
import locale
import extra/data_table { DataTable, Query, column }
import ../../share/pricing { Money }
import ../../share/returning { reference }
import ../../src/ledger { LedgerRow }
import ./layout { Shell }
import ./words { dollars }

const columns = [
  column("reference", "Return"),
  column("at", "Recorded"),
  column("order_number", "Order", sortable: false),
  column("agent", "By", sortable: false),
  column("goods", "Goods", sortable: false, numeric: true),
  column("promotion", "Promotion", sortable: false, numeric: true),
  column("deductions", "Deductions", sortable: false, numeric: true),
  column("absorbed", "Absorbed", sortable: false, numeric: true),
  column("amount", "Refund", numeric: true),
]

view LedgerScreen(
  edit search: Text = "",
  edit filter: Text = "",
  edit sort: Text = "",
  edit page: Int = 1,
  edit page_size: Int = 25,
) at "/ledger" in Shell {
  live totals = await Server.ledger.totals()
  live query = Query {
    search: @search,
    filter: @filter,
    sort: @sort,
    page: @page,
    page_size: @page_size,
  }

  live found = await Server.ledger.payments(Query {
    search: @search,
    filter: @filter,
    sort: @sort,
    page: @page,
    page_size: @page_size,
  })

  live table = data_table.table(
    @found.rows,
    row => row.id,
    columns,
    @query,
    default_sort: "-at",
    server_total: @found.total,
    is_loading: @found.query != @query,
    on.query: (@search, @filter, @sort, @page, @page_size) = value.parts(),
  )

  action download() {
    skip if running

    sheet = await Server.ledger.spreadsheet(@query)
    Files.download(Files.from_bytes("refunds.csv", "text/csv", sheet))
  }

  <title>"Ledger"</title>
  <header>
    <hgroup>
      <h1>"Ledger"</h1><p>"Every refund that has been recorded, to check against the till."</p>
    </hgroup>
    <button on.click={download()}><Icon name={icons.download}/>"Download CSV"</button>
  </header>
  <dl class="stats equation">
    <div><dt>"Paid for all orders"</dt><dd>{dollars(@totals.paid)}</dd></div>
    <div><dt>"Refunded"</dt><dd>{dollars(@totals.refunded)}</dd></div>
    <div><dt>"Kept by the shop"</dt><dd>{dollars(@totals.kept)}</dd></div>
  </dl>
  <DataTable
    table={@table}
    label="Refunds"
    empty="No refunds have been recorded yet."
    cell={LedgerCell}
  />
}

view LedgerCell(row: LedgerRow, field: Text) {
  match field {
    "reference" => <a class="row-link" href="/returns/{row.return_number}">
      {reference(row.return_number)}
    </a>
    "at" => "{locale.date_time(row.at)}"
    "order_number" => "{row.order_number}"
    "agent" => "{row.agent}"
    "goods" => "{dollars_or_dash(row.goods)}"
    "promotion" => "{dollars_or_dash(row.promotion)}"
    "deductions" => "{dollars_or_dash(row.deductions)}"
    "absorbed" => "{dollars_or_dash(row.absorbed)}"
    else => <strong>{dollars(row.amount)}</strong>
  }
}

fn dollars_or_dash(amount: Money) -> Text {
  if amount == 0 { "–" } else { dollars(amount) }
}
