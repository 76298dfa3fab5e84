// Every order, for an agent to find the one that a customer is asking about.
import icons { Icon }
import locale
import extra/data_table { DataTable, Query, column }
import ../../src/lists
import ./layout { Shell }
import ./words { dollars }

const columns = [
  column("number", "Order"),
  column("customer", "Customer"),
  column("contact", "Email or phone", sortable: false, cell_class: "wide-only"),
  column("bought_on", "Bought"),
  column("item_count", "Items", numeric: true),
  column("paid", "Paid", numeric: true),
]

view OrdersScreen(
  edit search: Text = "",
  edit filter: Text = "",
  edit sort: Text = "",
  edit page: Int = 1,
  edit page_size: Int = 25,
) at "/orders" in Shell {
  live query = Query {
    search: @search,
    filter: @filter,
    sort: @sort,
    page: @page,
    page_size: @page_size,
  }

  live found = await Server.lists.orders(Query {
    search: @search,
    filter: @filter,
    sort: @sort,
    page: @page,
    page_size: @page_size,
  })

  live table = data_table.table(
    @found.rows,
    row => row.id,
    columns,
    @query,
    default_sort: "-bought_on",
    server_total: @found.total,
    is_loading: @found.query != @query,
    on.query: (@search, @filter, @sort, @page, @page_size) = value.parts(),
  )

  <title>"Orders"</title>
  <header>
    <hgroup>
      <h1>"Orders"</h1><p>"To open a return, find the order, or enter it if it isn't here."</p>
    </hgroup>
    <a class="button primary" href="/orders/new"><Icon name={icons.plus}/>"Enter an order"</a>
  </header>
  <DataTable table={@table} label="Orders" empty="No orders have been entered yet.">
    view cell(row, field) {
      match field {
        "number" => <a class="row-link" href="/orders/{row.id}">{row.number}</a>
        "bought_on" => "{locale.date(row.bought_on)}"
        "paid" => "{dollars(row.paid)}"
        else => "{@table.cell_text(row, field)}"
      }
    }
  </DataTable>
}
