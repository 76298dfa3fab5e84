// Every return, including those that are finished.
import locale
import extra/data_table { DataTable, FilterOption, Query, column }
import ../../share/returning { Stage, reference }
import ../../src/lists
import ./badges { StageBadge }
import ./layout { Shell }
import ./words { dollars }

const columns = [
  column("reference", "Return"),
  column(
    "stage",
    "Stage",
    options: Stage.all.map(it => FilterOption { value: it.name, label: it.label }),
    cell_class: "card-top",
  ),
  column("goods", "Goods", sortable: false, cell_class: "wrap"),
  column("order_number", "Order", sortable: false),
  column("opened", "Opened"),
  column("value", "Value", numeric: true),
  column("refunded", "Refunded", numeric: true),
]

view ReturnsScreen(
  edit search: Text = "",
  edit filter: Text = "",
  edit sort: Text = "",
  edit page: Int = 1,
  edit page_size: Int = 25,
) at "/returns" in Shell {
  live query = Query {
    search: @search,
    filter: @filter,
    sort: @sort,
    page: @page,
    page_size: @page_size,
  }

  live found = await Server.lists.returns(Query {
    search: @search,
    filter: @filter,
    sort: @sort,
    page: @page,
    page_size: @page_size,
  })

  live table = data_table.table(
    @found.rows,
    row => "{row.number}",
    columns,
    @query,
    default_sort: "-reference",
    server_total: @found.total,
    is_loading: @found.query != @query,
    on.query: (@search, @filter, @sort, @page, @page_size) = value.parts(),
  )

  <title>"Returns"</title>
  <hgroup>
    <h1>"Returns"</h1><p>"Every return, including those that are settled or canceled."</p>
  </hgroup>
  <DataTable table={@table} label="Returns" empty="No returns have been opened yet.">
    view cell(row, field) {
      match field {
        "reference" => <a class="row-link" href="/returns/{row.number}">{reference(row.number)}</a>
        "stage" => <StageBadge stage={row.stage}/>
        "order_number" => <span>
          {row.order_number} if row.customer is some(name) {
            <span class="muted">" · {name}"</span>
          }
        </span>
        "opened" => "{locale.moment_date(row.opened)}"
        "value" => "{dollars(row.value)}"
        "refunded" => "{dollars(row.refunded)}"
        else => "{@table.cell_text(row, field)}"
      }
    }
  </DataTable>
}
