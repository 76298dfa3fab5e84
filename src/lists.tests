import test_tabs { css }
import server/scenarios
import ../share/sale { Sale }
import ./ledger
import ./main { play }
import ./testing/samples { outfit }
import ./testing/screens { table_rows }
import ./testing/staff { hired }
import ./testing/steps { entering, fill_the_desk }

test "the orders are listed newest first, and can be searched and sorted"
    with scenarios, test_tabs {
  play(() => {
    ann = hired("ann", :agent)
    tab = ann.open_tab("/orders")
    expect tab.is_visible("No orders have been entered yet.")
    _ = ann.send(entering(outfit("A-1")))
    _ = ann.send(entering(Sale { ..outfit("B-2"), promotion: none }, "Zoë Lund"))
    tab.reload()
    expect table_rows(tab)
      == ["B-2|Zoë Lund||Feb 20, 2027|4|$135.00", "A-1|Maya Okafor||Feb 20, 2027|4|$115.00"]
    tab.visit("/orders?sort=paid")
    expect tab.texts(css(".row-link")) == ["A-1", "B-2"]
    tab.visit("/orders?search=zoe")
    expect tab.texts(css(".row-link")) == ["B-2"]
  })
}

test "orders of one date are listed latest first, 25 to a page" with scenarios, test_tabs {
  play(() => {
    ann = hired("ann", :agent)
    for i in 1..=26 { _ = ann.send(entering(outfit("A-{i}"))) }
    tab = ann.open_tab("/orders")
    expect tab.texts(css(".row-link")) == List.filled_by(25, i => Text("A-{26 - i}"))
    tab.click("Next page")
    expect tab.texts(css(".row-link")) == ["A-1"]
  })
}

test "the returns are listed newest first, and can be filtered, searched and sorted"
    with scenarios, test_tabs {
  play(() => {
    ann = hired("ann", :agent)
    tab = ann.open_tab("/returns")
    expect tab.is_visible("No returns have been opened yet.")
    fill_the_desk(ann, hired("ivy", :inspector))
    tab.reload()
    expect table_rows(tab) == [
      "R-1005|To inspect|Scarf + Socks × 2|B-2 · Zoë Lund|Mar 1, 2027|$55.00|$0.00",
      "R-1004|Canceled|Socks|B-2 · Zoë Lund|Mar 1, 2027|$12.50|$0.00",
      "R-1003|Under appeal|Scarf|A-1 · Maya Okafor|Mar 1, 2027|$30.00|$0.00",
      "R-1002|To pay|Boots|B-2 · Zoë Lund|Mar 1, 2027|$80.00|$0.00",
      "R-1001|Settled|Boots|A-1 · Maya Okafor|Mar 1, 2027|$80.00|$55.00",
    ]
    tab.visit("/returns?filter=stage:appealed,stage:canceled&sort=-value")
    expect tab.texts(css(".row-link")) == ["R-1003", "R-1004"]
    tab.visit("/returns?search=maya%20boots")
    expect tab.texts(css(".row-link")) == ["R-1001"]
  })
}

test "each list refuses a search, a sort or a filter that's far longer than a screen could ask for"
    with scenarios {
  play(() => {
    (ann, long) = (hired("ann", :agent), List.filled_by(2_000, i => "stage:{i}").join(","))
    query =
      each(Query { search: long.replace(",", " ") }, Query { sort: long }, Query { filter: long })
    expect ann.send(Server.lists.orders(query)) fails e and e.kind is :invalid
    expect ann.send(Server.lists.returns(query)) fails e and e.kind is :invalid
    expect ann.send(Server.ledger.payments(query)) fails e and e.kind is :invalid
    expect ann.send(Server.ledger.spreadsheet(query)) fails e and e.kind is :invalid

    longest_real = Query {
      filter: Stage.all.map(stage => "stage:{stage.name}").join(","),
      sort: "-reference,-stage,-opened,-value,-refunded",
    }

    expect ann.send(Server.lists.returns(longest_real)).total == 0
  })
}
