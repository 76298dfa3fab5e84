import test_tabs { css }
import server/scenarios
import ../share/sale { Sale }
import ./main { play }
import ./orders { entering, outfit }
import ./people { hired }

test "the orders are listed newest first, and can be searched and sorted"
    with scenarios, test_tabs {
  play(() => {
    ann = hired("ann", :agent)
    tab = ann.open_tab("/orders")
    expect tab.is_visible("No orders have been entered yet.")
    _ = ann.send(entering(outfit("A-1")))
    _ = ann.send(entering(Sale { ..outfit("B-2"), promotion: none }, "Zoë Lund"))
    tab.reload()
    expect tab.texts(css("tbody td")).chunks(6).map(cells => cells.join("|"))
      == ["B-2|Zoë Lund||Feb 20, 2027|4|$135.00", "A-1|Maya Okafor||Feb 20, 2027|4|$115.00"]
    tab.visit("/orders?sort=paid")
    expect tab.texts(css(".row-link")) == ["A-1", "B-2"]
    tab.visit("/orders?search=zoe")
    expect tab.texts(css(".row-link")) == ["B-2"]
  })
}
