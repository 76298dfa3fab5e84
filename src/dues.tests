import test_tabs { BrowserTab, css }
import server/scenarios { TestClient }
import ../share/pricing { Price }
import ./appeals { appealing, deciding }
import ./inspections { as_new, damaged, faulty }
import ./main { play }
import ./orders { entering, outfit }
import ./payments { graded_return, pay }
import ./people { hired }
import ./returns { boots, canceling, more_socks, open_return, scarf, socks }

// Reads each line as its return, its marks and its amount, and then the total.
fn listed(tab: BrowserTab) -> List<Text> {
  List.filled_by(tab.count(css("#all-due > div")), i => {
    line = "#all-due > div:nth-child({i + 1})"
    tab.texts(css("{line} a, {line} .badge, {line}.total dt, {line} dd")).join(" ")
  })
}

fn staff() -> (TestClient, TestClient, TestClient) {
  (hired("ann", :agent), hired("ivy", :inspector), hired("jo", :inspector))
}

test "two refunds are listed and added up, but one isn't" with scenarios, test_tabs {
  play(() => {
    (ann, ivy) = (hired("ann", :agent), hired("ivy", :inspector))
    order = ann.send(entering(outfit()))
    _ = graded_return(ann, ivy, order, [as_new(socks)])
    tab = ann.open_tab("/orders/{order}")
    expect listed(tab) == []
    _ = graded_return(ann, ivy, order, [as_new(more_socks)])
    tab.reload()
    expect listed(tab) == ["R-1001 $12.50", "R-1002 $12.50", "Refund $25.00"]
    tab.click("R-1002")
    expect tab.address() == "/returns/1002"
  })
}

test "a top-up is listed with a refund" with scenarios, test_tabs {
  play(() => {
    (ann, ivy, jo) = staff()
    order = ann.send(entering(outfit()))
    expect pay(ann, graded_return(ann, ivy, order, [damaged(boots, 10)])) == 50
    ann.send(appealing(1001))
    _ = graded_return(ann, ivy, order, [as_new(scarf)])

    // Nothing is due for a paid return while its appeal waits.
    tab = ann.open_tab("/orders/{order}")
    expect listed(tab) == []
    jo.send(deciding(1001, [damaged(boots, 4)]))
    tab.reload()
    expect listed(tab) == ["R-1001 Top-up $6.00", "R-1002 $30.00", "Refund $36.00"]
  })
}

test "a return under appeal is listed, but not one that's ungraded or canceled"
    with scenarios, test_tabs {
  play(() => {
    (ann, ivy) = (hired("ann", :agent), hired("ivy", :inspector))
    order = ann.send(entering(outfit()))
    ann.send(appealing(graded_return(ann, ivy, order, [damaged(socks, 2)])))
    _ = graded_return(ann, ivy, order, [as_new(more_socks)])
    _ = open_return(ann, order, [boots])
    ann.send(canceling(ann, graded_return(ann, ivy, order, [as_new(scarf)])))
    tab = ann.open_tab("/orders/{order}")
    expect listed(tab) == ["R-1001 Under appeal $10.50", "R-1002 $12.50", "Refund $23.00"]
  })
}

// The scarf is paid for and wins its appeal, and then socks lose the promotion. Returns the order.
fn top_up_and_repayment(
  people: (TestClient, TestClient, TestClient),
  was: Price,
  now: Price,
) -> Text {
  (ann, ivy, jo) = people
  order = ann.send(entering(outfit()))
  expect pay(ann, graded_return(ann, ivy, order, [damaged(scarf, was)])) == 30 - was
  ann.send(appealing(1001))
  jo.send(deciding(1001, [damaged(scarf, now)]))
  _ = graded_return(ann, ivy, order, [as_new(socks)])
  order
}

test "a repayment counts against the total" with scenarios, test_tabs {
  play(() => {
    people = staff()
    order = top_up_and_repayment(people, 6, 4)
    tab = people.0.open_tab("/orders/{order}")
    expect listed(tab)
      == ["R-1001 Top-up $2.00", "R-1002 Repayment −$7.50", "Customer pays back $5.50"]
  })
}

test "a list can come to nothing" with scenarios, test_tabs {
  play(() => {
    people = staff()
    order = top_up_and_repayment(people, 7.50, 0)
    tab = people.0.open_tab("/orders/{order}")
    expect listed(tab) == ["R-1001 Top-up $7.50", "R-1002 Repayment −$7.50", "Refund $0.00"]
  })
}

// By themselves, these would be refunded $22.50 and $60.
test "the oldest return is first, and the promotion is only lost once" with scenarios, test_tabs {
  play(() => {
    (ann, ivy) = (hired("ann", :agent), hired("ivy", :inspector))
    (order, other) = (ann.send(entering(outfit("A-1"))), ann.send(entering(outfit("A-2"))))
    _ = graded_return(ann, ivy, order, [as_new(scarf), as_new(socks)])
    _ = graded_return(ann, ivy, other, [faulty(boots)])
    _ = graded_return(ann, ivy, order, [as_new(boots)])
    _ = graded_return(ann, ivy, order, [damaged(more_socks, 12.50)])
    tab = ann.open_tab("/orders/{order}")
    expect listed(tab) == ["R-1001 $22.50", "R-1003 $80.00", "R-1004 $0.00", "Refund $102.50"]
  })
}
