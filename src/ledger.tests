import test_tabs { css }
import server/scenarios { TestClient, wait }
import ./main { play }
import ./testing/samples { as_new, boots, damaged, outfit, scarf, socks }
import ./testing/screens { table_rows }
import ./testing/staff { ann_and_ivy, ann_ivy_and_jo, hired }
import ./testing/steps { appealing, deciding, entering, fill_the_desk, graded_return, pay }

test "the ledger lists each payment, newest first, and totals every order"
    with scenarios, test_tabs {
  play(() => {
    (ann, bo) = (hired("ann", :agent), hired("bo", :agent))
    expect ann.open_tab("/ledger").is_visible("No refunds have been recorded yet.")
    fill_the_desk(ann, hired("ivy", :inspector))
    wait(1h)
    _ = pay(bo, 1002)
    _ = pay(ann, 1003)
    tab = ann.open_tab("/ledger")
    expect tab.texts(css(".stats dd")) == ["$230.00", "$136.00", "$94.00"]
    expect table_rows(tab) == [
      "R-1003|Mar 1, 2027, 10:00 AM|A-1|ann|$30.00|–|−$9.00|–|$21.00",
      "R-1002|Mar 1, 2027, 10:00 AM|B-2|bo|$80.00|−$20.00|–|–|$60.00",
      "R-1001|Mar 1, 2027, 9:00 AM|A-1|ann|$80.00|−$20.00|−$5.00|–|$55.00",
    ]

    tab.visit("/ledger?search=a-1&sort=-amount")
    tab.click("Download CSV")
    lines = tab.downloads()[0].text().lines()
    expect lines.map(line => Text(line.cut(',').1 else "")) == [
      "Return,Order,Agent,Goods,Promotion,Deductions,Absorbed,Refund",
      `"R-1001","A-1","ann","80.00","-20.00","-5.00","0.00","55.00"`,
      `"R-1003","A-1","ann","30.00","0.00","-9.00","0.00","21.00"`,
    ]
  })
}

test "a search of the ledger finds an agent's rows, and leaves the totals alone"
    with scenarios, test_tabs {
  play(() => {
    (ann, ivy) = ann_and_ivy()
    order = ann.send(entering(outfit()))
    expect pay(ann, graded_return(ann, ivy, order, [as_new(boots)])) == 60
    expect pay(hired("bo", :agent), graded_return(ann, ivy, order, [as_new(scarf)])) == 30
    tab = ann.open_tab("/ledger")
    expect table_rows(tab).size == 2
    tab.type(css("input[type=search]"), "bo")
    wait(1s)
    expect table_rows(tab) == ["R-1002|Mar 1, 2027, 9:00 AM|A-100|bo|$30.00|–|–|–|$30.00"]
    expect tab.texts(css(".stats dd")) == ["$115.00", "$90.00", "$25.00"]
  })
}

fn totals_seen_by(agent: TestClient) -> (Money, Money, Money) {
  sums = agent.send(Server.ledger.totals())
  (sums.paid, sums.refunded, sums.kept)
}

fn refunded_and_due(agent: TestClient) -> List<(Money, Money?)> {
  agent.send(Server.lists.returns(Query {})).rows.map(row => (row.refunded, row.due))
}

test "the ledger and the list of returns count a repayment, an absorbed loss and a top-up"
    with scenarios, test_tabs {
  play(() => {
    (ann, ivy, jo) = ann_ivy_and_jo()
    order = ann.send(entering(outfit()))
    _ = pay(ann, graded_return(ann, ivy, order, [damaged(scarf, 25)]))
    wait(1h)
    _ = pay(ann, graded_return(ann, ivy, order, [as_new(socks)]))
    expect totals_seen_by(ann) == (115, 0, 115)

    ann.send(appealing(1001))
    jo.send(deciding(1001, [damaged(scarf, 10)]))
    expect refunded_and_due(ann) == [(-5, none), (5, 12.50)]
    wait(1h)
    _ = pay(ann, 1001)
    expect refunded_and_due(ann) == [(-5, none), (17.50, none)]
    expect totals_seen_by(ann) == (115, 12.50, 102.50)
    expect table_rows(ann.open_tab("/ledger")) == [
      "R-1001|Mar 1, 2027, 11:00 AM|A-100|ann|–|–|$15.00|−$2.50|$12.50",
      "R-1002|Mar 1, 2027, 10:00 AM|A-100|ann|$12.50|−$20.00|–|$2.50|−$5.00",
      "R-1001|Mar 1, 2027, 9:00 AM|A-100|ann|$30.00|–|−$25.00|–|$5.00",
    ]
  })
}
