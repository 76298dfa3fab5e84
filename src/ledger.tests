import test_tabs { css }
import server/scenarios { wait }
import ./desk { fill_the_desk }
import ./lists { table_rows }
import ./main { play }
import ./payments { pay }
import ./people { hired }

test "the ledger lists each payment, newest first, and totals every order"
    with scenarios, test_tabs {
  play(() => {
    (ann, bo) = (hired("ann", :agent), hired("bo", :agent))
    expect ann.open_tab("/ledger").is_visible("No refunds have been recorded yet.")
    fill_the_desk(ann, hired("ivy", :inspector))
    wait(1h)
    _ = pay(bo, 1002)
    _ = pay(ann, 1003)
    tab = ann.open_tab("/ledger")
    expect tab.texts(css(".stats dd")) == ["$230.00", "$136.00", "$94.00"]
    expect table_rows(tab) == [
      "R-1003|Mar 1, 2027, 10:00 AM|A-1|ann|$30.00|–|−$9.00|–|$21.00",
      "R-1002|Mar 1, 2027, 10:00 AM|B-2|bo|$80.00|−$20.00|–|–|$60.00",
      "R-1001|Mar 1, 2027, 9:00 AM|A-1|ann|$80.00|−$20.00|−$5.00|–|$55.00",
    ]

    tab.visit("/ledger?search=a-1&sort=-amount")
    tab.click("Download CSV")
    lines = tab.downloads()[0].text().lines()
    expect lines.map(line => Text(line.cut(',').1 else "")) == [
      "Return,Order,Agent,Goods,Promotion,Deductions,Absorbed,Refund",
      `"R-1001","A-1","ann","80.00","-20.00","-5.00","0.00","55.00"`,
      `"R-1003","A-1","ann","30.00","0.00","-9.00","0.00","21.00"`,
    ]
  })
}
