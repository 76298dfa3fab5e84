// Which refund and which repricing a return's screen shows, at each stage.
import calls { Edit }
import test_tabs { BrowserTab, css }
import server/scenarios
import ../share/sale { Customer }
import ./main { play }
import ./orders
import ./testing/samples { as_new, boots, damaged, faulty, outfit, scarf, socks }
import ./testing/screens { hints, slip }
import ./testing/staff { ann_and_ivy, ann_ivy_and_jo, hired }
import ./testing/steps { appealing, canceling, deciding, entering, graded_return, open_return, pay }

// Reads each card of money as its title and then its total.
fn cards(tab: BrowserTab) -> List<Text> {
  (titles, totals) = (tab.texts(css("aside h2")), tab.texts(css("aside .total")))
  expect titles.size == totals.size
  List.filled_by(titles.size, i => "{titles[i]}: {totals[i]}")
}

fn repricing_titles(tab: BrowserTab) -> List<Text> { tab.texts(css(".before-after h3")) }

test "the preview of a decision on a paid return is a top-up, and reprices once it finds a fault"
    with scenarios, test_tabs {
  play(() => {
    (ann, ivy, jo) = ann_ivy_and_jo()
    number = graded_return(ann, ivy, ann.send(entering(outfit())), [damaged(boots, 10)])
    expect pay(ann, number) == 50
    ann.send(appealing(number))
    tab = jo.open_tab("/returns/{number}")
    expect cards(tab) == ["Top-up with your grades: Refund $0.00", "Settled refund: Refund $50.00"]

    tab.type("Deduction for item 1", "4")
    expect cards(tab) == ["Top-up with your grades: Refund $6.00", "Settled refund: Refund $50.00"]
    expect repricing_titles(tab) == ["Before this return", "After it"]

    tab.click("Item 1: Faulty")
    expect cards(tab) == ["Top-up with your grades: Refund $30.00", "Settled refund: Refund $50.00"]
    expect repricing_titles(tab) == ["Before the top-up", "After it"]
  })
}

test "the preview of a decision on an unpaid return is a whole refund, beside the one as graded"
    with scenarios, test_tabs {
  play(() => {
    (ann, ivy, jo) = ann_ivy_and_jo()
    number = graded_return(ann, ivy, ann.send(entering(outfit())), [damaged(boots, 10)])
    ann.send(appealing(number))
    tab = jo.open_tab("/returns/{number}")
    as_graded: Text = "Refund as graded: Refund $50.00"
    expect cards(tab) == ["Refund with your grades: Refund $50.00", as_graded]
    expect repricing_titles(tab) == ["Before this return", "After it"]

    tab.type("Deduction for item 1", "4")
    expect cards(tab) == ["Refund with your grades: Refund $56.00", as_graded]
    expect repricing_titles(tab) == ["Before this return", "After it"]

    tab.click("Item 1: Faulty")
    expect cards(tab) == ["Refund with your grades: Refund $80.00", as_graded]
    expect repricing_titles(tab) == ["Before this return", "After it"]
    expect slip(tab, ".after") == ["Items $55.00", "Promotion −$20.00", "Price $35.00"]
  })
}

test "a decision's screen shows the saved refund once, and its copy for paper repeats no id"
    with scenarios, test_tabs {
  play(() => {
    (ann, ivy, jo) = ann_ivy_and_jo()
    order = ann.send(entering(outfit()))
    number = graded_return(ann, ivy, order, [damaged(boots, 10)])
    _ = graded_return(ann, ivy, order, [as_new(socks)])
    if each(false, true) { _ = pay(ann, number) }
    ann.send(appealing(number))
    tab = jo.open_tab("/returns/{number}")
    expect slip(tab, ".due, .paid")
      == ["Boots $80.00", "Promotion lost −$20.00", "Damaged: Boots −$10.00", "Refund $50.00"]
    expect tab.count(css(".printed-only .verdict")) == 1
    expect tab.count(css(".printed-only [id]")) == 0
  })
}

test "a top-up is due and then settled under its refund, and can leave some of the promotion unused"
    with scenarios, test_tabs {
  play(() => {
    (ann, ivy, jo) = ann_ivy_and_jo()
    goods = [boots, scarf, socks]
    number = graded_return(ann, ivy, ann.send(entering(outfit())), goods.map(as_new))
    expect pay(ann, number) == 102.50
    ann.send(appealing(number))
    jo.send(deciding(number, goods.map(faulty)))
    tab = ann.open_tab("/returns/{number}")
    expect cards(tab) == ["Top-up due: Refund $12.50", "Settled refund: Refund $102.50"]
    top_up: List<Text> = [
      "Boots –",
      "Scarf –",
      "Socks –",
      "Promotion won back $20.00",
      "Promotion left unused −$7.50",
      "Refund $12.50",
    ]
    expect slip(tab, ".due") == top_up
    expect hints(tab, ".due")[..3].all(it => it == "Faulty: Sole split")

    tab.click("Record a refund of $12.50")
    tab.click("Record it")
    expect cards(tab) == ["Settled refund: Refund $102.50", "Settled top-up: Refund $12.50"]
    expect slip(tab, ".paid + .paid") == top_up
    expect repricing_titles(tab) == ["Before the top-up", "After it"]
    expect slip(tab, ".after") == ["Items $12.50", "Promotion −$12.50", "Price $0.00"]
    expect hints(tab, ".after") == ["$7.50 is left unused"]
  })
}

test "an estimate names the other returns that it counts as kept, before and after it's opened"
    with scenarios, test_tabs {
  play(() => {
    ann = hired("ann", :agent)
    order = ann.send(entering(outfit()))
    for position in [scarf, socks] { _ = open_return(ann, order, [position]) }
    tab = ann.open_tab("/orders/{order}")
    tab.click("Return item 1, Boots")
    for is_opened in [false, true] {
      if is_opened {
        tab.click("Open the return")
        expect cards(tab) == ["Expected refund: Refund $60.00"]
      }

      expect slip(tab, ".estimate") == ["Boots $80.00", "Promotion lost −$20.00", "Refund $60.00"]
      expect tab.is_visible("If the inspector finds it all faulty, the refund is $80.00.")
      expect tab.has_text(
        css(".other-returns"),
        "This counts the goods in R-1001 and R-1002 as kept.",
      )
    }
  })
}

test "a canceled return has no refund, and follows a correction in all but its goods"
    with scenarios, test_tabs {
  play(() => {
    (ann, ivy) = ann_and_ivy()
    order = ann.send(entering(outfit()))
    number = graded_return(ann, ivy, order, [damaged(boots, 10)])
    ann.send(canceling(ann, number))
    entry = ann.send(Server.orders.one(order)).entry
    var corrected = copy entry
    corrected.customer = Customer { name: "Zoë Lund" }
    corrected.sale.number = "B-2"
    corrected.sale.lines[0].price = 70
    _ = ann.send(Server.orders.correct(order, Edit.of(entry, corrected)))

    tab = ann.open_tab("/returns/{number}")
    expect tab.texts(css("hgroup p")) == ["Order B-2 · Zoë Lund · Wrong size or fit"]
    expect tab.texts(css(".items .number")) == ["$80.00"]
    expect tab.texts(css("h2")) == ["Goods", "History"] and cards(tab) == []
    expect tab.texts(css(".history p")).last() == "ann canceled the return"
    expect tab.is_visible("This return was canceled, so nothing is refunded for it.")
  })
}
