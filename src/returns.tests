import calls { Edit }
import random
import tasks
import test_tabs { BrowserTab, css }
import server/scenarios { TestClient, wait }
import ../share/grading { Grade }
import ../share/pricing { Money }
import ./main { play }
import ./orders
import ./testing/samples { as_new, boots, damaged, faulty, more_socks, outfit, scarf, socks }
import ./testing/screens { slip }
import ./testing/staff { ann_and_ivy, hired }
import ./testing/steps { canceling, entering, graded_return, inspecting, open_return, opening, pay }

test "an item is in one return at a time, until that's canceled" with scenarios {
  play(() => {
    ann = hired("ann", :agent)
    order = ann.send(entering(outfit()))
    first = open_return(ann, order, [boots, socks])
    expect open_return(ann, order, [scarf, socks]) fails e
      and e.message == "“Socks” is already in return R-1001."
    expect open_return(ann, order, [more_socks]) == 1002

    call = canceling(ann, first)
    ann.send(call)
    expect open_return(ann, order, [scarf, socks]) == 1003
    expect ann.send(call) fails e and e.message == "This return has been canceled."
    expect open_return(ann, order, [more_socks]) fails e and e.message.contains("R-1002")
  })
}

test "a return needs some of its order's items, each once" with scenarios {
  play(() => {
    ann = hired("ann", :agent)
    order = ann.send(entering(outfit()))
    mistakes: List<List<Int>> = [[], [boots, boots], [4], [boots, -1]]
    for positions in mistakes {
      expect open_return(ann, order, positions) fails e
        and e.message.starts_with("Choose one or more")
    }
  })
}

test "of three agents who return the same item at once, one succeeds" with scenarios {
  play(() => {
    agents = ["ann", "bo", "cy"].map(name => hired(name, :agent))
    call = opening(agents[0], agents[0].send(entering(outfit())), [boots])
    simulate(only: [], () => {
      replies = tasks.map_index(agents.size, i => agents[i].post_call(call))
      expect replies.count(reply => reply.status() == 200) == 1
    })
  })
}

test "a correction stops a return from an old screen, and a return stops a correction"
    with scenarios {
  play(() => {
    ann = hired("ann", :agent)
    order = ann.send(entering(outfit()))
    (entry, from_old_screen) =
      (ann.send(Server.orders.one(order)).entry, opening(ann, order, [boots]))
    var corrected = copy entry
    _ = corrected.sale.lines.remove(0)
    _ = ann.send(Server.orders.correct(order, Edit.of(entry, corrected)))
    expect ann.send(from_old_screen) fails e and e.code == "changed_elsewhere"

    _ = open_return(ann, order, [0])
    expect ann.send(Server.orders.correct(order, Edit.of(corrected, entry))) fails e
      and e.message == "An order can't be corrected while it has returns."
  })
}

// ## Through the page

test "the estimate follows each tick, and shows when the promotion breaks"
    with scenarios, test_tabs {
  play(() => {
    ann = hired("ann", :agent)
    order = ann.send(entering(outfit()))
    tab = ann.open_tab("/orders/{order}")
    tab.click("Return item 2, Scarf")
    expect slip(tab, ".estimate") == ["Scarf $30.00", "Refund $30.00"]
    expect slip(tab, ".after") == ["Items $105.00", "Promotion −$20.00", "Price $85.00"]
    expect tab.is_visible("The kept items still earn $20.00 off above $100.00.")

    tab.click("Return item 4, Socks")
    expect slip(tab, ".estimate")
      == ["Scarf $30.00", "Socks $12.50", "Promotion lost −$20.00", "Refund $22.50"]
    expect slip(tab, ".before") == ["Items $135.00", "Promotion −$20.00", "Price $115.00"]
    expect slip(tab, ".after") == ["Items $92.50", "Promotion $0.00", "Price $92.50"]
    expect tab.has_text(css(".verdict"), "breaks up the promotion")
    expect tab.texts(css(".legend span")) == ["Kept $92.50", "Returned $42.50"]
    for (part, name, start) in [
      (".kept", "width", "68.5"), (".returned", "x", "68.5"), (".returned", "width", "31.4"),
      ("line", "x1", "74.0"),
    ] {
      expect (tab.attribute(css(".bar {part}"), name) else "").starts_with(start)
    }

    tab.click("Open the return")
    expect tab.address() == "/returns/1001"
    tab.visit("/orders/{order}")
    expect tab.texts(css(".items .badge")) == ["In R-1001", "In R-1001"]
    expect tab.is_disabled("Return item 4, Socks") and not tab.is_disabled("Return item 3, Socks")
    expect not tab.is_visible("Correct")
  })
}

test "the repricing, its bar and the order show the faulty goods apart from the kept ones"
    with scenarios, test_tabs {
  play(() => {
    (ann, ivy) = ann_and_ivy()
    order = ann.send(entering(outfit()))
    tab = ann.open_tab("/returns/{graded_return(ann, ivy, order, [faulty(boots)])}")
    expect tab.is_visible(
      "The $55.00 kept and the $80.00 faulty still earn $20.00 off above $100.00."
    )
    expect slip(tab, ".after") == ["Items $55.00", "Promotion −$20.00", "Price $35.00"]
    expect tab.texts(css(".counted")) == ["$80.00 of faulty goods still count toward the threshold"]
    expect tab.texts(css(".legend span")) == ["Kept $55.00", "Faulty $80.00"]

    _ = pay(ann, 1001)
    tab.visit("/orders/{order}")
    expect tab.texts(css(".stats dd")) == [
      "$115.00",
      "$80.00",
      "$35.00",
      "$55.00 of goods are kept, and $80.00 of faulty goods still count toward the threshold",
    ]
    expect tab.texts(css(".items label")) == ["Boots (faulty)", "Scarf", "Socks", "Socks"]
    tab.click("Return item 2, Scarf")
    expect tab.texts(css(".legend span")) == ["Kept $25.00", "Faulty $80.00", "Returned $30.00"]
    for (part, name, start) in [
      (".kept", "width", "18.5"), (".faulty", "x", "18.5"), (".faulty", "width", "59.2"),
      (".returned", "x", "77.7"), (".returned", "width", "22.2"),
    ] {
      expect (tab.attribute(css(".bar {part}"), name) else "").starts_with(start)
    }
  })
}

test "faulty goods aren't said to count on an order that has no promotion"
    with scenarios, test_tabs {
  play(() => {
    (ann, ivy) = ann_and_ivy()
    order = ann.send(entering(Sale { ..outfit(), promotion: none }))
    expect pay(ann, graded_return(ann, ivy, order, [faulty(boots)])) == 80
    expect not ann.open_tab(each("/returns/1001", "/orders/{order}")).screen().contains("threshold")
  })
}

test "an agent is told if another has just returned the item that they ticked"
    with scenarios, test_tabs {
  play(() => {
    (ann, bo) = (hired("ann", :agent), hired("bo", :agent))
    order = ann.send(entering(outfit()))
    tab = ann.open_tab("/orders/{order}")
    tab.click("Return item 1, Boots")
    tab.click("Return item 2, Scarf")
    _ = open_return(bo, order, [boots])
    tab.click("Open the return")
    expect tab.is_visible("“Boots” is already in return R-1001.")
    tab.click("Return item 1, Boots")
    tab.click("Open the return")
    expect tab.address() == "/returns/1002"
  })
}

test "there's no estimate while a ticked item is in another return, paid or not"
    with scenarios, test_tabs {
  play(() => {
    (ann, ivy) = ann_and_ivy()
    bo = hired("bo", :agent)
    order = ann.send(entering(outfit()))
    tab = ann.open_tab("/orders/{order}")
    tab.click("Return item 1, Boots")
    tab.click("Return item 2, Scarf")
    tab.type("Note for the inspector (optional)", "Check the hem")
    expect slip(tab, ".estimate").last() == "Refund $90.00"
    number = open_return(bo, order, [boots])
    wait(20s)
    expect slip(tab, ".estimate") == [] and not tab.is_visible("What the customer keeps")
    asked: List<Text> = ["“Boots” is already in return R-1001. Untick it to see an estimate."]
    expect tab.texts(css("#taken p")) == asked

    grades: List<Grade?> = [faulty(boots), as_new(boots), damaged(boots, 10), none]
    if each(grades) is some(grade) {
      ivy.send(inspecting(number, [grade]))
      _ = pay(bo, number)
      wait(20s)
      expect slip(tab, ".estimate") == [] and not tab.is_visible("What the customer keeps")
      expect tab.texts(css("#taken p")) == asked
      tab.click("Open the return")
      expect tab.is_visible("“Boots” has already been refunded.")
      tab.click("Return item 1, Boots")
      expect slip(tab, ".estimate") == ["Scarf $30.00", "Refund $30.00"]
    } else {
      bo.send(canceling(bo, number))
      wait(20s)
      expect slip(tab, ".estimate").last() == "Refund $90.00"
    }

    expect tab.is_visible("What the customer keeps") and tab.count(css("#taken")) == 0
    expect tab.value("Note for the inspector (optional)") == "Check the hem"
  })
}

// The estimate's lines, and then its total, which is negative if the customer pays it back.
fn estimated_amounts(tab: BrowserTab) -> List<Money> {
  slip(tab, ".estimate").map(line => {
    amount = Money.read(line.cut('$').1 else "") else panic("each line ends with an amount")
    if line.contains("−$") or line.starts_with("Customer pays back") { -amount } else { amount }
  })
}

// Opens a return for the item, or else pays or cancels the one that it's in.
fn meddle(agent: TestClient, inspector: TestClient, order: Str, position: Int, choice: Int) {
  item = agent.send(Server.orders.one(order)).items[position]
  if item.is_refunded { return }
  number = item.return_number else {
    _ = open_return(agent, order, [position])
    return
  }

  grades = [as_new(position), faulty(position), damaged(position, 10)]
  if grades.get(choice) is some(grade) {
    inspector.send(inspecting(number, [grade]))
    _ = pay(agent, number)
  } else {
    agent.send(canceling(agent, number))
  }
}

test "whatever other agents do, an estimate adds up, and is shown just when its items are free"
    with scenarios, test_tabs {
  set_time_limit(5m)
  play(() => {
    (ann, ivy) = ann_and_ivy()
    bo = hired("bo", :agent)
    order = ann.send(entering(outfit()))
    tab = ann.open_tab("/orders/{order}")
    names = ["Boots", "Scarf", "Socks", "Socks"]
    boxes = List.filled_by(4, i => "Return item {i + 1}, {names[i]}")
    var rng = random.new(each(0..12))
    for _ in 0..20 {
      position = rng.below(4)
      if rng.below(3) == 0 {
        meddle(bo, ivy, order, position, rng.below(5))
        wait(20s)
      } else if not tab.is_disabled(boxes[position]) {
        tab.click(boxes[position])
      }

      items = ann.send(Server.orders.one(order)).items
      ticked = [0, 1, 2, 3].filter(it => tab.is_checked(boxes[it]))
      asked = ticked.filter_map(it => items[it].return_number.map(number => {
        "“{names[it]}” is already in return R-{number}. Untick it to see an estimate."
      }))

      (amounts, is_free) = (estimated_amounts(tab), not ticked.is_empty() and asked.is_empty())
      expect amounts.is_empty() != is_free and tab.is_visible("What the customer keeps") == is_free
      expect tab.texts(css("#taken p")) == asked
      if amounts.last() is some(total) {
        expect amounts[..amounts.size - 1].sum() == total
        expect amounts[..ticked.size] == ticked.map(it => Money(items[it].price))
      } else {
        expect not tab.screen().contains("the refund is")
      }
    }
  })
}

test "an agent isn't asked to untick the items of the return that they've just opened"
    with scenarios, test_tabs {
  play(() => {
    ann = hired("ann", :agent)
    tab = ann.open_tab("/orders/{ann.send(entering(outfit()))}")
    tab.click("Return item 1, Boots")
    tab.set_network(:late_reply(3s), only: "return_details")
    tab.click("Open the return")
    wait(1s)
    expect tab.is_visible("In R-1001") and tab.count(css("#taken")) == 0
    wait(5s)
    expect tab.is_visible("Expected refund")
  })
}
