import tasks
import test_tabs { BrowserTab, css }
import server/scenarios { TestClient, becomes_true, kill, start, wait }
import ../share/grading { Grade }
import ../share/pricing { Money, Price, Promotion }
import ../share/sale { Line, Sale }
import ./main { play }
import ./orders
import ./return_details
import ./returns
import ./testing/samples { as_new, boots, damaged, faulty, more_socks, outfit, scarf, socks }
import ./testing/screens { hints, slip, table_rows }
import ./testing/staff { ann_and_ivy, hired }
import ./testing/steps {
  appealing, canceling, deciding, due, entering, graded_return, inspecting, open_return, pay,
  paying, refunded,
}

test "three items are refunded as much separately, in any order, as together" with scenarios {
  play(() => {
    (ann, ivy) = ann_and_ivy()
    grades = [damaged(boots, 7.25), as_new(scarf), as_new(socks)]
    together = ann.send(entering(outfit("together")))

    // $115 was paid, and the customer keeps socks at $12.50.
    expect pay(ann, graded_return(ann, ivy, together, grades)) == 95.25
    for i, turns in [[0, 1, 2], [0, 2, 1], [1, 0, 2], [1, 2, 0], [2, 0, 1], [2, 1, 0]] {
      order = ann.send(entering(outfit("apart-{i}")))
      for turn in turns { _ = pay(ann, graded_return(ann, ivy, order, [grades[turn]])) }
      expect refunded(ann, order) == 95.25
    }
  })
}

test "faulty goods count toward the threshold, whichever is paid first" with scenarios {
  play(() => {
    (ann, ivy) = ann_and_ivy()
    (sound, split) = (as_new(scarf), faulty(socks))
    cases: List<(Promotion, List<List<Grade>>, List<Money>)> = [
      (Promotion { discount: 20, threshold: 100 }, [[sound], [split]], [30, 12.50]),
      (Promotion { discount: 20, threshold: 100 }, [[split], [sound]], [12.50, 30]),
      (Promotion { discount: 20, threshold: 100 }, [[sound, split]], [42.50]),
      (Promotion { discount: 20, threshold: 105 }, [[sound], [split]], [10, 12.50]),
      (Promotion { discount: 20, threshold: 105 }, [[sound, split]], [22.50]),
    ]

    for i, (promotion, parcels, refunds) in cases {
      order = ann.send(entering(Sale { ..outfit("A-{i}"), promotion }))
      expect parcels.map(grades => pay(ann, graded_return(ann, ivy, order, grades))) == refunds
    }
  })
}

test "a refunded item can't be paid for again, canceled or returned again" with scenarios {
  play(() => {
    (ann, ivy) = ann_and_ivy()
    order = ann.send(entering(outfit()))
    number = graded_return(ann, ivy, order, [as_new(boots)])
    call = paying(ann, number)
    expect ivy.send(call) fails e and e.message == "That's for agents and managers."
    ann.send(call)
    kill()
    start([])
    expect ann.send(call) fails e and e.message == "This return has already been paid."
    expect ann.send(canceling(ann, number)) fails e
      and e.message == "A return can't be canceled once it has been paid."
    expect open_return(ann, order, [boots]) fails e
      and e.message == "“Boots” has already been refunded."
    expect refunded(ann, order) == 60
  })
}

test "a return that's canceled or not yet graded can't be paid" with scenarios {
  play(() => {
    (ann, ivy) = ann_and_ivy()
    order = ann.send(entering(outfit()))
    number = graded_return(ann, ivy, order, [as_new(boots)])
    seen = Seen.of(due(ann, number))
    ann.send(canceling(ann, number))
    expect ann.send(Server.payments.record(number, seen)) fails e and e.message.contains("canceled")
    expect ann.send(Server.payments.record(open_return(ann, order, [boots]), seen)) fails e
      and e.message == "This return hasn't been graded yet."
  })
}

// Each of these breaks the promotion by itself, so only the first to be paid loses the discount.
fn rival_returns(agent: TestClient, inspector: TestClient, order: Str) -> List<Int> {
  [
    graded_return(agent, inspector, order, [as_new(boots)]),
    graded_return(agent, inspector, order, [as_new(scarf), as_new(socks)]),
  ]
}

test "two returns that are paid at once don't both lose the promotion" with scenarios {
  play(() => {
    (ann, ivy) = ann_and_ivy()
    bo = hired("bo", :agent)
    order = ann.send(entering(outfit()))
    numbers = rival_returns(ann, ivy, order)
    (agents, payments) = ([copy ann, bo], numbers.map(number => paying(ann, number)))
    simulate(only: [], () => {
      replies = tasks.map_index(2, i => agents[i].post_call(payments[i]))
      late = replies.find_where(reply => reply.contains("This refund has changed"))
        else panic("both were paid")
      _ = pay(ann, numbers[late])
      expect refunded(ann, order) == 102.50
    })
  })
}

test "a return that's paid and canceled at once ends up as just one of those" with scenarios {
  play(() => {
    (ann, ivy) = ann_and_ivy()
    bo = hired("bo", :agent)
    order = ann.send(entering(outfit()))
    number = graded_return(ann, ivy, order, [as_new(boots)])
    agents = [copy ann, bo]
    steps = [paying(ann, number), canceling(bo, number)]
    simulate(only: [], () => {
      replies = tasks.map_index(2, i => agents[i].post_call(steps[i]))
      is_paid = replies[0].status() == 200
      expect replies.map(reply => reply.status()) == if is_paid { [200, 403] } else { [403, 200] }
      details = ann.send(Server.orders.one(order))
      expect details.refunded == if is_paid { 60 } else { 0 }
      expect (details.items[boots].return_number is not none) == is_paid
    })
  })
}

test "a refund is recorded once, even if the server crashes or its disk fails" with scenarios {
  play(() => {
    (ann, ivy) = ann_and_ivy()
    order = ann.send(entering(outfit()))
    call = paying(ann, graded_return(ann, ivy, order, [as_new(boots)]))
    same_call = ann.with_header("idempotency-key", "the-refund")
    _ = simulate(() => same_call.post_call(call))
    same_call.send(call)
    expect ann.send(Server.return_details.one(1001)).payments.size == 1
    expect refunded(ann, order) == 60
  })
}

// ## Through the page

test "an agent reads an itemized refund and records it once, whatever the network does"
    with scenarios, test_tabs {
  play(() => {
    (ann, ivy) = ann_and_ivy()
    order = ann.send(entering(outfit()))
    tab = ann.open_tab(
      "/returns/{graded_return(ann, ivy, order, [as_new(boots), damaged(socks, 2.25)])}"
    )
    lines: List<Text> = [
      "Boots $80.00",
      "Socks $12.50",
      "Promotion lost −$20.00",
      "Damaged: Socks −$2.25",
      "Refund $70.25",
    ]
    expect slip(tab, ".due") == lines
    expect tab.texts(css(".items .badge")) == ["As new", "Damaged"]
    tab.click("Record a refund of $70.25")
    tab.set_network(each(:ok, :lost_reply(1), :repeat(5s)))
    tab.click("Record it")
    wait(45s)
    expect slip(tab, ".paid") == lines and tab.is_visible("Settled")
    expect not tab.is_visible("Cancel the return")

    tab.click("Order A-100")
    expect tab.texts(css(".stats dd"))
      == ["$115.00", "$70.25", "$44.75", "$42.50 for goods + $2.25 for damage"]
  })
}

test "faulty boots are refunded in full, and count toward the threshold in each later refund"
    with scenarios, test_tabs {
  play(() => {
    (ann, ivy) = ann_and_ivy()
    order = ann.send(entering(outfit()))
    tab = ann.open_tab("/orders/{order}")
    tab.click("Return item 2, Scarf")
    expect tab.count(css(".if-faulty")) == 0
    tab.click("Return item 2, Scarf")
    tab.click("Return item 1, Boots")
    if_faulty: List<Text> = ["If the inspector finds it all faulty, the refund is $80.00."]
    expect slip(tab, ".estimate").last() == "Refund $60.00"
    expect tab.texts(css(".if-faulty")) == if_faulty
    tab.type("Reason", "Arrived damaged or faulty")
    tab.click("Open the return")
    expect tab.address() == "/returns/1001" and slip(tab, ".estimate").last() == "Refund $60.00"
    expect tab.texts(css(".if-faulty")) == if_faulty

    expect ivy.send(inspecting(1001, [Grade { ..faulty(boots), note: "" }])) fails e
      and e.kind is :invalid
    ivy.send(inspecting(1001, [faulty(boots)]))
    tab.reload()
    expect slip(tab, ".due") == ["Boots $80.00", "Refund $80.00"]
    expect hints(tab, ".due") == ["Faulty: Sole split"] and not tab.is_visible("Enter an appeal")
    expect ann.send(appealing(1001)) fails e and e.kind is :forbidden
    expect pay(ann, 1001) == 80

    expect [scarf, socks, more_socks].map(it => pay(ann, graded_return(ann, ivy, order, [
      as_new(it),
    ]))) == [30, -7.50, 12.50]
    expect refunded(ann, order) == 115
    tab.visit("/returns/1003")
    expect slip(tab, ".paid")
      == ["Socks $12.50", "Promotion lost −$20.00", "Customer pays back $7.50"]
    expect hints(tab, ".paid") == ["The $12.50 kept and the $80.00 faulty don't earn it"]
  })
}

test "the customer's reason doesn't keep the promotion" with scenarios {
  play(() => {
    (ann, ivy) = ann_and_ivy()
    order = ann.send(entering(outfit()))
    number = ann.send(Server.returns.open(order, Seen.of(outfit()), [boots], :faulty, ""))
    ivy.send(inspecting(number, [as_new(boots)]))
    expect pay(ann, number) == 60
  })
}

test "a promotion that the kept goods are too cheap to use isn't called lost"
    with scenarios, test_tabs {
  play(() => {
    (ann, ivy) = ann_and_ivy()
    (order, other) = (ann.send(entering(outfit("A-1"))), ann.send(entering(outfit("A-2"))))
    expect pay(ann, graded_return(ann, ivy, order, [faulty(boots), faulty(scarf)])) == 110
    tab = ann.open_tab("/returns/{graded_return(ann, ivy, order, [faulty(socks)])}")
    expect slip(tab, ".due") == ["Socks $12.50", "Promotion left unused −$7.50", "Refund $5.00"]
    expect hints(tab, ".due")
      == ["Faulty: Sole split", "The $12.50 that's kept is too cheap to use it all"]
    expect not tab.screen().contains("lost") and not tab.screen().contains("breaks up")

    everything = [faulty(boots), faulty(scarf), faulty(socks), damaged(more_socks, 2)]
    tab.visit("/returns/{graded_return(ann, ivy, other, everything)}")
    expect slip(tab, ".due")[4..]
      == ["Promotion left unused −$20.00", "Damaged: Socks −$2.00", "Refund $113.00"]
    expect pay(ann, 1002) == 5 and pay(ann, 1003) == 113
    tab.visit("/ledger?sort=reference")
    expect table_rows(tab) == [
      "R-1001|Mar 1, 2027, 9:00 AM|A-1|ann|$110.00|–|–|–|$110.00",
      "R-1002|Mar 1, 2027, 9:00 AM|A-1|ann|$12.50|−$7.50|–|–|$5.00",
      "R-1003|Mar 1, 2027, 9:00 AM|A-2|ann|$135.00|−$20.00|−$2.00|–|$113.00",
    ]
  })
}

test "an order that's all refunded as Faulty leaves the promotion nothing to come off"
    with scenarios, test_tabs {
  play(() => {
    (ann, ivy) = ann_and_ivy()
    order = ann.send(entering(outfit()))
    number = graded_return(ann, ivy, order, [boots, scarf, socks, more_socks].map(faulty))
    expect pay(ann, number) == 115
    tab = ann.open_tab("/returns/{number}")
    expect slip(tab, ".paid")[4..] == ["Promotion left unused −$20.00", "Refund $115.00"]
    expect hints(tab, ".paid").last() == "There's nothing left to take it off"

    tab.visit("/orders/{order}")
    expect tab.texts(css(".stats dd"))[..3] == ["$115.00", "$115.00", "$0.00"]
    expect tab.texts(css(".items .badge")) == List.filled(4, Text("Refunded in R-1001"))
    expect tab.is_visible("Every item has already been sent back.")
  })
}

test "a refund that changes while it's being confirmed isn't recorded" with scenarios, test_tabs {
  play(() => {
    (ann, ivy) = ann_and_ivy()
    bo = hired("bo", :agent)
    order = ann.send(entering(outfit()))
    numbers = rival_returns(ann, ivy, order)
    tab = ann.open_tab("/returns/{numbers[0]}")
    expect tab.has_text(css(".other-returns"), "the goods in R-1002 as kept")
    tab.click("Record a refund of $60.00")
    expect pay(bo, numbers[1]) == 22.50
    wait(each(0s, 20s))
    tab.click("Record it")
    expect tab.has_text(css("body"), "changed") and refunded(ann, order) == 22.50
    expect becomes_true(15s, () => tab.is_visible("Record a refund of $80.00"))
    expect tab.count(css(".other-returns")) == 0
  })
}

test "a return that costs more than it brings is explained, and can be settled or canceled"
    with scenarios, test_tabs {
  play(() => {
    (ann, ivy) = ann_and_ivy()
    order = ann.send(entering(outfit()))
    expect pay(ann, graded_return(ann, ivy, order, [damaged(scarf, 25)])) == 5
    tab = ann.open_tab("/returns/{graded_return(ann, ivy, order, [as_new(socks)])}")
    expect slip(tab, ".due") == [
      "Socks $12.50",
      "Promotion lost −$20.00",
      "Absorbed by the shop $2.50",
      "Customer pays back $5.00",
    ]
    expect tab.has_text(css(".alert"), "would do better to keep these goods")
    if each(true, false) {
      tab.click("Cancel the return")
      tab.click("Cancel it")
      expect tab.is_visible("Canceled") and refunded(ann, order) == 5
    } else {
      tab.click("Record a repayment of $5.00")
      tab.click("Record it")
      expect tab.texts(css(".history p")).last() == "ann recorded a repayment of $5.00"
      expect refunded(ann, order) == 0
      tab.click("Order A-100")
      expect tab.is_visible("$92.50 for goods + $25.00 for damage − $2.50 absorbed")
      tab.visit("/returns/{open_return(ann, order, [boots])}")
      expect slip(tab, ".estimate") == ["Boots $80.00", "Absorbed earlier −$2.50", "Refund $77.50"]
      expect tab.has_text(css(".verdict"), "An earlier return lost the promotion")
    }
  })
}

fn verdict(tab: BrowserTab) -> List<Text> { tab.texts(css(".verdict")) }

test "a promotion that doesn't apply was lost by an earlier return, or was never earned"
    with scenarios, test_tabs {
  play(() => {
    (ann, ivy) = ann_and_ivy()
    order = ann.send(entering(outfit()))
    expect pay(ann, graded_return(ann, ivy, order, [as_new(boots)])) == 60
    lost: List<Text> = ["An earlier return lost the promotion of $20.00 off above $100.00."]
    tab = ann.open_tab("/orders/{order}")
    tab.click("Return item 2, Scarf")
    expect verdict(tab) == lost
    tab.click("Open the return")
    expect tab.address() == "/returns/1002" and verdict(tab) == lost
    ivy.send(inspecting(1002, [as_new(scarf)]))
    expect pay(ann, 1002) == 30
    tab.reload()
    expect verdict(tab) == lost
    tab.visit("/returns/1001")
    expect tab.has_text(css(".verdict"), "This return breaks up the promotion")

    // An order of exactly the threshold doesn't earn it either.
    lines: List<Line> = [Line { id: 1, name: "Boots", price: each(Price(80), 100) }]
    only_boots = ann.send(entering(Sale { ..outfit("B-2"), lines }))
    tab.visit("/returns/{graded_return(ann, ivy, only_boots, [as_new(boots)])}")
    expect verdict(tab) == ["The order never earned the promotion of $20.00 off above $100.00."]
  })
}

test "an agent isn't told to hand back socks that would be refunded in full"
    with scenarios, test_tabs {
  play(() => {
    (ann, ivy) = ann_and_ivy()
    order = ann.send(entering(outfit()))
    _ = pay(ann, graded_return(ann, ivy, order, [as_new(scarf)]))
    small = graded_return(ann, ivy, order, [as_new(socks)])
    large = graded_return(ann, ivy, order, [as_new(boots)])
    tab = ann.open_tab("/returns/{small}")
    expect slip(tab, ".due").last() == "Customer pays back $7.50"
    expect not tab.screen().contains("would do better to keep")
    expect pay(ann, large) == 60 and pay(ann, small) == 12.50
  })
}

type Waiting = nothing | other_inspection | other_payment | other_appeal | other_top_up | own_appeal

// Ruined boots have been settled, so a damaged scarf brings no refund. Returns the scarf's return.
fn worthless_return(
  agent: TestClient,
  inspectors: [TestClient],
  order: Str,
  waiting: Waiting,
) -> Int {
  earlier = graded_return(agent, inspectors[0], order, [damaged(boots, 80)])
  _ = pay(agent, earlier)
  number = graded_return(agent, inspectors[0], order, [damaged(scarf, 15)])
  match waiting {
    :nothing => {}
    :other_inspection => { _ = open_return(agent, order, [socks, more_socks]) }
    :other_payment => {
      _ = graded_return(agent, inspectors[0], order, [as_new(socks)])
    }
    :other_appeal | :other_top_up => agent.send(appealing(earlier))
    :own_appeal => agent.send(appealing(number))
  }

  if waiting is :other_top_up { inspectors[1].send(deciding(earlier, [as_new(boots)])) }
  number
}

// Finishes each of the order's returns in the customer's favor, and returns all that they got.
fn best_total(agent: TestClient, inspector: TestClient, order: Str) -> Money {
  for number in agent.send(Server.orders.one(order)).items.filter_map(item => item.return_number) {
    details = agent.send(Server.return_details.one(number))
    grades = details.items.map(item => as_new(item.position))
    if details.stage is :to_inspect { inspector.send(inspecting(number, grades)) }
    if details.stage is :appealed { inspector.send(deciding(number, grades)) }
    if details.stage != :settled { _ = pay(agent, number) }
  }

  refunded(agent, order)
}

test "the screen advises keeping the goods just when canceling can't cost the customer anything"
    with scenarios, test_tabs {
  play(() => {
    (ann, inspectors) = (hired("ann", :agent), ["ivy", "jo"].map(name => hired(name, :inspector)))
    (one, twin) = (ann.send(entering(outfit("A-1"))), ann.send(entering(outfit("A-2"))))
    waiting = each(Waiting.all)
    tab = ann.open_tab("/returns/{worthless_return(ann, inspectors, one, waiting)}")
    expect tab.is_visible("Settle with no refund")
    is_advised = tab.screen().contains("would do better to keep")
    expect is_advised != tab.screen().contains("could still cost the customer money")

    ann.send(canceling(ann, worthless_return(ann, inspectors, twin, waiting)))
    cost = best_total(ann, inspectors[1], one) - best_total(ann, inspectors[1], twin)
    expect is_advised == (cost <= 0)
  })
}
