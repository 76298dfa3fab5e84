import tasks
import test_tabs { css }
import extra/data_table { Query }
import server/scenarios { becomes_true, wait }
import ../share/sale { Line, Sale }
import ./ledger
import ./main { play }
import ./return_details
import ./testing/samples { as_new, boots, damaged, faulty, more_socks, outfit, scarf, socks }
import ./testing/screens { hints, slip }
import ./testing/staff { ann_and_ivy, ann_ivy_and_jo, hired }
import ./testing/steps {
  appealing, canceling, deciding, entering, graded_return, open_return, pay, paying, refunded,
  stage,
}

test "nobody hears an appeal against their own grades, not even a manager" with scenarios {
  play(() => {
    (ann, ivy) = (hired("ann", :agent), hired("ivy", each(:inspector, :manager)))
    number = graded_return(ann, ivy, ann.send(entering(outfit())), [damaged(boots, 30)])
    ann.send(appealing(number))
    decision = deciding(number, [damaged(boots, 10)])
    expect ivy.send(decision) fails e and e.message.starts_with("You graded this return")
    expect ivy.send(canceling(ivy, number)) fails e and e.kind is :forbidden
    expect ann.send(decision) fails e and e.message == "That's for inspectors and managers."
    hired("jo", :inspector).send(decision)
    expect pay(ann, number) == 50
  })
}

test "a refund needn't wait for its appeal, and is topped up only if a deduction falls"
    with scenarios {
  play(() => {
    (ann, ivy, jo) = ann_ivy_and_jo()
    order = ann.send(entering(outfit()))
    number = graded_return(ann, ivy, order, [damaged(boots, 30)])
    is_paid_first = each(true, false)
    if not is_paid_first { ann.send(appealing(number)) }
    expect pay(ann, number) == 30
    if is_paid_first { ann.send(appealing(number)) }
    expect stage(ann, number) is :appealed

    is_upheld = each(true, false)
    jo.send(deciding(number, [damaged(boots, if is_upheld { 10 } else { 30 })]))
    if is_upheld {
      expect stage(ann, number) is :to_pay and pay(ann, number) == 20
    }

    expect stage(ann, number) is :settled
    expect refunded(ann, order) == if is_upheld { 50 } else { 30 }
  })
}

// The kept goods and the deduction come to $135, which is $20 more than was paid.
test "a top-up leaves out the part of a deduction that the shop had absorbed" with scenarios {
  play(() => {
    (ann, ivy, jo) = ann_ivy_and_jo()
    number = graded_return(ann, ivy, ann.send(entering(outfit())), [damaged(boots, 80)])
    expect pay(ann, number) == 0
    ann.send(appealing(number))
    is_slight = each(true, false)
    jo.send(deciding(number, [damaged(boots, if is_slight { 70 } else { 45 })]))
    expect stage(ann, number) is :to_pay
    expect pay(ann, number) == if is_slight { 0 } else { 15 }
    expect stage(ann, number) is :settled
  })
}

test "an appeal needs a grade other than Faulty, is entered once, and can't leave the customer worse off"
    with scenarios {
  play(() => {
    (ann, ivy, jo) = ann_ivy_and_jo()
    order = ann.send(entering(outfit()))
    expect ann.send(appealing(open_return(ann, order, [more_socks]))) fails e
      and e.message == "This return hasn't been graded yet."
    expect ann.send(appealing(graded_return(ann, ivy, order, [faulty(socks)]))) fails e
      and e.message == "Every item was graded Faulty, so there's nothing to appeal against."

    grades = [damaged(boots, 30), damaged(scarf, 5)]
    number = graded_return(ann, ivy, order, grades)
    expect jo.send(deciding(number, grades)) fails e and e.message.contains("hasn't been appealed")
    expect jo.send(appealing(number)) fails e and e.kind is :forbidden
    ann.send(appealing(number))
    expect ann.send(appealing(number)) fails e and e.message.contains("already been appealed")
    expect jo.send(deciding(number, [as_new(boots), damaged(scarf, 5.01)])) fails e
      and e.message == "An appeal can't raise a deduction."
    expect jo.send(deciding(number, [Grade { ..faulty(boots), note: "" }, as_new(scarf)])) fails e
      and e.message == "Say what's wrong with a faulty item."
    expect jo.send(Server.appeals.decide(number, Findings { grades })) fails e
      and e.message.contains("why")
  })
}

test "of two inspectors who decide an appeal at once, the second is told" with scenarios {
  play(() => {
    (ann, ivy) = ann_and_ivy()
    others = ["jo", "kit"].map(name => hired(name, :inspector))
    number = graded_return(ann, ivy, ann.send(entering(outfit())), [damaged(boots, 30)])
    ann.send(appealing(number))
    simulate(only: [], () => {
      replies = tasks.map_index(2, i => others[i].post_call(deciding(number, [as_new(boots)])))
      expect replies.count(reply => reply.contains("This appeal has already been decided.")) == 1
    })
  })
}

test "a refund that's paid while its appeal is being decided doesn't leave the customer short"
    with scenarios {
  play(() => {
    (ann, ivy, jo) = ann_ivy_and_jo()
    order = ann.send(entering(outfit()))
    number = graded_return(ann, ivy, order, [damaged(boots, 30)])
    ann.send(appealing(number))
    payment = paying(ann, number)
    simulate(only: [], () => {
      replies = tasks.map_index(2, i => {
        if i == 0 {
          ann.post_call(payment)
        } else {
          jo.post_call(deciding(number, [damaged(boots, 10)]))
        }
      })

      is_paid_first = replies[0].status() == 200
      expect is_paid_first or replies[0].contains("This refund has changed")
      expect replies[1].status() == 200
      expect pay(ann, number) == if is_paid_first { 20 } else { 50 }
      expect refunded(ann, order) == 50
    })
  })
}

test "an appeal goes from the agent to a second inspector, and back for a top-up"
    with scenarios, test_tabs {
  play(() => {
    (ann, ivy, jo) = ann_ivy_and_jo()
    _ = pay(ann, graded_return(ann, ivy, ann.send(entering(outfit())), [damaged(boots, 30)]))
    counter = ann.open_tab("/returns/1001")
    counter.click("Enter an appeal")
    expect counter.is_visible("Appeal against $30.00 of deductions")
    counter.type("What the customer says", "They came like that.")
    counter.click("Send the appeal")
    expect not counter.is_visible("Enter an appeal")

    graders_bench = ivy.open_tab("/returns/1001")
    expect graders_bench.is_visible("An inspector other than ivy has to decide this appeal.")
    expect not graders_bench.is_visible("Decide the appeal")

    bench = jo.open_tab("/returns/1001")
    expect bench.is_visible("“They came like that.”") and bench.is_visible("Turn the appeal down")
    expect bench.is_visible("At most $30.00") and not bench.is_visible("Deduct 50% from item 1")
    bench.click("Deduct 10% from item 1")
    expect slip(bench, "#preview") == ["Deduction lowered on appeal $22.00", "Refund $22.00"]
    bench.type("Reasons for your decision", "It polishes out.")
    bench.click("Allow the appeal")

    expect becomes_true(15s, () => counter.is_visible("Record a refund of $22.00"))
    counter.click("Record a refund of $22.00")
    counter.click("Record it")
    expect slip(counter, ".paid") == [
      "Boots $80.00", "Promotion lost −$20.00", "Damaged: Boots −$30.00", "Refund $30.00",
      "Deduction lowered on appeal $22.00", "Refund $22.00",
    ]
    expect counter.texts(css(".legend span")) == ["Kept $55.00", "Returned $80.00"]
    expect counter.texts(css(".history p")) == [
      "ann opened the return",
      "ivy graded the goods, and deducted $30.00",
      "ann recorded a refund of $30.00",
      "ann entered the customer's appeal",
      "jo allowed the appeal, and lowered the deduction from $30.00 to $8.00",
      "ann recorded a refund of $22.00",
    ]
  })
}

test "an appeal is turned down, and a slower inspector is told that it's decided"
    with scenarios, test_tabs {
  play(() => {
    (ann, ivy) = ann_and_ivy()
    ann.send(appealing(graded_return(ann, ivy, ann.send(entering(outfit())), [damaged(boots, 30)])))
    (quick, slow) = (
      hired("jo", :inspector).open_tab("/returns/1001"),
      hired("kit", :inspector).open_tab("/returns/1001"),
    )
    slow.click("Item 1: As new")
    slow.type("Reasons for your decision", "They look fine.")
    slow.set_network(:late_request(2s))
    slow.click("Allow the appeal")
    quick.type("Reasons for your decision", "The sole is split.")
    quick.click("Turn the appeal down")
    expect becomes_true(10s, () => slow.screen().contains("This appeal has already been decided."))
    expect quick.texts(css(".history p")).last() == "jo turned the appeal down"
    expect slip(quick, ".due").last() == "Refund $30.00"
  })
}

test "a cancellation that arrives late doesn't wipe out an appeal that has been won since"
    with scenarios, test_tabs {
  play(() => {
    (ann, ivy, jo) = ann_ivy_and_jo()
    bo = hired("bo", :agent)
    number = graded_return(ann, ivy, ann.send(entering(outfit())), [damaged(boots, 80)])
    tab = ann.open_tab("/returns/{number}")
    expect tab.is_visible("Settle with no refund")
    tab.click("Cancel the return")
    tab.set_network(:late_request(5s))
    tab.click("Cancel it")
    bo.send(appealing(number))
    jo.send(deciding(number, [as_new(boots)]))
    wait(30s)
    expect stage(bo, number) is :to_pay
    expect tab.has_text(css("body"), "changed") and pay(bo, number) == 60
  })
}

// ## Appeals about faults

test "goods with no deduction can be appealed, and finding a fault leaves a top-up due, even of $0"
    with scenarios, test_tabs {
  play(() => {
    (ann, ivy, jo) = ann_ivy_and_jo()
    expect pay(ann, graded_return(ann, ivy, ann.send(entering(outfit())), [as_new(socks)])) == 12.50
    counter = ann.open_tab("/returns/1001")
    counter.click("Enter an appeal")
    expect counter.is_visible("Appeal against the grades")
    counter.type("What the customer says", "There's a hole in them.")
    counter.click("Send the appeal")
    expect ivy.send(deciding(1001, [faulty(socks)])) fails e
      and e.message.starts_with("You graded this return")

    bench = jo.open_tab("/returns/1001")
    bench.type("Reasons for your decision", "I looked again.")
    if each(true, false) {
      bench.click("Item 1: Faulty")
      bench.type("What's wrong with item 1", "Hole in the heel")
      bench.click("Allow the appeal")
      expect bench.texts(css(".history p")).last()
        == "jo allowed the appeal, and found Socks faulty"
      expect stage(ann, 1001) is :to_pay and pay(ann, 1001) == 0
    } else {
      bench.click("Item 1: Worn")
      bench.click("Turn the appeal down")
      expect bench.texts(css(".history p")).last() == "jo turned the appeal down"
    }

    expect stage(ann, 1001) is :settled
  })
}

test "a top-up itemizes the deduction and the promotion that a fault wins back"
    with scenarios, test_tabs {
  play(() => {
    (ann, ivy, jo) = ann_ivy_and_jo()
    expect pay(ann, graded_return(ann, ivy, ann.send(entering(outfit())), [damaged(boots, 10)]))
      == 50
    ann.send(appealing(1001))
    tab = jo.open_tab("/returns/1001")
    tab.click("Item 1: Faulty")
    tab.type("What's wrong with item 1", "Sole split")
    lines: List<Text> = [
      "Boots –",
      "Deduction lowered on appeal $10.00",
      "Promotion won back $20.00",
      "Refund $30.00",
    ]
    expect slip(tab, "#preview") == lines
    tab.type("Reasons for your decision", "The glue has failed.")
    tab.click("Allow the appeal")
    expect slip(tab, ".due") == lines
    expect hints(tab, ".due")
      == ["Faulty: Sole split", "The $55.00 kept and the $80.00 faulty earn it"]

    wait(1h)
    expect pay(ann, 1001) == 30
    tab.reload()
    expect slip(tab, ".paid")
      == ["Boots $80.00", "Promotion lost −$20.00", "Damaged: Boots −$10.00", "Refund $50.00"]
        + lines
    expect tab.is_visible(
      "The $55.00 kept and the $80.00 faulty win back the promotion of $20.00 off above $100.00."
    )
    expect tab.texts(css(".before-after h3")) == ["Before the top-up", "After it"]
    expect slip(tab, ".before-after") == [
      "Items $55.00", "Promotion $0.00", "Price $55.00",
      "Items $55.00", "Promotion −$20.00", "Price $35.00",
    ]
    expect tab.texts(css(".legend span")) == ["Kept $55.00", "Faulty $80.00"]
    rows = ann.send(Server.ledger.spreadsheet(Query {})).lines()
    expect rows[1].ends_with(",R-1001,A-100,ann,0.00,20.00,10.00,0.00,30.00")
  })
}

test "a fault that's too small to win the promotion back is said to be" with scenarios, test_tabs {
  play(() => {
    (ann, ivy, jo) = ann_ivy_and_jo()
    _ = pay(ann, graded_return(ann, ivy, ann.send(entering(outfit())), [
      as_new(boots),
      as_new(socks),
    ]))
    ann.send(appealing(1001))
    jo.send(deciding(1001, [as_new(boots), faulty(socks)]))
    tab = ann.open_tab("/returns/1001")
    expect slip(tab, ".due") == ["Socks –", "Refund $0.00"]
    expect tab.texts(css(".verdict"))
      == ["The $42.50 kept and the $12.50 faulty aren't enough for $20.00 off above $100.00."]
  })
}

test "a promotion that's won back leaves out what the shop had absorbed" with scenarios, test_tabs {
  play(() => {
    (ann, ivy, jo) = ann_ivy_and_jo()
    lines: List<Line> = [
      Line { id: 1, name: "Coat", price: 100 },
      Line { id: 2, name: "Belt", price: 5 },
    ]
    (order, belt) = (ann.send(entering(Sale { ..outfit(), lines })), 1)
    expect pay(ann, graded_return(ann, ivy, order, [as_new(belt)])) == 0
    ann.send(appealing(1001))
    jo.send(deciding(1001, [faulty(belt)]))
    tab = ann.open_tab("/returns/1001")
    expect slip(tab, ".paid").has("Absorbed by the shop $15.00")
    expect slip(tab, ".due")
      == ["Belt –", "Promotion won back $20.00", "Absorbed earlier −$15.00", "Refund $5.00"]
    expect pay(ann, 1001) == 5
  })
}

test "a fault that's found on appeal counts once its top-up is recorded, with the same total"
    with scenarios {
  play(() => {
    (ann, ivy, jo) = ann_ivy_and_jo()
    order = ann.send(entering(outfit()))
    expect pay(ann, graded_return(ann, ivy, order, [as_new(socks)])) == 12.50
    ann.send(appealing(1001))
    jo.send(deciding(1001, [faulty(socks)]))
    _ = graded_return(ann, ivy, order, [as_new(scarf)])
    if each(true, false) {
      expect pay(ann, 1001) == 0 and pay(ann, 1002) == 30
    } else {
      expect pay(ann, 1002) == 10 and pay(ann, 1001) == 20
    }
  })
}

test "a top-up and another refund that are recorded at once don't cost the customer the promotion"
    with scenarios {
  play(() => {
    (ann, ivy, jo) = ann_ivy_and_jo()
    bo = hired("bo", :agent)
    order = ann.send(entering(outfit()))
    _ = pay(ann, graded_return(ann, ivy, order, [as_new(socks)]))
    ann.send(appealing(1001))
    jo.send(deciding(1001, [faulty(socks)]))
    numbers = [1001, graded_return(ann, ivy, order, [as_new(scarf)])]
    (agents, payments) = ([copy ann, bo], numbers.map(number => paying(ann, number)))
    simulate(only: [], () => {
      replies = tasks.map_index(2, i => agents[i].post_call(payments[i]))
      late = replies.find_where(reply => reply.contains("This refund has changed"))
        else panic("both were paid")
      _ = pay(ann, numbers[late])
      expect refunded(ann, order) == 42.50
    })
  })
}

test "an appeal before payment keeps the faulty goods, and can lift the others' deduction"
    with scenarios {
  play(() => {
    (ann, ivy, jo) = ann_ivy_and_jo()
    number =
      graded_return(ann, ivy, ann.send(entering(outfit())), [faulty(boots), damaged(scarf, 6)])
    expect ann.send(Server.return_details.one(number)).due?.amount() == 104
    ann.send(appealing(number))
    expect jo.send(deciding(number, [as_new(boots), as_new(scarf)])) fails e
      and e.message == "An appeal can't take Faulty away."
    jo.send(deciding(number, [faulty(boots), as_new(scarf)]))
    expect pay(ann, number) == 110 and stage(ann, number) is :settled
  })
}

test "a decision can make an item Faulty, but can't take Faulty away" with scenarios, test_tabs {
  play(() => {
    (ann, ivy, jo) = ann_ivy_and_jo()
    grades = [faulty(boots), damaged(scarf, 6), as_new(socks), as_new(more_socks)]
    ann.send(appealing(graded_return(ann, ivy, ann.send(entering(outfit())), grades)))
    for worse in [as_new(boots), damaged(boots, 0)] {
      expect jo.send(deciding(1001, [worse] + grades[1..])) fails e
        and e.message == "An appeal can't take Faulty away."
    }

    bench = jo.open_tab("/returns/1001")
    expect bench.is_disabled("Item 1: As new") and not bench.is_disabled("Item 2: As new")
    expect bench.is_visible("Turn the appeal down")
    for row in [2, 3] {
      bench.click("Item {row}: Faulty")
      bench.type("What's wrong with item {row}", "Unraveling")
    }

    bench.type("Reasons for your decision", "They were badly made.")
    bench.click("Allow the appeal")
    expect bench.texts(css(".history p")).last()
      == "jo allowed the appeal, found Scarf and Socks faulty, and lowered the deduction from $6.00 to $0.00"
    expect pay(ann, 1001) == 115
  })
}
