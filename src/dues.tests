import tasks
import test_tabs { BrowserTab, css }
import extra/data_table { Query }
import server/scenarios { TestClient, kill, start, wait }
import ../share/pricing { Money, Price }
import ../share/returning { total_due }
import ../share/sale { OrderNumber }
import ./ledger
import ./main { play }
import ./orders
import ./testing/samples { as_new, boots, damaged, faulty, more_socks, outfit, scarf, socks }
import ./testing/screens { slip, table_rows }
import ./testing/staff { Team, ann_and_ivy, ann_ivy_and_jo, hired }
import ./testing/steps {
  appealing, canceling, deciding, entering, graded_return, inspecting, open_return, pay, paying,
  paying_all, refunded, stages, top_up_and_repayment,
}

// Reads each line as its return, its marks and its amount, and then the total.
fn listed(tab: BrowserTab) -> List<Text> {
  List.filled_by(tab.count(css("#all-due > div")), i => {
    line = "#all-due > div:nth-child({i + 1})"
    tab.texts(css("{line} a, {line} .badge, {line}.total dt, {line} dd")).join(" ")
  })
}

fn record(tab: BrowserTab, button: Str) {
  tab.click(button)
  expect tab.is_visible("{button}?")
  tab.click("Record it")
}

// Each row's return, agent and amount, in the order of the returns.
fn ledger_rows(client: TestClient) -> List<Text> {
  client.send(Server.ledger.payments(Query { sort: "reference" })).rows
    .map(row => "{row.return_number} {row.agent} {row.amount}")
}

test "two refunds are listed and recorded together, but one isn't listed"
    with scenarios, test_tabs {
  play(() => {
    (ann, ivy) = ann_and_ivy()
    order = ann.send(entering(outfit()))
    _ = graded_return(ann, ivy, order, [as_new(socks)])
    tab = ann.open_tab("/orders/{order}")
    expect listed(tab) == []
    expect ann.send(paying_all(ann, order)) fails e and e.kind is :invalid
    _ = graded_return(ann, ivy, order, [as_new(more_socks)])
    tab.reload()
    expect listed(tab) == ["R-1001 $12.50", "R-1002 $12.50", "Refund $25.00"]
    tab.click("R-1002")
    expect tab.address() == "/returns/1002"
    tab.back()

    expect ivy.send(paying_all(ann, order)) fails e
      and e.message == "That's for agents and managers."
    tab.click("Record a refund of $25.00")
    tab.press("escape")
    expect ledger_rows(ann) == []
    record(tab, "Record a refund of $25.00")
    expect stages(ann, [1001, 1002]) == [:settled, :settled] and listed(tab) == []
    expect tab.texts(css(".stats dd")) == ["$115.00", "$25.00", "$90.00"]
    tab.visit("/ledger?sort=reference")
    expect table_rows(tab) == [
      "R-1001|Mar 1, 2027, 9:00 AM|A-100|ann|$12.50|–|–|–|$12.50",
      "R-1002|Mar 1, 2027, 9:00 AM|A-100|ann|$12.50|–|–|–|$12.50",
    ]
  })
}

test "a top-up is listed with a refund" with scenarios, test_tabs {
  play(() => {
    (ann, ivy, jo) = ann_ivy_and_jo()
    order = ann.send(entering(outfit()))
    expect pay(ann, graded_return(ann, ivy, order, [damaged(boots, 10)])) == 50
    ann.send(appealing(1001))
    _ = graded_return(ann, ivy, order, [as_new(scarf)])

    // Nothing is due for a paid return while its appeal waits.
    tab = ann.open_tab("/orders/{order}")
    expect listed(tab) == []
    jo.send(deciding(1001, [damaged(boots, 4)]))
    tab.reload()
    expect listed(tab) == ["R-1001 Top-up $6.00", "R-1002 $30.00", "Refund $36.00"]
    record(tab, "Record a refund of $36.00")
    expect refunded(ann, order) == 86
  })
}

test "a return under appeal is listed, but not one that's ungraded or canceled"
    with scenarios, test_tabs {
  play(() => {
    (ann, ivy) = ann_and_ivy()
    order = ann.send(entering(outfit()))
    ann.send(appealing(graded_return(ann, ivy, order, [damaged(socks, 2)])))
    _ = graded_return(ann, ivy, order, [as_new(more_socks)])
    _ = open_return(ann, order, [boots])
    ann.send(canceling(ann, graded_return(ann, ivy, order, [as_new(scarf)])))
    tab = ann.open_tab("/orders/{order}")
    expect listed(tab) == ["R-1001 Under appeal $10.50", "R-1002 $12.50", "Refund $23.00"]
    record(tab, "Record a refund of $23.00")
    expect stages(ann, [1001, 1002, 1003, 1004]) == [:appealed, :settled, :to_inspect, :canceled]

    hired("jo", :inspector).send(deciding(1001, [as_new(socks)]))
    tab.reload()
    expect listed(tab) == []
    tab.visit("/returns/1001")
    expect slip(tab, ".due") == ["Deduction lowered on appeal $2.00", "Refund $2.00"]
  })
}

test "a repayment counts against the total" with scenarios, test_tabs {
  play(() => {
    people = ann_ivy_and_jo()
    order = top_up_and_repayment(people, 6, 4)
    tab = people.0.open_tab("/orders/{order}")
    expect listed(tab)
      == ["R-1001 Top-up $2.00", "R-1002 Repayment −$7.50", "Customer pays back $5.50"]
    record(tab, "Record a repayment of $5.50")
    expect ledger_rows(people.0) == ["1001 ann 24.00", "1001 ann 2.00", "1002 ann -7.50"]
  })
}

test "a list can come to nothing" with scenarios, test_tabs {
  play(() => {
    people = ann_ivy_and_jo()
    order = top_up_and_repayment(people, 7.50, 0)
    tab = people.0.open_tab("/orders/{order}")
    expect listed(tab) == ["R-1001 Top-up $7.50", "R-1002 Repayment −$7.50", "Refund $0.00"]
    record(tab, "Settle with no refund")
    expect ledger_rows(people.0) == ["1001 ann 22.50", "1001 ann 7.50", "1002 ann -7.50"]
    expect stages(people.0, [1001, 1002]) == [:settled, :settled]
  })
}

// By themselves, these would be refunded $22.50 and $60.
test "the oldest return is first, and the promotion is only lost once" with scenarios, test_tabs {
  play(() => {
    (ann, ivy) = ann_and_ivy()
    (order, other) = (ann.send(entering(outfit("A-1"))), ann.send(entering(outfit("A-2"))))
    _ = graded_return(ann, ivy, order, [as_new(scarf), as_new(socks)])
    _ = graded_return(ann, ivy, other, [faulty(boots)])
    _ = graded_return(ann, ivy, order, [as_new(boots)])
    _ = graded_return(ann, ivy, order, [damaged(more_socks, 12.50)])
    tab = hired("max", :manager).open_tab("/orders/{order}")
    expect listed(tab) == ["R-1001 $22.50", "R-1003 $80.00", "R-1004 $0.00", "Refund $102.50"]
    record(tab, "Record a refund of $102.50")
    expect ledger_rows(ann) == ["1001 max 22.50", "1003 max 80.00", "1004 max 0.00"]
    tab.visit("/returns/1001")
    expect slip(tab, ".paid")
      == ["Scarf $30.00", "Socks $12.50", "Promotion lost −$20.00", "Refund $22.50"]
    tab.visit("/returns/1003")
    expect slip(tab, ".paid") == ["Boots $80.00", "Refund $80.00"]
  })
}

// Enters an order whose items each come back in a return of their own.
fn returned_apart(agent: TestClient, inspector: TestClient, grades: [Grade]) -> Text {
  order = agent.send(entering(outfit()))
  for grade in grades { _ = graded_return(agent, inspector, order, [grade]) }
  order
}

const two_socks: List<Grade> = [as_new(socks), as_new(more_socks)]

fn is_told_to_check(tab: BrowserTab) -> Bool { tab.screen().contains("Check the new figures") }

// After 20 seconds, the page has heard of the change.
test "a list isn't recorded if one of its returns is paid while it's being confirmed"
    with scenarios, test_tabs {
  play(() => {
    (ann, ivy) = ann_and_ivy()
    bo = hired("bo", :agent)
    tab = ann.open_tab("/orders/{returned_apart(ann, ivy, two_socks)}")
    tab.click("Record a refund of $25.00")
    expect pay(bo, 1001) == 12.50
    wait(each(0s, 20s))
    tab.click("Record it")
    expect is_told_to_check(tab) and listed(tab) == []
    expect stages(ann, [1001, 1002]) == [:settled, :to_pay]
      and ledger_rows(ann) == ["1001 bo 12.50"]
  })
}

test "a list isn't recorded if another payment falls due while it's being confirmed"
    with scenarios, test_tabs {
  play(() => {
    (ann, ivy) = ann_and_ivy()
    order = returned_apart(ann, ivy, two_socks)
    tab = ann.open_tab("/orders/{order}")
    tab.click("Record a refund of $25.00")
    _ = graded_return(ann, ivy, order, [faulty(boots)])
    wait(each(0s, 20s))
    tab.click("Record it")
    expect is_told_to_check(tab) and ledger_rows(ann) == []
    expect listed(tab) == ["R-1001 $12.50", "R-1002 $12.50", "R-1003 $80.00", "Refund $105.00"]
    record(tab, "Record a refund of $105.00")
    expect refunded(ann, order) == 105
  })
}

test "a list that has changed isn't recorded, even if its total is the same" with scenarios {
  play(() => {
    (ann, ivy) = ann_and_ivy()
    order = returned_apart(ann, ivy, two_socks)
    call = paying_all(ann, order)
    if each(true, false) {
      ann.send(appealing(1002))
    } else {
      ann.send(canceling(ann, 1002))
      _ = graded_return(ann, ivy, order, [as_new(more_socks)])
    }

    expect ann.send(call) fails e and e.message.contains("Check the new figures")
    expect ledger_rows(ann) == []
  })
}

test "each listed return says that more is due, and can still be paid by itself"
    with scenarios, test_tabs {
  play(() => {
    (ann, ivy) = ann_and_ivy()
    order = returned_apart(ann, ivy, two_socks)
    tab = ann.open_tab("/returns/{open_return(ann, order, [boots])}")
    expect tab.count(css(".more-due")) == 0
    for number in [1001, 1002] {
      tab.visit("/returns/{number}")
      expect tab.has_text(css(".more-due"), "More is due on this order.")
      tab.click("See all that's due")
      expect tab.address() == "/orders/{order}"
    }

    inspectors = ivy.open_tab("/returns/1001")
    expect inspectors.texts(css(".more-due")) == ["More is due on this order."]

    tab.click("R-1002")
    record(tab, "Record a refund of $12.50")
    expect stages(ann, [1001, 1002]) == [:to_pay, :settled] and tab.count(css(".more-due")) == 0
    tab.visit("/returns/1001")
    expect tab.is_visible("Record a refund of $12.50") and tab.count(css(".more-due")) == 0
  })
}

const both_socks: List<Text> = ["1001 ann 12.50", "1002 ann 12.50"]

test "a list is recorded once, whatever the network does" with scenarios, test_tabs {
  play(() => {
    (ann, ivy) = ann_and_ivy()
    order = returned_apart(ann, ivy, two_socks)
    (tab, second_click) = (ann.open_tab("/orders/{order}"), paying_all(ann, order))
    tab.click("Record a refund of $25.00")
    tab.set_network(each(:lost_reply(1), :repeat(5s), :late_request(5s)))
    tab.click("Record it")
    wait(45s)
    expect ledger_rows(ann) == both_socks and listed(tab) == [] and not is_told_to_check(tab)
    kill()
    start([])
    expect ann.send(second_click) fails e and e.code == "changed_elsewhere"
    expect ledger_rows(ann) == both_socks
  })
}

test "a list is recorded whole or not at all, even if the server crashes or its disk fails"
    with scenarios {
  play(() => {
    (ann, ivy) = ann_and_ivy()
    call = paying_all(ann, returned_apart(ann, ivy, two_socks))
    same_call = ann.with_header("idempotency-key", "the-list")
    _ = simulate(() => same_call.post_call(call))
    rows = ledger_rows(ann)
    expect rows == [] or rows == both_socks
    same_call.send(call)
    expect ledger_rows(ann) == both_socks
  })
}

test "of two agents who pay at once, just one is recorded" with scenarios {
  play(() => {
    (ann, ivy) = ann_and_ivy()
    bo = hired("bo", :agent)
    order = returned_apart(ann, ivy, two_socks)
    is_single = each(true, false)
    agents = [copy ann, bo]
    steps = [
      paying_all(ann, order),
      if is_single { paying(bo, 1002) } else { paying_all(bo, order) },
    ]
    simulate(only: [], () => {
      replies = tasks.map_index(2, i => agents[i].post_call(steps[i]))
      expect replies.count(reply => reply.status() == 200) == 1
      bos: List<Text> = if is_single {
        ["1002 bo 12.50"]
      } else {
        ["1001 bo 12.50", "1002 bo 12.50"]
      }

      expect ledger_rows(ann) == if replies[0].status() == 200 { both_socks } else { bos }
    })
  })
}

// How far one item's return has got.
table Progress      | is_due: Bool {
  ungraded          | false
  canceled          | false
  graded            | true
  appealed          | true
  won_unpaid        | true
  paid              | false
  paid_and_appealed | false
  won_after_payment | true
}

data Fate { progress: Progress, cents_off: u8, is_ruined: Bool, is_found_faulty: Bool }

// Takes the item's return as far as its fate says, and returns its number.
fn meet(people: Team, order: Str, position: Int, fate: Fate) -> Int {
  (ann, ivy, jo) = people
  progress = fate.progress
  if progress is :ungraded { return open_return(ann, order, [position]) }
  price = ann.send(Server.orders.one(order)).items[position].price
  deduction = if fate.is_ruined { price } else { Price(Money.units(1 + 4 * Int(fate.cents_off))) }
  number = graded_return(ann, ivy, order, [damaged(position, deduction)])
  if progress is :canceled { ann.send(canceling(ann, number)) }
  if progress is :paid | :paid_and_appealed | :won_after_payment { _ = pay(ann, number) }
  if progress is :canceled | :graded | :paid { return number }
  ann.send(appealing(number))
  if progress is :won_unpaid | :won_after_payment {
    jo.send(deciding(number, [
      if fate.is_found_faulty { faulty(position) } else { as_new(position) },
    ]))
  }

  number
}

test "a list has all that's due, and comes to the same as paying each alone, newest first" (
  fates: (Fate, Fate, Fate, Fate),
) with scenarios {
  set_time_limit(2m)
  play(() => {
    people = ann_ivy_and_jo()
    ann = people.0
    (order, twin) = (ann.send(entering(outfit("A-1"))), ann.send(entering(outfit("A-2"))))
    var owed = List<Int>(), twins = List<Int>()
    for (position, fate) in [
      (scarf, fates.0),
      (socks, fates.1),
      (boots, fates.2),
      (more_socks, fates.3),
    ] {
      numbers = (meet(people, order, position, fate), meet(people, twin, position, fate))
      if not fate.progress.is_due { continue }
      owed.push(numbers.0)
      twins.push(numbers.1)
    }

    details = ann.send(Server.orders.one(order))
    expect details.due.map(it => it.return_number) == if owed.size >= 2 { owed } else { [] }
    if owed.size < 2 { return }
    ann.send(paying_all(ann, order))
    one_by_one = twins.reversed().map(number => pay(ann, number))
    expect total_due(details.due) == one_by_one.sum()
    expect refunded(ann, order) == details.refunded + one_by_one.sum()
    expect stages(ann, owed) == stages(ann, twins)
  })
}

// ## The warning that keeping goods would bring as much

fn warning_on(tab: BrowserTab) -> List<Text> { tab.texts(css(".due-list .alert")) }

fn advice(returns: Str, total: Str) -> List<Text> {
  [
    "If {returns} were canceled, the total would be {total}. The customer would do better to keep those goods. Ask them first, and cancel if they want them back.",
  ]
}

fn caution(returns: Str, total: Str) -> List<Text> {
  [
    "If {returns} were canceled, the total would be {total}. But an appeal or an ungraded return is waiting on this order, so canceling could still cost the customer money.",
  ]
}

test "a list that asks for a repayment advises keeping the goods, but not on paper"
    with scenarios, test_tabs {
  set_time_limit(2m)
  play(() => {
    (ann, ivy) = ann_and_ivy()
    order = returned_apart(ann, ivy, [as_new(scarf), damaged(socks, 12.50), as_new(more_socks)])
    expect pay(ann, 1001) == 30
    tab = ann.open_tab("/orders/{order}")
    expect listed(tab).last() == "Customer pays back $7.50"
    expect warning_on(tab) == advice("R-1002 and R-1003", "$0.00")
    tab.set_printing(true)
    expect listed(tab).last() == "Customer pays back $7.50" and warning_on(tab) == []
    tab.set_printing(false)
    record(tab, "Record a repayment of $7.50")
    expect refunded(ann, order) == 22.50 and warning_on(tab) == []
  })
}

test "the advice gives way to a caution while a return is ungraded, and then goes"
    with scenarios, test_tabs {
  play(() => {
    (ann, ivy) = ann_and_ivy()
    order = returned_apart(ann, ivy, [as_new(scarf), as_new(socks)])
    tab = ann.open_tab("/orders/{order}")
    expect listed(tab).last() == "Refund $22.50" and warning_on(tab) == advice("R-1002", "$30.00")
    number = open_return(ann, order, [boots])
    wait(20s)
    expect warning_on(tab) == caution("R-1002", "$30.00")
    ivy.send(inspecting(number, [as_new(boots)]))
    wait(20s)
    expect listed(tab).last() == "Refund $102.50" and warning_on(tab) == []
  })
}

test "goods that add nothing are worth keeping, and a tie goes to all of them, then to the oldest"
    with scenarios, test_tabs {
  play(() => {
    (ann, ivy) = ann_and_ivy()
    (ruined, more_ruined) = (damaged(socks, 12.50), damaged(more_socks, 12.50))
    cases: List<(List<Grade>, Text, List<Text>)> = [
      ([as_new(socks), as_new(more_socks)], "Refund $25.00", []),
      ([as_new(boots), ruined], "Refund $60.00", advice("R-1002", "$60.00")),
      ([ruined, more_ruined], "Refund $0.00", advice("R-1001 and R-1002", "$0.00")),
      ([as_new(boots), more_ruined, ruined], "Refund $60.00", advice("R-1002", "$60.00")),
    ]
    (grades, total, expected) = each(cases)
    tab = ann.open_tab("/orders/{returned_apart(ann, ivy, grades)}")
    expect listed(tab).last() == total and warning_on(tab) == expected
  })
}

test "a top-up stays in the warning's total, and is what's left to pay" with scenarios, test_tabs {
  play(() => {
    people = ann_ivy_and_jo()
    ann = people.0
    tab = ann.open_tab("/orders/{top_up_and_repayment(people, 6, 4)}")
    expect listed(tab).last() == "Customer pays back $5.50"
    expect warning_on(tab) == advice("R-1002", "$2.00")
    ann.send(canceling(ann, 1002))
    tab.reload()
    expect listed(tab) == [] and warning_on(tab) == [] and pay(ann, 1001) == 2
  })
}

// Enters an order whose items meet these fates. Returns it, and its returns, oldest first.
fn fated_order(people: Team, number: OrderNumber, fates: [Fate]) -> (Text, List<Int>) {
  order = people.0.send(entering(outfit(number)))
  positions = [scarf, socks, boots, more_socks]
  (order, List.filled_by(fates.size, i => meet(people, order, positions[i], fates[i])))
}

// What the till pays out for such an order, if the returns at these places are canceled first.
fn paid_out(people: Team, fates: [Fate], canceled: [Int]) -> Money {
  ann = people.0
  (_, numbers) = fated_order(people, "Without {canceled.map(i => "{i}").join("")}", fates)
  for i in canceled { ann.send(canceling(ann, numbers[i])) }
  var total: Money = 0
  for i, fate in fates {
    if fate.progress.is_due and not canceled.has(i) { total += pay(ann, numbers[i]) }
  }

  total
}

fn in_words(names: [Text]) -> Text {
  if names.size <= 2 { return names.join(" and ") }
  "{names[..names.size - 1].join(", ")}, and {names[names.size - 1]}"
}

test "a list warns just when really canceling brings as much, and names the best choice" (
  first: Fate,
  second: Fate,
  more: (Fate?, Fate?),
) with scenarios, test_tabs {
  set_time_limit(5m)
  play(() => {
    people = ann_ivy_and_jo()
    fates = [first, second] + [more.0, more.1].filter_map(it => it)
    (order, numbers) = fated_order(people, "A-100", fates)
    var unpaid = List<Int>()
    for i, fate in fates {
      if fate.progress is :graded | :appealed | :won_unpaid { unpaid.push(i) }
    }

    var expected = List<Text>()
    if fates.count(fate => fate.progress.is_due) >= 2 and not unpaid.is_empty() {
      var best = copy unpaid, most = paid_out(people, fates, unpaid)
      for i in unpaid {
        if unpaid.size == 1 { break }
        total = paid_out(people, fates, [i])
        if total > most { (best, most) = ([i], total) }
      }

      if most >= paid_out(people, fates, []) {
        named = in_words(best.map(i => "R-{numbers[i]}"))
        is_waiting = fates.any(fate => fate.progress is :ungraded | :appealed | :paid_and_appealed)
        expected = if is_waiting { caution(named, "${most}") } else { advice(named, "${most}") }
      }
    }

    expect warning_on(people.0.open_tab("/orders/{order}")) == expected
  })
}
