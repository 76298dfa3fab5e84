// The steps of a return, taken without the page. A name such as `paying` makes a call for the test
// to send, and one such as `pay` sends it too.
import calls { Edit, ExportCall, Seen }
import server/scenarios { TestClient }
import ../../share/grading { Findings, Grade, Note }
import ../../share/pricing { Money, Price }
import ../../share/refund { Refund }
import ../../share/returning { Stage, Stake }
import ../../share/sale { Customer, CustomerName, OrderNumber, Sale }
import ../appeals
import ../inspections
import ../orders { OrderEntry }
import ../payments
import ../return_details
import ../returns
import ./samples { as_new, boots, damaged, more_socks, outfit, scarf, socks }
import ./staff { Team }

// ## Orders

pub fn entering(sale: Sale, name: CustomerName = "Maya Okafor") -> ExportCall<Text> {
  Server.orders.enter(OrderEntry { customer: Customer { name }, sale })
}

pub fn renumbering(agent: TestClient, id: Str, number: OrderNumber) -> ExportCall<OrderEntry> {
  entry = agent.send(Server.orders.one(id)).entry
  Server.orders.correct(id, Edit.of(entry, OrderEntry {
    ..entry,
    sale: Sale { ..entry.sale, number },
  }))
}

// ## Returns

pub fn opening(
  agent: TestClient,
  order_id: Str,
  positions: [Int],
  note: Note = "",
) -> ExportCall<Int> {
  sale = agent.send(Server.orders.one(order_id)).entry.sale
  Server.returns.open(order_id, Seen.of(sale), positions, :wrong_size, note)
}

pub fn open_return(agent: TestClient, order_id: Str, positions: [Int]) -> Int {
  agent.send(opening(agent, order_id, positions))
}

// Cancels the return as the agent sees it now.
pub fn canceling(agent: TestClient, number: Int) -> ExportCall<()> {
  details = agent.send(Server.return_details.one(number))
  Server.returns.cancel(number, Seen.of(Stake { stage: details.stage, due: details.due }))
}

pub fn inspecting(number: Int, grades: [Grade]) -> ExportCall<()> {
  Server.inspections.grade(number, Findings { grades })
}

// Opens a return for the graded items, has it graded, and returns its number.
pub fn graded_return(agent: TestClient, inspector: TestClient, order: Str, grades: [Grade]) -> Int {
  number = open_return(agent, order, grades.map(grade => grade.position))
  inspector.send(inspecting(number, grades))
  number
}

pub fn appealing(number: Int) -> ExportCall<()> {
  Server.appeals.enter(number, "They came like that.")
}

pub fn deciding(number: Int, grades: [Grade]) -> ExportCall<()> {
  Server.appeals.decide(number, Findings { grades, remark: "I looked again." })
}

pub fn stage(client: TestClient, number: Int) -> Stage {
  client.send(Server.return_details.one(number)).stage
}

pub fn stages(client: TestClient, numbers: [Int]) -> List<Stage> {
  numbers.map(number => stage(client, number))
}

// ## Payments

pub fn due(agent: TestClient, number: Int) -> Refund {
  agent.send(Server.return_details.one(number)).due else panic("nothing is due")
}

pub fn paying(agent: TestClient, number: Int) -> ExportCall<()> {
  Server.payments.record(number, Seen.of(due(agent, number)))
}

// Pays what's due, and returns the amount.
pub fn pay(agent: TestClient, number: Int) -> Money {
  amount = due(agent, number).amount()
  agent.send(paying(agent, number))
  amount
}

// Pays the order's list as the agent sees it now.
pub fn paying_all(agent: TestClient, order: Str) -> ExportCall<()> {
  Server.payments.record_all(order, Seen.of(agent.send(Server.orders.one(order)).due))
}

pub fn refunded(agent: TestClient, order: Str) -> Money {
  agent.send(Server.orders.one(order)).refunded
}

// ## Several steps at once

// Leaves R-1001 settled, R-1002 to pay, R-1003 under appeal, R-1004 canceled and R-1005 to inspect.
pub fn fill_the_desk(agent: TestClient, inspector: TestClient) {
  (first, second) =
    (agent.send(entering(outfit("A-1"))), agent.send(entering(outfit("B-2"), "Zoë Lund")))
  _ = pay(agent, graded_return(agent, inspector, first, [damaged(boots, 5)]))
  _ = graded_return(agent, inspector, second, [as_new(boots)])
  agent.send(appealing(graded_return(agent, inspector, first, [damaged(scarf, 9)])))
  agent.send(canceling(agent, open_return(agent, second, [socks])))
  _ = open_return(agent, second, [scarf, socks, more_socks])
}

// The scarf is paid for and wins its appeal, and then socks lose the promotion. Returns the order.
pub fn top_up_and_repayment(people: Team, was: Price, now: Price) -> Text {
  (ann, ivy, jo) = people
  order = ann.send(entering(outfit()))
  expect pay(ann, graded_return(ann, ivy, order, [damaged(scarf, was)])) == 30 - was
  ann.send(appealing(1001))
  jo.send(deciding(1001, [damaged(scarf, now)]))
  _ = graded_return(ann, ivy, order, [as_new(socks)])
  order
}
