import calls { ExportCall, Seen }
import extra/data_table { Query }
import server/access_test
import server/scenarios { TestClient, anonymous }
import server/two_worlds
import ../share/returning { Reason }
import ../share/sale { Contact, Customer, CustomerName }
import ./lists
import ./main { play }
import ./orders { OrderEntry }
import ./people
import ./returns
import ./testing/samples { as_new, boots, damaged, more_socks, outfit, scarf, socks }
import ./testing/staff { ann_and_ivy, hired, invited, signed_in }
import ./testing/steps {
  appealing, canceling, deciding, entering, graded_return, inspecting, open_return, pay, paying_all,
}

// This fails if someone can use a route that isn't for their role, or can still use one after
// they've left. It finds each export by itself. A shop's agents all work on the same orders.
test "each route keeps users apart" with scenarios {
  set_time_limit(5m)
  access_test.run(play, set_up_users, [
    :shared("/_calls/reset/*"),
    :shared("/_calls/appeals/*"),
    :shared("/_calls/desk/*"),
    :shared("/_calls/inspections/*"),
    :shared("/_calls/ledger/*"),
    :shared("/_calls/lists/*"),
    :shared("/_calls/orders/*"),
    :shared("/_calls/payments/*"),
    :shared("/_calls/return_details/*"),
    :shared("/_calls/returns/*"),
  ])
}

// The test above lets a `:shared` route send anything. This one plays a scene twice, changing only
// a secret, and fails if any route then sends an outsider something different.
test "only a manager can tell what a colleague's email address is" with scenarios {
  set_time_limit(5m)
  two_worlds.run(play, worlds => {
    (admin, bo) = (signed_in("admin"), hired("bo", :agent))
    _ = worlds.secretly_either(
      owner: admin,
      outsiders: [bo, anonymous()],
      () => admin.post_call(Server.people.invite("Ann", "ann@example.com", :agent)),
      () => admin.post_call(Server.people.invite("Ann", "amy@example.com", :agent)),
    )
  })
}

test "an inspector can't tell who the customer is" with scenarios {
  set_time_limit(5m)
  two_worlds.run(play, worlds => {
    (ann, ivy) = ann_and_ivy()
    _ = worlds.secretly_either(
      owner: ann,
      outsiders: [ivy, anonymous()],
      () => ann.post_call(entering_for("Maya Okafor", "555-0100")),
      () => ann.post_call(entering_for("Zoë Lund", "zoe@example.com")),
    )

    // Ivy has one return to grade, and one that she has graded, which is paid and under appeal.
    order = ann.send(Server.lists.orders(Query {})).rows[0].id
    _ = open_return(ann, order, [boots])
    number = graded_return(ann, ivy, order, [damaged(scarf, 5)])
    _ = pay(ann, number)
    ann.send(appealing(number))
    _ = ivy.post_call(deciding(number, [damaged(scarf, 1)]))
  })
}

fn entering_for(name: CustomerName, contact: Contact) -> ExportCall<Text> {
  Server.orders.enter(OrderEntry { customer: Customer { name, contact }, sale: outfit() })
}

// These list what a role may use after `except`, so that a route that's added later is refused too.
const not_for_inspectors = """
  /_calls/* except /_calls/account/* /_calls/reset/* /_calls/session /_calls/sign_out
  /_calls/appeals/decide /_calls/inspections/* /_calls/return_details/one
  /_calls/desk/lanes /_calls/lists/returns
  """

// This is called for each of two agents, on one server.
fn set_up_users(name: Str) -> access_test.Customer {
  (agent, signed_out, admin) =
    (hired(name, :agent), hired("old-{name}", :agent), signed_in("admin"))
  expect signed_out.post("/_calls/sign_out", "").status() == 204
  (inspector, (leaver, leaver_id)) =
    (hired("inspector-{name}", :inspector), invited("left-{name}", :agent))
  give_work(agent, inspector, name)
  access_test.Customer {
    people: [agent, copy inspector],
    staff: [copy admin],
    staff_only: ["/_calls/people/*"],
    refused: [(signed_out, "/_calls/account/me"), (inspector, not_for_inspectors)],
    leavers: [(leaver, admin.new_call(Server.people.set_disabled(leaver_id, true)))],
  }
}

// Shows the test one call of each mutation that it couldn't make up by itself.
fn give_work(agent: TestClient, inspector: TestClient, name: Str) {
  order = agent.send(entering(outfit(name)))
  for reason in Reason.all {
    opening = Server.returns.open(order, Seen.of(outfit(name)), [boots, scarf], reason, "")
    agent.send(canceling(agent, agent.send(opening)))
  }

  number = open_return(agent, order, [boots])
  inspector.send(inspecting(number, [damaged(boots, 10)]))
  agent.send(appealing(number))
  signed_in("admin").send(deciding(number, [damaged(boots, 5)]))
  _ = pay(agent, number)

  for position in [socks, more_socks] {
    _ = graded_return(agent, inspector, order, [as_new(position)])
  }

  agent.send(paying_all(agent, order))
}
