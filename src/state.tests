// These tests break each rule in `State.rules` and `State.invariants` on purpose, and try the test
// of saved rows at a start. The mutations never break one, so nothing else would notice if it were
// weakened or removed.
import ../share/grading { Findings, Grade }
import ../share/pricing { Price }
import ../share/refund { Item }
import ../share/returning { ReturnedItem }
import ./records { Appeal, Inspection, Payment, Payout, Stamp }
import ./testing/samples { as_new, damaged, faulty, outfit }

fn stamped(user_id: Str) -> Stamp { Stamp { user_id, at: Moment.epoch() } }

fn boots_return() -> Return {
  boots = ReturnedItem { position: 0, name: "Boots", price: 80 }
  Return { order_id: "1", items: [boots], reason: :other, note: "", opened: stamped("ann") }
}

// Ann has entered order "1", and opened return 1 for its boots.
fn opened() -> State {
  var db = State {}
  order = Order.from_sale(outfit(), stamped("ann")) else never
  db.orders.insert("1", order.with_items_held(boots_return().items, 1))
  db.returns.insert(1, boots_return())
  db
}

fn grading_by(user_id: Str, grade: Grade) -> Inspection {
  Inspection { findings: Findings { grades: [grade] }, by: stamped(user_id) }
}

fn inspection_by(user_id: Str, deduction: Price) -> Inspection {
  grading_by(user_id, damaged(0, deduction))
}

// Ivy has then taken $5 off the boots.
fn graded() -> State {
  var db = opened()
  db.returns.put(1, Return { ..boots_return(), inspection: inspection_by("ivy", 5) })
  db
}

fn appealed() -> State {
  var db = graded()
  _ = db.returns.update(1, it => { it.appeal = Appeal { grounds: "Unfair", by: stamped("ann") } })
  db
}

fn pay_for_boots(edit order: Order) {
  order = order.with_payment(1, [damaged(0, 5)], stamped("ann"))
}

fn set_payout(edit db: State, payout: Payout) {
  _ = db.returns.update(1, it => { it.payout = payout })
}

fn pay_with(edit db: State, deduction: Price) {
  _ = db.orders.update("1", order => {
    order = order.with_payment(1, [damaged(0, deduction)], stamped("ann"))
  })

  set_payout(edit db, :paid)
}

fn cancel(edit db: State, user_id: Str) {
  _ = db.returns.update(1, it => { it.canceled = stamped(user_id) })
  _ = db.orders.update("1", order => { order = order.with_items_released(1) })
}

// Ann has then paid the refund.
fn paid() -> State {
  var db = graded()
  pay_with(edit db, 5)
  db
}

fn paid_and_appealed() -> State {
  var db = appealed()
  pay_with(edit db, 5)
  db
}

fn decide(edit db: State, deduction: Price, payout: Payout) {
  _ = db.returns.update(1, it => { it.decision = inspection_by("jo", deduction) })
  set_payout(edit db, payout)
}

// Returns the name of the first rule or invariant that the change breaks, or "" if it's allowed.
fn broken(before: State, user_id: Str, role: Role, change: fn(edit State)) -> Text {
  var after = copy before, tx = saved_state.fake_tx(user_id, Moment.epoch(), role.rank())
  change(edit after)
  saved_state.run_rules(before, after, edit tx)
  if tx.broken_rule is some(rule) { "{rule.text()}" } else { "" }
}

fn broken_in_order(before: State, user_id: Str, role: Role, change: fn(edit Order)) -> Text {
  broken(before, user_id, role, db => { _ = db.orders.update("1", order => change(edit order)) })
}

fn broken_in_return(before: State, user_id: Str, role: Role, change: fn(edit Return)) -> Text {
  broken(before, user_id, role, db => { _ = db.returns.update(1, saved => change(edit saved)) })
}

test "only a manager can set someone else's name" {
  expect broken(opened(), "ann", :agent, db => db.names.put("ann", "Ann")) == ""
  expect broken(opened(), "bo", :agent, db => db.names.put("ann", "Ann")).contains("name")
  expect broken(opened(), "bo", :manager, db => db.names.put("ann", "Ann")) == ""
}

test "an invitation only waits while its sender is a manager in post" {
  (role, is_disabled) = (each(Role.all), each(true, false))
  var db = State {}, tx = saved_state.fake_tx("admin", Moment.epoch(), Role.manager.rank())
  ann = members.add_account(edit tx, "ann", members.no_password(), database)
  bob = members.add_account(edit tx, "bob", members.no_password(), database)
  db.inviters.put(bob.id, ann.id)
  members.set_role(edit tx, ann.id, role.rank(), members.allowed_by_app(), database)
  if is_disabled {
    members.disable(edit tx, ann.id, members.allowed_by_app(), database)
  }

  saved_state.run_rules(db, db, edit tx)
  expect (tx.broken_rule is none) == (role is :manager and not is_disabled)
}

test "only an agent or a manager changes an order" {
  (order, role) = (Order.from_sale(outfit("B-2"), stamped("ann")) else never, each(Role.all))
  expect (broken(opened(), "ann", role, db => db.orders.put("2", order)) == "")
    == (role != :inspector)
}

test "an order number is entered once" {
  twin = Order.from_sale(outfit(each("a\u{2011}100", "#A100")), stamped("ann")) else never
  expect broken(opened(), "ann", :agent, db => db.orders.put("2", twin)).contains("entered once")

  // Twins that are already saved don't stop their returns.
  var with_twins = graded()
  with_twins.orders.put("2", twin)
  expect broken(with_twins, "ann", :agent, db => pay_with(edit db, 5)) == ""
}

test "an order is never removed, or repriced while it has returns" {
  expect broken(opened(), "ann", :agent, db => db.orders.remove("1")).contains("never removed")
  expect broken_in_order(opened(), "ann", :agent, order => { order.sale.promotion = none })
    .contains("repriced")
  expect broken_in_order(opened(), "ann", :agent, order => order.items.swap(1, 2))
    .contains("repriced")
}

// Ann enters a second order, in which something has been miscopied.
fn broken_in_new_order(miscopy: fn(edit Order)) -> Text {
  var order = Order.from_sale(outfit("B-2"), stamped("ann")) else never
  miscopy(edit order)
  broken(opened(), "ann", :agent, db => db.orders.put("2", order))
}

// Each of these orders still balances.
test "an order's items and what was paid match its lines" {
  expect broken_in_new_order(_ => {}) == ""
  expect broken_in_new_order(order => order.items.swap(0, 1)).contains("lines")
  expect broken_in_new_order(order => { order.items[3].name = "Hat" }).contains("lines")
  expect broken_in_new_order(order => { order.sale.lines[2].quantity = 1 }).contains("lines")
  expect broken_in_new_order(order => order.items.push(Item { name: "Gift", price: 0 }))
    .contains("lines")
  a_dollar_moved = broken_in_new_order(order => {
    order.items[2].price += 1
    order.items[3].price -= 1
  })

  expect a_dollar_moved.contains("lines")
}

test "an item is in one return at a time" {
  expect broken(opened(), "ann", :agent, db => db.returns.put(2, boots_return()))
    .contains("one return")
  expect broken_in_order(opened(), "ann", :agent, order => { order.items[0].return_number = none })
    .contains("one return")
}

test "a return's history is never rewritten" {
  expect broken(opened(), "ann", :agent, db => db.returns.remove(1)).contains("history")
  expect broken_in_return(opened(), "ann", :agent, it => { it.note = "New" }).contains("history")
  regrading =
    broken_in_return(graded(), "ivy", :inspector, it => { it.inspection = inspection_by("ivy", 1) })
  expect regrading.contains("history")
}

test "each step is signed by whoever took it, and their role allows it" {
  (user_id, role) = (each("ann", "bo"), each(Role.all))
  canceling = broken(opened(), user_id, role, db => cancel(edit db, "bo"))
  expect (canceling == "") == (user_id == "bo" and role != :inspector)
  inspecting =
    broken_in_return(opened(), user_id, role, it => { it.inspection = inspection_by("bo", 5) })
  expect (inspecting == "") == (user_id == "bo" and role != :agent)
  appeal = Appeal { grounds: "Unfair", by: stamped("bo") }
  appealing = broken_in_return(graded(), user_id, role, it => { it.appeal = appeal })
  expect (appealing == "") == (user_id == "bo" and role != :inspector)
  deciding =
    broken_in_return(appealed(), user_id, role, it => { it.decision = inspection_by("bo", 5) })
  expect (deciding == "") == (user_id == "bo" and role != :agent)
}

test "a deduction is never more than its item's price" {
  too_much = inspection_by("ivy", 80.01)
  expect broken_in_return(opened(), "ivy", :inspector, it => { it.inspection = too_much })
    .contains("price")
}

test "the refunds and the money kept add up to what was paid" {
  expect broken(graded(), "ann", :agent, db => pay_with(edit db, 5)) == ""
  a_cent_over = broken_in_order(graded(), "ann", :agent, order => {
    pay_for_boots(edit order)
    order.payments[0].amount += 0.01
  })

  expect a_cent_over.contains("add up")
}

test "a payment is itemized and signed, and never rewritten" {
  expect broken_in_order(graded(), "bo", :agent, pay_for_boots).contains("payment")
  expect broken_in_order(paid(), "ann", :agent, order => order.payments.clear()).contains("payment")
  repeating =
    broken_in_order(paid(), "ann", :agent, order => order.payments.push(copy order.payments[0]))
  expect repeating.contains("payment")
}

test "no item is refunded twice" {
  freeing = broken(paid(), "ann", :agent, db => {
    _ = db.returns.update(1, saved => { saved.canceled = stamped("ann") })
    _ = db.orders.update("1", order => { order.items[0].return_number = none })
  })

  expect freeing.contains("twice")
  expect broken_in_order(paid(), "ann", :agent, order => { order.items[0].is_refunded = false })
    .contains("twice")
}

fn broken_by_decision(user_id: Str, deduction: Price) -> Text {
  broken_in_return(appealed(), user_id, :manager, it => {
    it.decision = inspection_by(user_id, deduction)
  })
}

test "nobody hears an appeal against their own grades" {
  expect broken_by_decision("jo", 0) == ""
  expect broken_by_decision("ivy", 0).contains("own grades")
  canceling = broken_in_return(appealed(), "ivy", :manager, it => { it.canceled = stamped("ivy") })
  expect canceling.contains("own grades")
}

// Ann has canceled return 1, and opened return 2 for the same boots.
fn reopened(take db: State) -> State {
  cancel(edit db, "ann")
  _ = db.orders.update("1", order => { order = order.with_items_held(boots_return().items, 2) })
  db.returns.insert(2, boots_return())
  db
}

fn grade_again(edit db: State, user_id: Str) {
  _ = db.returns.update(2, it => { it.inspection = inspection_by(user_id, 40) })
}

fn appeal_again(edit db: State) {
  _ = db.returns.update(2, it => { it.appeal = Appeal { grounds: "Unfair", by: stamped("ann") } })
}

test "nobody grades an order's goods once an appeal against them has been canceled" {
  var db = reopened(appealed())
  expect broken(db, "ivy", :manager, it => grade_again(edit it, "ivy")).contains("against them")
  expect broken(db, "jo", :inspector, it => grade_again(edit it, "jo")) == ""
  expect broken(reopened(graded()), "ivy", :inspector, it => grade_again(edit it, "ivy")) == ""

  grade_again(edit db, "jo")
  appeal_again(edit db)
  deciding = broken(db, "ivy", :manager, it => {
    _ = it.returns.update(2, saved => { saved.decision = inspection_by("ivy", 0) })
  })

  expect deciding.contains("against them")

  // A second grade that's already saved doesn't stop its return.
  var regraded = reopened(appealed())
  grade_again(edit regraded, "ivy")
  expect broken(regraded, "ann", :agent, appeal_again) == ""
}

test "an appeal never raises a deduction" {
  expect broken_by_decision("jo", 5.01).contains("raises")
}

fn appealed_against(grade: Grade) -> State {
  var db = appealed()
  _ = db.returns.update(1, it => { it.inspection = grading_by("ivy", grade) })
  db
}

fn regrade(edit db: State, grade: Grade) {
  _ = db.returns.update(1, it => { it.decision = grading_by("jo", grade) })
}

test "an appeal never takes Faulty away" {
  var db = appealed_against(faulty(0))
  expect broken(db, "jo", :inspector, it => regrade(edit it, faulty(0))) == ""
  expect broken(db, "jo", :inspector, it => regrade(edit it, as_new(0))).contains("Faulty away")

  // An earlier release's decision stands.
  regrade(edit db, as_new(0))
  expect audit.all_rows_pass(db)
}

test "a top-up is due when an appeal finds a fault in goods that have been refunded" {
  var db = appealed_against(damaged(0, 0))
  pay_with(edit db, 0)
  (grade, payout) = (each(faulty(0), as_new(0)), each(Payout.all))
  deciding = broken(db, "jo", :inspector, it => {
    regrade(edit it, grade)
    set_payout(edit it, payout)
  })

  expect (deciding == "") == (payout == if grade == faulty(0) { :top_up_due } else { :paid })

  // Only an earlier release can have left such a return settled.
  regrade(edit db, faulty(0))
  expect not audit.all_rows_pass(db)
  _ = db.orders.update("1", order => { order.payments[0].counts_faults = false })
  expect audit.all_rows_pass(db)
}

fn pay_as_faulty(edit db: State) {
  _ = db.orders.update("1", order => { order = order.with_payment(1, [faulty(0)], stamped("ann")) })
  set_payout(edit db, :paid)
}

// The boots' payment is priced as if they had been graded As new.
fn pay_as_before_faults_counted(edit db: State) {
  _ = db.orders.update("1", order => {
    order = order.with_payment(1, [as_new(0)], stamped("ann"))
    order.payments[0].grades = [faulty(0)]
    order.payments[0].counts_faults = false
  })

  set_payout(edit db, :paid)
}

test "only an earlier release's payment leaves its Faulty goods uncounted" {
  var db = appealed_against(faulty(0))
  expect broken(db, "ann", :agent, pay_as_faulty) == ""
  expect broken(db, "ann", :agent, pay_as_before_faults_counted).contains("as it was graded")
  unmarked = broken(graded(), "ann", :agent, it => {
    pay_with(edit it, 5)
    _ = it.orders.update("1", order => { order.payments[0].counts_faults = false })
  })

  expect unmarked.contains("as it was graded")

  pay_as_before_faults_counted(edit db)
  expect audit.all_rows_pass(db)
  _ = db.orders.update("1", order => { order.payments[0].counts_faults = true })
  expect not audit.all_rows_pass(db)
}

test "an item is only refunded as it was graded" {
  expect broken_in_order(opened(), "ann", :agent, pay_for_boots).contains("as it was graded")
  ungraded = each(damaged(0, 4), damaged(1, 5))
  paying = broken_in_order(graded(), "ann", :agent, order => {
    order = order.with_payment(1, [ungraded], stamped("ann"))
  })

  expect paying.contains("as it was graded")
}

test "a return holds just its items, until it's canceled" {
  expect broken(opened(), "ann", :agent, db => cancel(edit db, "ann")) == ""
  expect broken_in_return(opened(), "ann", :agent, it => { it.canceled = stamped("ann") })
    .contains("just its items")
  expect broken_in_order(opened(), "ann", :agent, order => { order.items[1].return_number = 1 })
    .contains("just its items")
}

test "an item isn't held by a return that doesn't exist, or is another order's" {
  number = each(1, 2)
  expect broken_in_new_order(order => { order.items[0].return_number = number })
    .contains("own returns")
}

test "a return is marked paid when its items are refunded, and can't then be canceled" {
  payout = each(Payout.paid, :top_up_due)
  expect broken(opened(), "ann", :agent, db => set_payout(edit db, payout)).contains("refunded as")
  expect broken(graded(), "ann", :agent, db => set_payout(edit db, payout)).contains("refunded as")
  expect broken_in_order(graded(), "ann", :agent, pay_for_boots).contains("refunded as")
  expect broken(paid(), "ann", :agent, db => set_payout(edit db, :unpaid)).contains("refunded as")
  expect broken(paid(), "ann", :agent, db => cancel(edit db, "ann")).contains("just its items")
}

test "a top-up is due just when an appeal lowers a deduction that has been charged" {
  (deduction, payout) = (each(Price(5), 4.99), each(Payout.all))
  deciding = broken(paid_and_appealed(), "jo", :inspector, db => decide(edit db, deduction, payout))
  expect (deciding == "") == (payout == if deduction < 5 { :top_up_due } else { :paid })
}

// Jo has lowered the deduction from $5 to $2, after the refund was paid.
fn owed() -> State {
  var db = paid_and_appealed()
  decide(edit db, 2, :top_up_due)
  db
}

test "a top-up stays due until it's paid" {
  expect broken(owed(), "ann", :agent, db => pay_with(edit db, 2)) == ""
  expect broken(owed(), "ann", :agent, db => set_payout(edit db, :paid)).contains("top-up is due")
}

// The boots have been refunded already, so this payment is for nothing and the books still balance.
fn pay_again(edit order: Order, number: Int, deduction: Price) {
  order = order.with_payment(number, [damaged(0, deduction)], stamped("ann"))
}

test "the same grades aren't paid for twice" {
  expect broken_in_order(paid(), "ann", :agent, order => pay_again(edit order, 1, 5))
    .contains("just the payments")

  var turned_down = paid_and_appealed(), topped_up = owed()
  decide(edit turned_down, 5, :paid)
  pay_with(edit topped_up, 2)
  expect broken_in_order(turned_down, "ann", :agent, order => pay_again(edit order, 1, 5))
    .contains("just the payments")
  expect broken_in_order(topped_up, "ann", :agent, order => pay_again(edit order, 1, 2))
    .contains("just the payments")
}

// The deductions are the same before and after, so only the payments show that nothing is due.
test "a fault that has been topped up isn't due again" {
  var db = appealed_against(damaged(0, 0))
  pay_with(edit db, 0)
  regrade(edit db, faulty(0))
  set_payout(edit db, :top_up_due)
  expect broken(db, "ann", :agent, pay_as_faulty) == ""
  pay_as_faulty(edit db)
  expect broken(db, "ann", :agent, it => set_payout(edit it, :top_up_due))
    .contains("just the payments")
}

test "a payment's return exists" {
  expect broken_in_order(paid(), "ann", :agent, order => pay_again(edit order, 7, 5))
    .contains("as it was graded")
}

test "a payment carries the grades that stand, and was worked out from them" {
  (charged, shown) = each((Price(5), Price(4)), (4, 5))
  paying = broken(graded(), "ann", :agent, db => {
    pay_with(edit db, charged)
    _ = db.orders.update("1", order => { order.payments[0].grades = [damaged(0, shown)] })
  })

  expect paying.contains("as it was graded")

  var decided = appealed()
  decide(edit decided, 2, :unpaid)
  ignoring_the_appeal = broken(decided, "ann", :agent, db => {
    pay_with(edit db, 5)
    set_payout(edit db, each(:paid, :top_up_due))
  })

  expect ignoring_the_appeal.contains("as it was graded")
}

// Return 2 is for the scarf, and Ivy has graded both.
fn both_graded() -> State {
  var db = graded()
  items: List<ReturnedItem> = [ReturnedItem { position: 1, name: "Scarf", price: 30 }]
  _ = db.orders.update("1", order => { order = order.with_items_held(items, 2) })
  db.returns.insert(2, Return { ..boots_return(), items, inspection: grading_by("ivy", as_new(1)) })
  db
}

// Ann pays both returns in one change, with a slip in the payments.
fn broken_in_both(scarf_grade: Grade, slip: fn(edit List<Payment>)) -> Text {
  broken(both_graded(), "ann", :agent, db => {
    pay_with(edit db, 5)
    _ = db.orders.update("1", order => {
      order = order.with_payment(2, [scarf_grade], stamped("ann"))
      slip(edit order.payments)
    })

    _ = db.returns.update(2, it => { it.payout = :paid })
  })
}

test "each of several payments in one change is signed and itemized, and follows its grades" {
  i = each(0, 1)
  expect broken_in_both(as_new(1), _ => {}) == ""
  expect broken_in_both(as_new(1), it => { it[i].by = stamped("bo") }).contains("signed")
  expect broken_in_both(as_new(1), it => { it[i].refund.before.goods += 1 }).contains("itemized")
  expect broken_in_both(as_new(1), it => { it[i].refund.after.goods += 1 }).contains("itemized")
  expect broken_in_both(as_new(1), it => { it[i].counts_faults = false }).contains("it was graded")
  expect broken_in_both(damaged(1, 3), _ => {}).contains("it was graded")

  // The two still meet, and come to the same, but a dollar has moved between them.
  a_dollar_moved = broken_in_both(as_new(1), it => {
    it[0].refund.after.goods += 1
    it[1].refund.before.goods += 1
  })

  expect a_dollar_moved.contains("it was graded")
}

// With the whole price deducted, the refund is $0, so the books balance without a payment.
test "a return isn't marked paid with no payment, even if nothing is owed" {
  var ruined = opened()
  _ = ruined.returns.update(1, it => { it.inspection = inspection_by("ivy", 80) })
  expect broken(ruined, "ann", :agent, db => pay_with(edit db, 80)) == ""
  skipping_the_payment = broken(ruined, "ann", :agent, db => {
    pay_with(edit db, 80)
    _ = db.orders.update("1", order => order.payments.clear())
  })

  expect skipping_the_payment.contains("just the payments")
}

// No change could save these rows, since an earlier rule would refuse it, but a backup might hold
// them.
test "the test of saved rows at a start finds a wrong grade or payment" {
  expect audit.all_rows_pass(each(State {}, opened(), graded(), paid(), owed()))

  var overcharged = opened(), raised = appealed(), stray = paid(), mislabeled = paid()
  _ = overcharged.returns.update(1, it => { it.inspection = inspection_by("ivy", 80.01) })
  decide(edit raised, 5.01, :unpaid)
  _ = stray.orders.update("1", order => pay_again(edit order, 7, 5))
  _ = mislabeled.orders.update("1", order => { order.payments[0].grades[0].note = "Other" })
  for db in [overcharged, raised, stray, mislabeled] { expect not audit.all_rows_pass(db) }
}
