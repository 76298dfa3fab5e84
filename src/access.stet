// Who may see and do what. Queries and mutations get their rows from these functions, and don't
// test the user themselves. A mutation's caller is taken from its `tx`, as State.rules takes them.
import calls
import server/backend { Tx, User }
import server/private_rows
import server/private_rows { Private }
import ../share/sale { Customer }
import ./bars
import ./records { Order, Return, SavedCustomer, Stamp }
import ./roles
import ./roles { Duty, Role }
import ./state { Orders, Returns, State }

pub fn may(user: User, duty: Duty) -> Bool { roles.with_rank(user.role).may(duty) }

table not_your_duty(duty: Duty) -> Str {
  :serve   => "That's for agents and managers."
  :inspect => "That's for inspectors and managers."
  :manage  => "That's for managers."
}

pub fn permit(rank: Int, duty: Duty) {
  if not roles.with_rank(rank).may(duty) { fail calls.forbidden(not_your_duty(duty)) }
}

// Signs what the caller is doing.
pub fn stamp(tx: Tx) -> Stamp { Stamp { user_id: tx.user_id, at: tx.now } }

// ## Orders and customers

pub fn orders(db: State, user: User) -> read Orders {
  from db

  permit(user.role, :serve)
  db.orders
}

pub fn order(db: State, user: User, id: Str) -> Order {
  orders(db, user).get(id) else fail calls.not_found("There's no such order.")
}

pub fn order_to_change(db: State, tx: Tx, id: Str) -> Order {
  permit(tx.role, :serve)
  db.orders.get(id) else fail calls.not_found("There's no such order.")
}

const customers_owner = "agents"

pub fn hide_customer(details: Customer) -> Private<SavedCustomer> {
  Private(customers_owner, SavedCustomer { name: details.name, contact: details.contact })
}

pub fn customer(db: State, user: User, order_id: Str) -> Customer? {
  claim if roles.with_rank(user.role) is :inspector { result is none }

  if not may(user, :serve) { return none }
  stored = try db.customers.get(order_id)
  saved = try stored.read(private_rows.read_as(customers_owner))
  Customer { name: saved.name, contact: saved.contact }
}

// ## Returns

// Every role sees every return.
pub fn returns(db: State, _user: User) -> read Returns {
  from db

  db.returns
}

pub fn return_to_read(db: State, user: User, number: Int) -> Return {
  returns(db, user).get(number) else fail calls.not_found("There's no such return.")
}

// Whoever has a return may see the prices that its refund is worked out from.
pub fn order_of(db: State, saved: Return) -> Order {
  db.orders.get(saved.order_id) else panic("an order is never removed")
}

pub table Step | duty: Duty {
  grade        | :inspect
  appeal       | :serve
  decide       | :inspect
  pay          | :serve
  cancel       | :serve
}

// Who may take each step, and when, as NOTES.md has it. It's written apart from `refusal`, in order
// to check that.
pub spec fn may_take(step: Step, user_id: Str, role: Role, is_barred: Bool, saved: Return) -> Bool {
  is_grader = saved.inspection is some(inspection) and inspection.by.user_id == user_id
  saved.canceled is none and match step {
    :grade => role != :agent and saved.inspection is none and not is_barred
    :appeal => role != :inspector
      and saved.appeal is none
      and saved.inspection is some(inspection)
      and any grade in inspection.findings.grades { grade.condition != :faulty }
    :decide => role != :agent
      and saved.appeal is not none
      and saved.decision is none
      and not is_grader
      and not is_barred
    :pay => role != :inspector and saved.inspection is not none and saved.payout != :paid
    :cancel => role != :inspector
      and saved.payout is :unpaid
      and not (is_grader and saved.appeal is not none)
  }
}

pub spec fn caller_may(step: Step, db: State, tx: Tx, saved: Return) -> Bool {
  is_barred = bars.is_barred(db.returns, saved.order_id, tx.user_id)
  may_take(step, tx.user_id, roles.with_rank(tx.role), is_barred, saved)
}

const why_barred: Str = "You graded a return of this order that was appealed and then canceled, so another inspector has to take this one."

// Returns why someone can't take a step now, or none if they can. The page offers only the steps
// that this allows.
fn refusal(user_id: Str, role: Role, is_barred: Bool, saved: Return, step: Step) -> Str? {
  // The rules would hold if every step were refused, so this claims exactly who can take each.
  claim (result is none) == may_take(step, user_id, role, is_barred, saved)

  if not role.may(step.duty) { return not_your_duty(step.duty) }
  if saved.canceled is not none { return "This return has been canceled." }
  grader = saved.inspection?.by.user_id
  match step {
    :grade if grader is not none => "This return has already been graded."
    :appeal | :decide | :pay if grader is none => "This return hasn't been graded yet."
    :appeal if saved.appeal is not none => "This return has already been appealed."
    :appeal if saved.grades().all(grade => grade.is_faulty()) =>
      "Every item was graded Faulty, so there's nothing to appeal against."
    :decide if saved.appeal is none => "This return hasn't been appealed."
    :decide if saved.decision is not none => "This appeal has already been decided."
    :decide if grader == user_id => "You graded this return, so another inspector has to decide."
    :grade | :decide if is_barred => why_barred
    :pay if saved.payout is :paid => "This return has already been paid."
    :cancel if saved.payout is not :unpaid => "A return can't be canceled once it has been paid."
    :cancel if saved.appeal is not none and grader == user_id =>
      "This appeal is against your grades, so someone else has to cancel the return."
    else => none
  }
}

pub fn steps(db: State, user: User, saved: Return) -> List<Step> {
  claim every step: Step {
    result.has(step) == may_take(
      step,
      user.id,
      roles.with_rank(user.role),
      bars.is_barred(db.returns, saved.order_id, user.id),
      saved,
    )
  }

  is_barred = bars.is_barred(db.returns, saved.order_id, user.id)
  Step.all.filter(
    step => refusal(user.id, roles.with_rank(user.role), is_barred, saved, step) is none
  )
}

// What to tell the user if the return is waiting for an inspector, and they're one who is barred.
pub fn bar_notice(db: State, user: User, saved: Return) -> Text? {
  is_waiting = may(user, :inspect) and saved.stage() is :to_inspect | :appealed
  if is_waiting and bars.is_barred(db.returns, saved.order_id, user.id) { why_barred } else { none }
}

// Returns the return if the caller can take this step on it. Otherwise they're told why not.
pub fn return_to(step: Step, db: State, tx: Tx, number: Int) -> Return {
  saved = db.returns.get(number) else fail calls.not_found("There's no such return.")
  is_barred = bars.is_barred(db.returns, saved.order_id, tx.user_id)
  if refusal(tx.user_id, roles.with_rank(tx.role), is_barred, saved, step) is some(reason) {
    fail calls.forbidden(reason)
  }

  saved
}
