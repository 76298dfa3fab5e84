// Who may see and do what. Queries and mutations get their rows from these functions, and don't
// test the user themselves.
import calls
import server/backend { Tx, User }
import server/private_rows
import server/private_rows { Private }
import ../share/sale { Customer }
import ./records { Order, SavedCustomer, Stamp }
import ./roles
import ./roles { Duty }
import ./state { Orders, State }

pub fn may(user: User, duty: Duty) -> Bool { roles.with_rank(user.role).may(duty) }

table not_your_duty(duty: Duty) -> Str {
  :serve   => "That's for agents and managers."
  :inspect => "That's for inspectors and managers."
  :manage  => "That's for managers."
}

pub fn permit(user: User, duty: Duty) {
  if not may(user, duty) { fail calls.forbidden(not_your_duty(duty)) }
}

// Signs what the caller is doing.
pub fn stamp(tx: Tx) -> Stamp { Stamp { user_id: tx.user_id, at: tx.now } }

// ## Orders and customers

pub fn orders(db: State, user: User) -> read Orders {
  from db

  permit(user, :serve)
  db.orders
}

pub fn order(db: State, user: User, id: Str) -> Order {
  orders(db, user).get(id) else fail calls.not_found("There's no such order.")
}

const customers_owner = "agents"

pub fn hide_customer(details: Customer) -> Private<SavedCustomer> {
  Private(customers_owner, SavedCustomer { name: details.name, contact: details.contact })
}

pub fn customer(db: State, user: User, order_id: Str) -> Customer? {
  claim if roles.with_rank(user.role) is :inspector { result is none }

  if not may(user, :serve) { return none }
  stored = try db.customers.get(order_id)
  saved = try stored.read(private_rows.read_as(customers_owner))
  Customer { name: saved.name, contact: saved.contact }
}
