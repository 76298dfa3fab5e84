// Proves what an inspector can't learn. None of this runs. Give each new query a line here.
import calls { CallError }
import error
import extra/data_table { Query }
import server/backend { User }
import server/private_rows { Private }
import ./ledger
import ./lists
import ./orders
import ./records { Return, SavedCustomer }
import ./return_details
import ./roles { Role }
import ./state { State }

type Outcome<T> = replied(T) | refused(CallError) | failed(error.Error)

fn outcome<T>(ask: fn() -> T fails CallError | error.Error) -> Outcome<T> {
  :replied(ask() catch failure {
    return match failure {
      CallError(refusal) => :refused(refusal)
      error.Error(problem) => :failed(problem)
    }
  })
}

pub fn orders_and_ledger_are_refused(db: State, user: User, id: Text, query: Query) -> Bool
    fails nothing {
  claim result

  if user.role != Role.inspector.rank() { return true }
  is_turned_away(outcome(() => orders.one(user, db, id)))
    and is_turned_away(outcome(() => orders.recent_promotions(user, db)))
    and is_turned_away(outcome(() => lists.orders(user, db, query)))
    and is_turned_away(outcome(() => ledger.totals(user, db)))
    and is_turned_away(outcome(() => ledger.payments(user, db, query)))
    and is_turned_away(outcome(() => ledger.spreadsheet(user, db, query)))
}

fn is_turned_away<T>(answer: Outcome<T>) -> Bool {
  answer is :refused(refusal)
    and refusal.kind is :forbidden
    and refusal.message == "That's for agents and managers."
}

// Swapping any customer for another makes no difference to the reply, or to the refusal.
pub fn a_return_hides_its_customer(
  edit db: State,
  user: User,
  number: Int,
  id: Text,
  other: Private<SavedCustomer>,
) -> ProofOnly<Bool> fails nothing {
  claim result

  if user.role != Role.inspector.rank() { return proof_only(true) }
  before = outcome(() => return_details.one(user, db, number))
  db.customers.put(id, other)
  after = outcome(() => return_details.one(user, db, number))
  proof_only(identical(before, after))
}

// The desk and the list of returns are made of these rows. A proof can't follow their walks over a
// changed State, so access.tests checks which rows they pick, and in what order.
pub fn a_row_hides_its_customer(
  edit db: State,
  user: User,
  number: Int,
  saved: Return,
  id: Text,
  other: Private<SavedCustomer>,
) -> ProofOnly<Bool> fails nothing {
  claim result

  if user.role != Role.inspector.rank() { return proof_only(true) }
  before = outcome(() => lists.return_row(db, user, number, saved))
  db.customers.put(id, other)
  after = outcome(() => lists.return_row(db, user, number, saved))
  proof_only(identical(before, after))
}
