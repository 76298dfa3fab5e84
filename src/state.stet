// What the server saves, and the rules that it follows. Rows are held in memory, and each change is
// synced to a log on disk before the reply is sent.
import unicode
import server/members
import server/private_rows { Private }
import server/saved_state
import server/store
import ./records { Order, SavedCustomer }
import ./roles
import ./roles { Role }

// A form shows the message that follows each `where`.
pub type UserName = Text
  where not it.is_blank() and it.char_count() <= 100, "Enter a name of up to 100 characters."

pub data OrderIndexes { number: store.Index<Text> }

// If an order could be entered twice, its items could be refunded twice.
pub OrderIndexes is store.Indexes<Text, Order> {
  fn add_keys(edit self, _id: Text, order: Order) {
    @number.add_unique(unicode.name_key(order.sale.number))
  }
}

pub type Orders = store.Table<Text, Order, store.InMemory, OrderIndexes>

pub type State {
  // By user id. Show these to others, and not email addresses.
  pub names: store.Table<Text, UserName> = store.Table(),
  pub orders: Orders = store.Table(),  // by id

  // By order id. These are private, so that an inspector grades the goods and not the customer.
  pub customers: store.Table<Text, Private<SavedCustomer>> = store.Table(),
}

pub State is store.Tables

pub const database = saved_state.Database<State>.new()

// Users sign in with an email address that they've shown is theirs. Their session is in a cookie.
pub const store_options: saved_state.Options = saved_state.Options {
  members: members.Options {
    token_transport: :cookie,
    names: :confirmed_emails,
    // This lets a manager who leaves be removed by another.
    top_role: Role.manager.rank(),
  },
}

pub State is saved_state.Stored {
  keeps_members = true
  keeps_jobs = true
  staff_role = Role.manager.rank()  // The lowest rank for an export that takes `Staff`.

  // This runs after every change, whichever mutation, job or sign-up made it. If a rule is broken,
  // nothing is saved. To add a rule, copy one of these, and test it in state.tests.
  fn rules(before: State, after: State, edit tx: saved_state.Tx) {
    // A new table won't compile until it's listed here. Give it a rule, or write `name: _`.
    State { names, orders, customers } = after

    only_own_name = names.all_changes(before.names, (member_id, _, _) => member_id == tx.user_id)
    tx.guard_rule(
      "only a manager can set someone else's name",
      only_own_name or tx.role >= Role.manager.rank(),
    )

    may_serve = roles.with_rank(tx.role).may(:serve)
    only_agents = orders.all_changes(before.orders, (_, _, _) => may_serve)
      and customers.all_changes(before.customers, (_, _, _) => may_serve)
    tx.guard_rule("only an agent or a manager changes an order", only_agents)

    orders_stay = orders.all_changes(before.orders, (_, _, order) => order is not none)
    tx.guard_rule("an order is never removed", orders_stay)
  }
}
