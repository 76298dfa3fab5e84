// What the server saves, and the rules that it follows. Rows are held in memory, and each change is
// synced to a log on disk before the reply is sent.
import unicode
import server/members
import server/private_rows { Private }
import server/saved_state
import server/store
import ./records { Order, Return, SavedCustomer, Stamp }
import ./roles
import ./roles { Duty, Role }
import ./rules

// A form shows the message that follows each `where`.
pub type UserName = Text
  where not it.is_blank() and it.char_count() <= 100, "Enter a name of up to 100 characters."

pub data OrderIndexes { number: store.Index<Text> }

// If an order could be entered twice, its items could be refunded twice.
pub OrderIndexes is store.Indexes<Text, Order> {
  fn add_keys(edit self, _id: Text, order: Order) {
    @number.add_unique(unicode.name_key(order.sale.number))
  }
}

pub data ReturnIndexes { order: store.Index<Text> }

pub ReturnIndexes is store.Indexes<Int, Return> {
  fn add_keys(edit self, _number: Int, saved: Return) { @order.add(saved.order_id) }
}

pub type Returns = store.Table<Int, Return, store.InMemory, ReturnIndexes>
pub type Orders = store.Table<Text, Order, store.InMemory, OrderIndexes>

pub type State {
  // By user id. Show these to others, and not email addresses.
  pub names: store.Table<Text, UserName> = store.Table(),
  pub orders: Orders = store.Table(),    // by id
  pub returns: Returns = store.Table(),  // by number

  // By order id. These are private, so that an inspector grades the goods and not the customer.
  pub customers: store.Table<Text, Private<SavedCustomer>> = store.Table(),
}

pub State is store.Tables

pub const database = saved_state.Database<State>.new()

// Users sign in with an email address that they've shown is theirs. Their session is in a cookie.
pub const store_options: saved_state.Options = saved_state.Options {
  members: members.Options {
    token_transport: :cookie,
    names: :confirmed_emails,
    // This lets a manager who leaves be removed by another.
    top_role: Role.manager.rank(),
  },
}

pub State is saved_state.Stored {
  keeps_members = true
  keeps_jobs = true
  staff_role = Role.manager.rank()  // The lowest rank for an export that takes `Staff`.

  // This runs after every change, whichever mutation, job or sign-up made it. If a rule is broken,
  // nothing is saved. To add a rule, copy one of these, and test it in state.tests.
  fn rules(before: State, after: State, edit tx: saved_state.Tx) {
    // A new table won't compile until it's listed here. Give it a rule, or write `name: _`.
    State { names, orders, returns, customers } = after

    only_own_name = names.all_changes(before.names, (member_id, _, _) => member_id == tx.user_id)
    tx.guard_rule(
      "only a manager can set someone else's name",
      only_own_name or tx.role >= Role.manager.rank(),
    )

    may_serve = roles.with_rank(tx.role).may(:serve)
    only_agents = orders.all_changes(before.orders, (_, _, _) => may_serve)
      and customers.all_changes(before.customers, (_, _, _) => may_serve)
    tx.guard_rule("only an agent or a manager changes an order", only_agents)

    prices_stay = orders.all_changes(before.orders, (_, old_order, new_order) => {
      was = old_order else return true
      new_order is some(now) and rules.keeps_prices(was, now)
    })

    kept_prices_stay =
      tx.keeps_rule("an order is never removed, or repriced while it has returns", prices_stay)
    proved require kept_prices_stay

    payments_stay = orders.all_changes(before.orders, (_, old_order, new_order) => {
      now = new_order else return false
      if old_order is some(was) {
        rules.keeps_payments(was, now, tx.user_id)
      } else {
        now.payments.is_empty()
      }
    })

    kept_payments_stay =
      tx.keeps_rule("a payment is itemized and signed, and never rewritten", payments_stay)
    proved require kept_payments_stay

    refunded_once = orders.all_changes(before.orders, (_, old_order, new_order) => {
      was = old_order else return true
      new_order is some(now) and rules.keeps_refunded_items(was, now)
    })

    kept_refunded_once = tx.keeps_rule("no item is refunded twice", refunded_once)
    proved require kept_refunded_once

    items_are_held = returns.all_changes(before.returns, (number, was, now) => {
      if was is not none { return true }
      now is some(opened)
        and orders.get(opened.order_id) is some(order)
        and rules.holds_its_items(number, opened, order)
    })

    items_stay_held = orders.all_changes(before.orders, (_, old_order, new_order) => {
      (some(was), some(now)) = (old_order, new_order) else return true
      not was.has_returns() or rules.all_items(was, now, (old_item, item) => {
        number = old_item.return_number else return true
        item.return_number == number or returns.get(number)?.canceled is not none
      })
    })

    kept_items_held =
      tx.keeps_rule("an item is in one return at a time", items_are_held and items_stay_held)
    proved require kept_items_held

    within_prices = returns.all_changes(before.returns, (_, was, now) => {
      saved = now else return true
      inspection = saved.inspection else return true
      was?.inspection is not none
        or rules.are_within_prices(inspection.findings.grades, saved.items)
    })

    kept_within_prices =
      tx.keeps_rule("a deduction is never more than its item's price", within_prices)
    proved require kept_within_prices

    heard_by_another = returns.all_new_values(
      before.returns,
      it => (it.inspection?.by.user_id, it.decision?.by.user_id),
      ((grader, decider)) => decider is none or (grader is not none and grader != decider),
    )
    kept_heard_by_another =
      tx.keeps_rule("nobody hears an appeal against their own grades", heard_by_another)
    proved require kept_heard_by_another

    never_raised = returns.all_changes(before.returns, (_, was, now) => {
      saved = now else return true
      decision = saved.decision else return true
      appealed = saved.inspection else return false
      was?.decision is not none
        or (rules.are_within_prices(decision.findings.grades, saved.items)
          and rules.are_no_higher(decision.findings.grades, appealed.findings.grades))
    })

    kept_never_raised = tx.keeps_rule("an appeal never raises a deduction", never_raised)
    proved require kept_never_raised

    history_stays = returns.all_changes(before.returns, (_, old_return, new_return) => {
      was = old_return else return true
      new_return is some(now) and rules.keeps_history(was, now)
    })

    kept_history_stays = tx.keeps_rule("a return's history is never rewritten", history_stays)
    proved require kept_history_stays

    steps_are_signed = is_signed(before, after, tx, :serve, it => it.opened)
      and is_signed(before, after, tx, :inspect, it => it.inspection?.by)
      and is_signed(before, after, tx, :serve, it => it.appeal?.by)
      and is_signed(before, after, tx, :inspect, it => it.decision?.by)
      and is_signed(before, after, tx, :serve, it => it.canceled)
    kept_steps_are_signed = tx.keeps_rule(
      "each step is signed by whoever took it, and their role allows it",
      steps_are_signed,
    )
    proved require kept_steps_are_signed
  }

  // A release also tests this on the rows that it starts with.
  fn invariants(before: State, after: State, edit checks: saved_state.Checks) {
    adds_up =
      after.orders.all_new_values(before.orders, order => rules.unaccounted(order), it => it == 0)
    kept_adds_up =
      checks.keeps_rule("the refunds and the money kept add up to what was paid", adds_up)
    proved require kept_adds_up
  }
}

// Whether each return's stamp for one step, if this change has set it, is the caller's, and the
// caller has the duty for it.
fn is_signed(
  before: State,
  after: State,
  tx: saved_state.Tx,
  duty: Duty,
  stamp_of: fn(Return) -> Stamp?,
) -> Bool {
  after.returns.all_new_values(before.returns, stamp_of, stamp => {
    signed = stamp else return true
    signed.user_id == tx.user_id and roles.with_rank(tx.role).may(duty)
  })
}
