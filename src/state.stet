// What the server saves, and the rules that it follows. Rows are held in memory, and each change is
// synced to a log on disk before the reply is sent.
import server/members
import server/private_rows { Private }
import server/saved_state
import server/store
import ./audit
import ./books
import ./order_numbers { number_key }
import ./order_rules
import ./records { Order, Return, SavedCustomer, Stamp }
import ./return_rules
import ./roles
import ./roles { Duty, Role }

// A form shows the message that follows each `where`.
pub type UserName = Text
  where not it.is_blank() and it.char_count() <= 100, "Enter a name of up to 100 characters."

pub data OrderIndexes { number: store.Index<Text> }

// State.rules keeps new numbers apart. A unique index would also refuse to start on saved orders
// that share a key, and those can't be removed.
pub OrderIndexes is store.Indexes<Text, Order> {
  fn add_keys(edit self, _id: Text, order: Order) { @number.add(number_key(order.sale.number)) }
}

pub data ReturnIndexes {
  stage: store.Index<Text>,
  bar: store.Index<(Text, Text)>,  // those that were appealed and canceled, by order and grader
}

pub ReturnIndexes is store.Indexes<Int, Return> {
  fn add_keys(edit self, _number: Int, saved: Return) {
    @stage.add(saved.stage().name)
    if saved.canceled is not none
        and saved.appeal is not none
        and saved.inspection is some(appealed) {
      @bar.add((saved.order_id, appealed.by.user_id))
    }
  }
}

pub type Returns = store.Table<Int, Return, store.InMemory, ReturnIndexes>
pub type Orders = store.Table<Text, Order, store.InMemory, OrderIndexes>

pub type State {
  // By user id. Show these to others, and not email addresses.
  pub names: store.Table<Text, UserName> = store.Table(),
  pub orders: Orders = store.Table(),    // by id
  pub returns: Returns = store.Table(),  // by number

  // By order id. These are private, so that an inspector grades the goods and not the customer.
  pub customers: store.Table<Text, Private<SavedCustomer>> = store.Table(),

  // Who last sent each invitation that's waiting, by the invitee's id. Early releases saved none.
  pub inviters: store.Table<Text, Text> = store.Table(),
}

pub State is store.Tables

pub const database = saved_state.Database<State>.new()

// Users sign in with an email address that they've shown is theirs. Their session is in a cookie.
pub const store_options: saved_state.Options = saved_state.Options {
  members: members.Options {
    token_transport: :cookie,
    names: :confirmed_emails,
    // This lets a manager who leaves be removed by another.
    top_role: Role.manager.rank(),
  },
}

pub State is saved_state.Stored {
  keeps_members = true
  keeps_jobs = true
  staff_role = Role.manager.rank()  // The lowest rank for an export that takes `Staff`.

  // This runs after every change, whichever mutation, job or sign-up made it. If a rule is broken,
  // nothing is saved. Each `keeps_rule` is also proved for every mutation.
  fn rules(before: State, after: State, edit tx: saved_state.Tx) {
    // A new table won't compile until it's listed here. The rules for returns take the whole State.
    State { names, orders, customers, inviters, returns: _ } = after

    only_own_name = names.all_changes(before.names, (member_id, _, _) => member_id == tx.user_id)
    tx.guard_rule(
      "only a manager can set someone else's name",
      only_own_name or tx.role >= Role.manager.rank(),
    )

    // A change to an account edits none of these rows, so this reads them all.
    are_backed = inviters.all().to_list().all(((invitee_id, inviter_id)) => {
      tx.members.get(invitee_id)?.invited == true
        and tx.members.get(inviter_id) is some(inviter)
        and roles.with_rank(inviter.role) is :manager
        and not inviter.disabled
    })

    tx.guard_rule("an invitation only waits while its sender is a manager in post", are_backed)

    may_serve = roles.with_rank(tx.role).may(:serve)
    only_agents = orders.all_changes(before.orders, (_, _, _) => may_serve)
      and customers.all_changes(before.customers, (_, _, _) => may_serve)
    kept_roles = tx.keeps_rule("only an agent or a manager changes an order", only_agents)
    proved require kept_roles

    has_own_number = orders.all_new_values(
      before.orders,
      order => order.sale.number,
      number => orders.count_by(it => it.number, number_key(number)) == 1,
    )
    kept_numbers = tx.keeps_rule("an order number is entered once", has_own_number)
    proved require kept_numbers

    kept_prices = tx.keeps_rule(
      "an order is never removed, or repriced while it has returns",
      order_rules.prices_stay(before, after),
    )
    proved require kept_prices

    kept_payments = tx.keeps_rule(
      "a payment is itemized and signed, and never rewritten",
      order_rules.payments_stay(before, after, tx.user_id),
    )
    proved require kept_payments

    kept_refunds =
      tx.keeps_rule("no item is refunded twice", order_rules.refunded_items_stay(before, after))
    proved require kept_refunds

    kept_items = tx.keeps_rule(
      "an item is in one return at a time",
      return_rules.new_returns_hold_their_items(before, after)
        and order_rules.items_stay_held(before, after),
    )
    proved require kept_items

    kept_deductions = tx.keeps_rule(
      "a deduction is never more than its item's price",
      return_rules.deductions_fit_prices(before, after),
    )
    proved require kept_deductions

    // These two aren't invariants, since an earlier release's decisions stand. Those could take
    // Faulty away, or find a fault and leave no top-up.
    kept_appeals = tx.keeps_rule(
      "an appeal never raises a deduction, or takes Faulty away",
      return_rules.appeals_worsen_nothing(before, after),
    )
    proved require kept_appeals

    kept_top_ups = tx.keeps_rule(
      "a decision after payment leaves a top-up due just when the appeal is won",
      return_rules.won_appeals_are_topped_up(before, after),
    )
    proved require kept_top_ups

    kept_history = tx.keeps_rule(
      "a return's history is never rewritten",
      return_rules.history_stays(before, after),
    )
    proved require kept_history

    kept_signatures = tx.keeps_rule(
      "each step is signed by whoever took it, and their role allows it",
      return_rules.steps_are_signed(before, after, tx),
    )
    proved require kept_signatures

    // This isn't an invariant, since a grade or a decision that came before the bar stands.
    kept_bars = tx.keeps_rule(
      "nobody grades an order's goods once an appeal against them has been canceled",
      return_rules.bars_are_kept(before, after),
    )
    proved require kept_bars

    kept_grades = tx.keeps_rule(
      "an item is only refunded as it was graded",
      order_rules.payments_follow_grades(before, after),
    )
    proved require kept_grades

    // Every change keeps the books valid by itself, with no help from the guards below.
    if not tx.skips_proof {
      proved require if books.are_valid(before) {
        books.are_valid(after) and audit.rows_stay(before, after)
      }
    }
  }

  // A release also tests this on the rows that it starts with.
  fn invariants(before: State, after: State, edit checks: saved_state.Checks) {
    adds_up =
      after.orders.all_new_values(before.orders, order => books.unaccounted(order), it => it == 0)
    kept_adds_up =
      checks.keeps_rule("the refunds and the money kept add up to what was paid", adds_up)
    proved require kept_adds_up

    kept_lines = checks.keeps_rule(
      "an order's items and what was paid match its lines",
      after.orders.all_new_values(before.orders, books.matches_its_sale, it => it),
    )
    proved require kept_lines

    kept_hearings = checks.keeps_rule(
      "nobody hears an appeal against their own grades",
      return_rules.appeals_go_to_another(before, after),
    )
    proved require kept_hearings

    are_linked = audit.are_linked(before, after)
    checks.guard_rule(
      "a return's order exists, and an order names only its own returns",
      are_linked,
    )

    are_held = audit.all_returns(before, after, books.holds_its_items)
    checks.guard_rule("a return holds just its items, until it's canceled", are_held)

    are_graded = after.returns.all_new_values(before.returns, books.grades_fit, it => it)
    checks.guard_rule("a return's grades fit its items", are_graded)

    follow_grades = audit.all_returns(before, after, books.refunds_follow_grades)
      and after.orders.all_new_values(before.orders, books.kept_items_are_untouched, it => it)
    checks.guard_rule("an item is refunded as it was graded, or a top-up is due", follow_grades)

    are_paid = audit.all_returns(before, after, books.payments_match_payout)
    checks.guard_rule(
      "a return has just the payments that its payout and grades call for",
      are_paid,
    )

    // A proof can't tell that the guards above see every row at a start, so this walks them all.
    starts_valid = before.orders.size() > 0 or audit.all_rows_pass(after)
    checks.guard_rule("the books start out valid", starts_valid)

    // A server only starts on valid books.
    proved require if books.are_valid(before) and checks.have_passed() and starts_valid {
      books.are_valid(after)
    }

    // No guard here refuses a change that keeps them valid, so none refuses a mutation.
    proved require if books.are_valid(before)
        and books.are_valid(after)
        and audit.rows_stay(before, after) {
      are_linked and are_held and are_graded and follow_grades and are_paid and starts_valid
    }
  }
}
