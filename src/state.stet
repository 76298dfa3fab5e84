// What the server saves, and the rules that it follows. Rows are held in memory, and each change is
// synced to a log on disk before the reply is sent.
import server/members
import server/private_rows { Private }
import server/saved_state
import server/store
import ./audit
import ./books
import ./order_numbers { number_key }
import ./order_rules
import ./people_rules
import ./records { Order, Return, SavedCustomer, Stamp }
import ./return_rules
import ./roles { Role }

// A form shows the message that follows each `where`.
pub type UserName = Text
  where not it.is_blank() and it.char_count() <= 100, "Enter a name of up to 100 characters."

pub data OrderIndexes { number: store.Index<Text> }

// State.rules keeps new numbers apart. A unique index would also refuse to start on saved orders
// that share a key, and those can't be removed.
pub OrderIndexes is store.Indexes<Text, Order> {
  fn add_keys(edit self, _id: Text, order: Order) { @number.add(number_key(order.sale.number)) }
}

pub data ReturnIndexes {
  stage: store.Index<Text>,
  bar: store.Index<(Text, Text)>,  // those that were appealed and canceled, by order and grader
}

pub ReturnIndexes is store.Indexes<Int, Return> {
  fn add_keys(edit self, _number: Int, saved: Return) {
    @stage.add(saved.stage().name)
    if saved.canceled is not none
        and saved.appeal is not none
        and saved.inspection is some(appealed) {
      @bar.add((saved.order_id, appealed.by.user_id))
    }
  }
}

pub type Returns = store.Table<Int, Return, store.InMemory, ReturnIndexes>
pub type Orders = store.Table<Text, Order, store.InMemory, OrderIndexes>

pub type State {
  // By user id. Show these to others, and not email addresses.
  pub names: store.Table<Text, UserName> = store.Table(),
  pub orders: Orders = store.Table(),    // by id
  pub returns: Returns = store.Table(),  // by number

  // By order id. These are private, so that an inspector grades the goods and not the customer.
  pub customers: store.Table<Text, Private<SavedCustomer>> = store.Table(),

  // Who last sent each invitation that's waiting, by the invitee's id. Early releases saved none.
  pub inviters: store.Table<Text, Text> = store.Table(),
}

pub State is store.Tables

pub const database = saved_state.Database<State>.new()

// Users sign in with an email address that they've shown is theirs. Their session is in a cookie.
pub const store_options: saved_state.Options = saved_state.Options {
  members: members.Options {
    token_transport: :cookie,
    names: :confirmed_emails,
    // This lets a manager who leaves be removed by another.
    top_role: Role.manager.rank(),
  },
}

pub State is saved_state.Stored {
  keeps_members = true
  keeps_jobs = true
  staff_role = Role.manager.rank()  // The lowest rank for an export that takes `Staff`.

  // This runs after every change, whichever mutation, job or sign-up made it. If a rule is broken,
  // nothing is saved. Each `keeps_rule` is also proved for every mutation.
  fn rules(before: State, after: State, edit tx: saved_state.Tx) {
    // A new table won't compile until it's listed here, as a reminder to give it rules.
    State { names: _, orders: _, returns: _, customers: _, inviters: _ } = after

    rules_of_people(before, after, edit tx)
    rules_of_orders(before, after, edit tx)
    rules_of_returns(before, after, edit tx)

    // Every change keeps the books valid by itself, with no help from the guards below.
    if not tx.skips_proof {
      proved require if books.are_valid(before) {
        books.are_valid(after) and audit.rows_stay(before, after)
      }
    }
  }

  // A release also tests this on the rows that it starts with.
  fn invariants(before: State, after: State, edit checks: saved_state.Checks) {
    adds_up =
      after.orders.all_new_values(before.orders, order => books.unaccounted(order), it => it == 0)
    kept_adds_up =
      checks.keeps_rule("the refunds and the money kept add up to what was paid", adds_up)
    proved require kept_adds_up

    kept_lines = checks.keeps_rule(
      "an order's items and what was paid match its lines",
      after.orders.all_new_values(before.orders, books.matches_its_sale, it => it),
    )
    proved require kept_lines

    kept_hearings = checks.keeps_rule(
      "nobody hears an appeal against their own grades",
      return_rules.appeals_go_to_another(before, after),
    )
    proved require kept_hearings

    are_linked = audit.are_linked(before, after)
    checks.guard_rule(
      "a return's order exists, and an order names only its own returns",
      are_linked,
    )

    are_held = audit.all_returns(before, after, books.holds_its_items)
    checks.guard_rule("a return holds just its items, until it's canceled", are_held)

    are_graded = after.returns.all_new_values(before.returns, books.grades_fit, it => it)
    checks.guard_rule("a return's grades fit its items", are_graded)

    follow_grades = audit.all_returns(before, after, books.refunds_follow_grades)
      and after.orders.all_new_values(before.orders, books.kept_items_are_untouched, it => it)
    checks.guard_rule("an item is refunded as it was graded, or a top-up is due", follow_grades)

    are_paid = audit.all_returns(before, after, books.payments_match_payout)
    checks.guard_rule(
      "a return has just the payments that its payout and grades call for",
      are_paid,
    )

    // A proof can't tell that the guards above see every row at a start, so this walks them all.
    starts_valid = before.orders.size() > 0 or audit.all_rows_pass(after)
    checks.guard_rule("the books start out valid", starts_valid)

    // A server only starts on valid books.
    proved require if books.are_valid(before) and checks.have_passed() and starts_valid {
      books.are_valid(after)
    }

    // No guard here refuses a change that keeps them valid, so none refuses a mutation.
    proved require if books.are_valid(before)
        and books.are_valid(after)
        and audit.rows_stay(before, after) {
      are_linked and are_held and are_graded and follow_grades and are_paid and starts_valid
    }
  }
}

// ## The rules of a change
// Each rule is named here. Its condition is in people_rules, order_rules or return_rules.

fn rules_of_people(before: State, after: State, edit tx: saved_state.Tx) {
  may_name = people_rules.names_are_set_by_owner_or_manager(before, after, tx)
  tx.guard_rule("only a manager can set someone else's name", may_name)

  are_backed = people_rules.inviters_are_in_post(after, tx)
  tx.guard_rule("an invitation only waits while its sender is a manager in post", are_backed)
}

fn rules_of_orders(before: State, after: State, edit tx: saved_state.Tx) {
  only_agents = order_rules.are_changed_by_agents(before, after, tx)
  kept_roles = tx.keeps_rule("only an agent or a manager changes an order", only_agents)
  proved require kept_roles

  has_own_number = order_rules.new_numbers_are_unique(before, after)
  kept_numbers = tx.keeps_rule("an order number is entered once", has_own_number)
  proved require kept_numbers

  same_prices = order_rules.prices_stay(before, after)
  kept_prices =
    tx.keeps_rule("an order is never removed, or repriced while it has returns", same_prices)
  proved require kept_prices

  only_added = order_rules.payments_stay(before, after, tx.user_id)
  kept_payments = tx.keeps_rule("a payment is itemized and signed, and never rewritten", only_added)
  proved require kept_payments

  refunded_once = order_rules.refunded_items_stay(before, after)
  kept_refunds = tx.keeps_rule("no item is refunded twice", refunded_once)
  proved require kept_refunds

  held_once = return_rules.new_returns_hold_their_items(before, after)
    and order_rules.items_stay_held(before, after)
  kept_items = tx.keeps_rule("an item is in one return at a time", held_once)
  proved require kept_items
}

fn rules_of_returns(before: State, after: State, edit tx: saved_state.Tx) {
  fit_prices = return_rules.deductions_fit_prices(before, after)
  kept_deductions = tx.keeps_rule("a deduction is never more than its item's price", fit_prices)
  proved require kept_deductions

  // These two aren't invariants, since an earlier release's decisions stand. Those could take
  // Faulty away, or find a fault and leave no top-up.
  no_worse = return_rules.appeals_worsen_nothing(before, after)
  kept_appeals = tx.keeps_rule("an appeal never raises a deduction, or takes Faulty away", no_worse)
  proved require kept_appeals

  topped_up = return_rules.won_appeals_are_topped_up(before, after)
  kept_top_ups = tx.keeps_rule(
    "a decision after payment leaves a top-up due just when the appeal is won",
    topped_up,
  )
  proved require kept_top_ups

  same_history = return_rules.history_stays(before, after)
  kept_history = tx.keeps_rule("a return's history is never rewritten", same_history)
  proved require kept_history

  are_signed = return_rules.steps_are_signed(before, after, tx)
  kept_signatures =
    tx.keeps_rule("each step is signed by whoever took it, and their role allows it", are_signed)
  proved require kept_signatures

  // This isn't an invariant, since a grade or a decision that came before the bar stands.
  not_barred = return_rules.bars_are_kept(before, after)
  kept_bars = tx.keeps_rule(
    "nobody grades an order's goods once an appeal against them has been canceled",
    not_barred,
  )
  proved require kept_bars

  as_graded = order_rules.payments_follow_grades(before, after)
  kept_grades = tx.keeps_rule("an item is only refunded as it was graded", as_graded)
  proved require kept_grades
}
