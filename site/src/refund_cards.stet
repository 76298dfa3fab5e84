// A return's money: what has been paid, and what's due or expected.
import calls
import icons { Icon }
import locale
import widgets/dialog
import widgets/toasts
import ../../share/grading { Grade }
import ../../share/pricing { Money }
import ../../share/refund { Refund, quote }
import ../../src/payments
import ../../src/return_details { ReturnDetails }
import ./statement { IfFaultyNote, OtherReturnsNote, Repricing, Statement, TopUp }
import ./words { dollars }

// The refund for the goods themselves, as it was paid or else as it would be now.
fn main_refund(details: ReturnDetails) -> Refund {
  if details.payments.first() is some(payment) { return payment.refund }
  undamaged = details.items.map(item => Grade { position: item.position })
  details.due else quote(details.order_items, details.promotion, undamaged)
}

// `due` is what's still to be paid. A top-up that counts more faulty goods has repriced the order
// afresh, so it's shown in place of the refund.
pub view ReturnRepricing(details: ReturnDetails, due: Refund?) {
  live top_up = details.payments.get(1)?.refund else due

  if details.payments.is_empty() {
    <Repricing
      refund={due else main_refund(details)}
      order_items={details.order_items}
      promotion={details.promotion}
    />
  } else if details.promotion is not none
      and @top_up is some(refund)
      and refund.after.faulty > refund.before.faulty {
    <Repricing
      refund={refund}
      order_items={details.order_items}
      promotion={details.promotion}
      is_top_up={true}
    />
  } else {
    <Repricing
      refund={main_refund(details)}
      order_items={details.order_items}
      promotion={details.promotion}
    />
  }
}

pub view RefundCards(details: ReturnDetails) {
  if details.stage is :to_inspect {
    <aside class="card stack">
      <h2>"Expected refund"</h2>
      <Statement id="estimate" refund={main_refund(details)} items={details.items} grades={[]}/>
      <IfFaultyNote
        estimate={main_refund(details)}
        items={details.items}
        order_items={details.order_items}
        promotion={details.promotion}
      />
      <p class="muted">"An inspector still has to grade the goods, and may deduct for damage."</p>
      <OtherReturnsNote order_items={details.order_items} number={details.number}/>
    </aside>
  }
  if details.stage is :canceled {
    <p class="alert">"This return was canceled, so nothing is refunded for it."</p>
  }
  if details.due is some(refund) { <DueCard details={details} refund={refund}/> }
  for i, payment in details.payments key i {
    <aside class="card stack paid">
      <hgroup>
        <h2 class="row">
          <Icon name={icons.circle_check}/>
          if i == 0 { "Settled refund" } else { "Settled top-up" }
        </h2>
        <p>"Recorded by {payment.by.name} on {locale.moment_date(payment.by.at)}"</p>
      </hgroup>
      if i == 0 {
        <Statement refund={payment.refund} items={details.items} grades={payment.grades}/>
      } else {
        <TopUp refund={payment.refund} items={details.items} grades={payment.grades}/>
      }
    </aside>
  }
}

view DueCard(details: ReturnDetails, refund: Refund) {
  live decision = calls.deciding_on(refund)

  action record() {
    skip if running

    is_sure = await confirm_payment(refund.amount())
    if not is_sure { return }
    await Server.payments.record(details.number, @decision.seen)
    toasts.show("It's in the ledger.", kind: :success)
  }

  <aside class="card stack">
    if details.payments.is_empty() {
      <h2>"Refund as graded"</h2>
      <Statement id="due" refund={refund} items={details.items} grades={details.grades}/>
    } else {
      <h2>"Top-up due"</h2>
      <TopUp id="due" refund={refund} items={details.items} grades={details.grades}/>
    }
    <OtherReturnsNote order_items={details.order_items} number={details.number}/>
    if details.is_listed {
      <p id="more-due" class="unprinted">
        "More is due on this order."
        // An inspector can't open the order.
        if details.steps.has(:pay) {
          " " <a href="/orders/{details.order_id}">"See all that's due"</a>
        }
      </p>
    }
    if details.steps.has(:pay) {
      if refund.amount() <= 0 and details.steps.has(:cancel) {
        <p class="alert warning unprinted">
          if details.may_change {
            "These goods bring no refund so far. But an appeal or another return is waiting on this order, so canceling this one could still cost the customer money."
          } else {
            "The customer would do better to keep these goods. Ask them first, and cancel the return if they want them back."
          }
        </p>
      }
      if details.stage is :appealed {
        <p class="muted unprinted">
          "This needn't wait for the appeal. If that succeeds, a top-up will be due."
        </p>
      }
      <button class="primary unprinted" on.click={record()}>
        {payment_label(refund.amount())}
      </button>
    }
  </aside>
}

pub fn confirm_payment(amount: Money) -> Bool {
  await dialog.confirm(
    "{payment_label(amount)}?",
    detail: "This can't be undone. It only records the money, so put it through the till as well.",
    accept: "Record it",
  )
}

pub fn payment_label(amount: Money) -> Text {
  if amount == 0 { return "Settle with no refund" }
  if amount > 0 {
    "Record a refund of {dollars(amount)}"
  } else {
    "Record a repayment of {dollars(-amount)}"
  }
}
