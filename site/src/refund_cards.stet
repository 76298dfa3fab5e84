// A return's money: what has been paid, and what's due or expected.
import calls
import icons { Icon }
import locale
import widgets/dialog
import widgets/toasts
import ../../share/grading { Grade }
import ../../share/pricing { Money }
import ../../share/refund { Refund, quote }
import ../../share/returning { ReturnedItem }
import ../../src/payments
import ../../src/return_details { ReturnDetails, ShownPayment }
import ./payment_kinds { PaymentKind, next_kind, paid }
import ./statement { IfFaultyNote, OtherReturnsNote, Repricing, Statement }
import ./words { dollars }

pub view RefundCards(details: ReturnDetails) {
  if details.stage is :to_inspect { <EstimateCard details={details}/> }
  if details.stage is :canceled {
    <p class="alert">"This return was canceled, so nothing is refunded for it."</p>
  }
  if details.due is some(refund) { <DueCard details={details} refund={refund}/> }
  for kind in PaymentKind.all {
    if paid(details, kind) is some(payment) {
      <PaidCard kind={kind} payment={payment} items={details.items}/>
    }
  }
}

// `due` is what's still to be paid, by the grades that are saved or those that are being typed.
pub view ReturnRepricing(details: ReturnDetails, due: Refund?) {
  live shown = payment_to_reprice(details, due)

  <Repricing
    kind={@shown.0}
    refund={@shown.1}
    order_items={details.order_items}
    promotion={details.promotion}
  />
}

// That's the refund, whether it's paid, due or estimated. But a top-up that counts more faulty
// goods has repriced the order afresh, so it takes the refund's place.
fn payment_to_reprice(details: ReturnDetails, due: Refund?) -> (PaymentKind, Refund) {
  first = paid(details, :refund) else return (:refund, due else estimate(details))
  if (paid(details, :top_up)?.refund else due) is some(top_up)
      and top_up.after.faulty > top_up.before.faulty
      and details.promotion is not none {
    return (:top_up, top_up)
  }

  (:refund, first.refund)
}

// The refund that's expected before grading, which assumes that the goods are As new.
fn estimate(details: ReturnDetails) -> Refund {
  as_new = details.items.map(item => Grade { position: item.position })
  quote(details.order_items, details.promotion, as_new)
}

view EstimateCard(details: ReturnDetails) {
  live refund = estimate(details)

  <aside class="card stack">
    <h2>"Expected refund"</h2>
    <Statement class="estimate" kind={:refund} refund={@refund} items={details.items} grades={[]}/>
    <IfFaultyNote
      estimate={@refund}
      items={details.items}
      order_items={details.order_items}
      promotion={details.promotion}
    />
    <p class="muted">"An inspector still has to grade the goods, and may deduct for damage."</p>
    <OtherReturnsNote order_items={details.order_items} number={details.number}/>
  </aside>
}

view PaidCard(kind: PaymentKind, payment: ShownPayment, items: [ReturnedItem]) {
  <aside class="card stack paid">
    <hgroup>
      <h2 class="row"><Icon name={icons.circle_check}/>{kind.paid_title}</h2>
      <p>"Recorded by {payment.by.name} on {locale.moment_date(payment.by.at)}"</p>
    </hgroup>
    <Statement kind={kind} refund={payment.refund} items={items} grades={payment.grades}/>
  </aside>
}

view DueCard(details: ReturnDetails, refund: Refund) {
  live kind = next_kind(details)
  live decision = calls.deciding_on(refund)

  action record() {
    skip if running

    is_sure = await confirm_payment(refund.amount())
    if not is_sure { return }
    await Server.payments.record(details.number, @decision.seen)
    toasts.show("It's in the ledger.", kind: :success)
  }

  <aside class="card stack">
    <h2>{@kind.due_title}</h2>
    <Statement
      class="due"
      kind={@kind}
      refund={refund}
      items={details.items}
      grades={details.grades}
    />
    <OtherReturnsNote order_items={details.order_items} number={details.number}/>
    if details.is_listed {
      <p class="more-due unprinted">
        "More is due on this order."
        // An inspector can't open the order.
        if details.steps.has(:pay) {
          " " <a href="/orders/{details.order_id}">"See all that's due"</a>
        }
      </p>
    }
    if details.steps.has(:pay) {
      if refund.amount() <= 0 and details.steps.has(:cancel) {
        <p class="alert warning unprinted">
          if details.may_change {
            "These goods bring no refund so far. But an appeal or another return is waiting on this order, so canceling this one could still cost the customer money."
          } else {
            "The customer would do better to keep these goods. Ask them first, and cancel the return if they want them back."
          }
        </p>
      }
      if details.stage is :appealed {
        <p class="muted unprinted">
          "This needn't wait for the appeal. If that succeeds, a top-up will be due."
        </p>
      }
      <button class="primary unprinted" on.click={record()}>
        {payment_label(refund.amount())}
      </button>
    }
  </aside>
}

pub fn confirm_payment(amount: Money) -> Bool {
  await dialog.confirm(
    "{payment_label(amount)}?",
    detail: "This can't be undone. It only records the money, so put it through the till as well.",
    accept: "Record it",
  )
}

pub fn payment_label(amount: Money) -> Text {
  if amount == 0 { return "Settle with no refund" }
  if amount > 0 {
    "Record a refund of {dollars(amount)}"
  } else {
    "Record a repayment of {dollars(-amount)}"
  }
}
