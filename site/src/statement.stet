// An itemized refund, and the repricing behind it.
import locale
import ../../share/grading { Grade }
import ../../share/pricing { Money, Promotion, discount_on }
import ../../share/refund { Item, Items, Refund, Standing, quote }
import ../../share/returning { ReturnedItem, reference }
import ./payment_kinds { PaymentKind }
import ./slip { SlipLine, TotalLine }
import ./words { dollars, faulty_goods, terms }

// `grades` are in the same order as `items`, and there are none before the inspection.
pub view Statement(
  kind: PaymentKind,
  refund: Refund,
  items: [ReturnedItem],
  grades: [Grade],
  ...dl,
) {
  <dl class="slip" ...>
    match kind {
      :refund => <RefundLines refund={refund} items={items} grades={grades}/>
      :top_up => <TopUpLines refund={refund} items={items} grades={grades}/>
    }
    <LastLines refund={refund}/>
  </dl>
}

view RefundLines(refund: Refund, items: [ReturnedItem], grades: [Grade]) {
  for i, item in items {
    <SlipLine label={item.name} amount={item.price} hint={fault_mark(grades.get(i)) else ""}/>
  }
  <PromotionLines refund={refund}/>
  for i, item in items {
    if grades.get(i) is some(grade) and grade.deduction > 0 {
      <SlipLine
        label="{grade.condition.label}: {item.name}"
        amount={-grade.deduction}
        hint={grade.note}
      />
    }
  }
}

// What's added to a refund that was paid before its appeal was decided.
view TopUpLines(refund: Refund, items: [ReturnedItem], grades: [Grade]) {
  for i, item in items {
    // Its price was in the first refund.
    if fault_mark(grades.get(i)) is some(mark) {
      <div><dt><span>{item.name}</span><small>{mark}</small></dt><dd>"–"</dd></div>
    }
  }
  if refund.deductions() != 0 {
    <SlipLine label="Deduction lowered on appeal" amount={-refund.deductions()}/>
  }
  <PromotionLines refund={refund}/>
}

// An earlier release's Faulty grades may have no note.
fn fault_mark(grade: Grade?) -> Text? {
  given = try grade
  if not given.is_faulty() { return none }
  if given.note.is_blank() { "Faulty" } else { "Faulty: {given.note}" }
}

view PromotionLines(refund: Refund) {
  live after = refund.after

  if refund.discount_lost() > 0 {
    <SlipLine
      label="Promotion lost"
      amount={-refund.discount_lost()}
      hint={
        if @after.faulty > 0 {
          "{kept_and_faulty(@after)} don't earn it"
        } else {
          "The {dollars(@after.goods)} that's kept doesn't earn it"
        }
      }
    />
  }
  if refund.discount_won() > 0 {
    <SlipLine
      label="Promotion won back"
      amount={refund.discount_won()}
      hint="{kept_and_faulty(@after)} earn it"
    />
  }
  if refund.discount_unused() > 0 {
    <SlipLine
      label="Promotion left unused"
      amount={-refund.discount_unused()}
      hint={
        if @after.goods > 0 {
          "The {dollars(@after.goods)} that's kept is too cheap to use it all"
        } else {
          "There's nothing left to take it off"
        }
      }
    />
  }
}

fn kept_and_faulty(standing: Standing) -> Text {
  "The {dollars(standing.goods)} kept and the {dollars(standing.faulty)} faulty"
}

view LastLines(refund: Refund) {
  if refund.absorbed() > 0 {
    <SlipLine
      label="Absorbed by the shop"
      amount={refund.absorbed()}
      hint="It never keeps more than was paid"
    />
  } else if refund.absorbed() < 0 {
    <SlipLine
      label="Absorbed earlier"
      amount={refund.absorbed()}
      hint="An earlier refund was too small to cover this"
    />
  }
  <TotalLine amount={refund.amount()}/>
}

// Goes under an estimate, which assumes that the goods are as new.
pub view IfFaultyNote(
  estimate: Refund,
  items: [ReturnedItem],
  order_items: Items,
  promotion: Promotion?,
) {
  live grades = items.map(item => Grade { position: item.position, condition: :faulty })
  live amount = quote(order_items, promotion, @grades).amount()

  if @amount > estimate.amount() {
    <p class="if-faulty">
      "If the inspector finds it all faulty, the refund is " <strong>{dollars(@amount)}</strong> "."
    </p>
  }
}

// Warns that a figure isn't final while the order has unpaid returns other than `number`.
pub view OtherReturnsNote(order_items: [Item], number: Int? = none) {
  live unpaid = order_items.filter(item => not item.is_refunded and item.return_number != number)
  live others =
    Map.of(@unpaid.filter_map(item => item.return_number), it => (it, reference(it))).values()

  if not @others.is_empty() {
    <p class="muted other-returns">
      "This counts the goods in {locale.list(@others)} as kept. Paying for those first may change this figure, but not the customer's total."
    </p>
  }
}

pub view Repricing(kind: PaymentKind, refund: Refund, order_items: [Item], promotion: Promotion?) {
  <section class="stack">
    <h2>"What the customer keeps"</h2>
    if promotion is some(offer) {
      <p class="verdict">{verdict(kind, refund, order_items, offer)}</p>
      <ThresholdBar refund={refund} promotion={offer}/>
    }
    <div class="before-after">
      <KeptGoods
        title={if kind is :top_up { "Before the top-up" } else { "Before this return" }}
        standing={refund.before}
        promotion={promotion}
        class="before"
      />
      <KeptGoods title="After it" standing={refund.after} promotion={promotion} class="after"/>
    </div>
  </section>
}

fn verdict(kind: PaymentKind, refund: Refund, order_items: [Item], promotion: Promotion) -> Text {
  (before, after) = (refund.before, refund.after)
  counted: Text = if after.faulty > 0 { kept_and_faulty(after) } else { "The kept items" }
  was_on_receipt = discount_on(order_items.sum(item => item.price), promotion) > 0
  match (before.earned() > 0, after.earned() > 0) {
    (true, true) => "{counted} still earn {terms(promotion)}."
    (false, true) => "{counted} win back the promotion of {terms(promotion)}."
    (true, false) => "This return breaks up the promotion of {terms(promotion)}, so the kept items go back to full price."
    (false, false) if kind is :top_up => "{counted} aren't enough for {terms(promotion)}."
    (false, false) if was_on_receipt =>
      "An earlier return lost the promotion of {terms(promotion)}."
    (false, false) => "The order never earned the promotion of {terms(promotion)}."
  }
}

view ThresholdBar(refund: Refund, promotion: Promotion) {
  live after = refund.after
  live whole: Money = max(max(refund.before.counted(), @after.counted()), promotion.threshold)

  // These are the goods that have stopped counting. A top-up has none, and counts more than before.
  live returned: Money = max(0, refund.before.counted() - @after.counted())

  kept = percent(@after.goods, @whole)
  mark = percent(promotion.threshold, @whole)

  <svg class="bar" aria-hidden="true">
    <rect class="track" y="22" height="18" width="100%"/>
    <rect class="kept" y="22" height="18" width="{kept}%"/>
    <rect class="faulty" y="22" height="18" x="{kept}%" width="{percent(@after.faulty, @whole)}%"/>
    <rect
      class="returned"
      y="22"
      height="18"
      x="{percent(@after.counted(), @whole)}%"
      width="{percent(@returned, @whole)}%"
    />
    <line x1="{mark}%" x2="{mark}%" y1="0" y2="46"/>
    <text x="{mark}%" y="13" class.low={mark < 50.0}>
      "Threshold {dollars(promotion.threshold)}"
    </text>
  </svg>
  <p class="legend">
    <span class="kept">"Kept {dollars(@after.goods)}"</span>
    if @after.faulty > 0 {
      <span class="faulty">"Faulty {dollars(@after.faulty)}"</span>
    }
    if @returned > 0 or @after.faulty == 0 {
      <span class="returned">"Returned {dollars(@returned)}"</span>
    }
  </p>
}

fn percent(part: Money, whole: Money) -> F64 {
  if whole == 0 { 0.0 } else { F64(part.units) * 100.0 / F64(whole.units) }
}

view KeptGoods(title: Str, standing: Standing, promotion: Promotion?, ...dl) {
  <div>
    <h3>{title}</h3>
    <dl class="slip" ...>
      <SlipLine label="Items" amount={standing.goods}/>
      <SlipLine
        label="Promotion"
        amount={-standing.discount}
        hint={if standing.unused > 0 { "{dollars(standing.unused)} is left unused" } else { "" }}
      />
      <SlipLine label="Price" amount={standing.repriced()} class="total"/>
    </dl>
    if promotion is not none and standing.faulty > 0 {
      <p class="muted counted">{faulty_goods(standing.faulty)}</p>
    }
  </div>
}
