// The screens that enter an order and correct one.
import drafts
import editing { Draft }
import icons { Icon }
import locale
import router
import ../../share/pricing { Money, Promotion, discount_on }
import ../../share/sale { Line, Sale }
import ../../src/orders { OrderEntry }
import ./layout { Field, Shell }
import ./slip { SlipLine }
import ./words { dollars, terms }

view NewOrderScreen() at "/orders/new" in Shell {
  var today = locale.local_date(Clock.now())
  var draft = Draft<OrderEntry>.blank().preset((edit entry) => {
    if @today is some(date) { entry.sale.bought_on.set(date) }
    entry.sale.lines.add().id.set(1)
  })

  <title>"Enter an order"</title>
  <hgroup>
    <h1>"Enter an order"</h1>
    <p>"Copy the whole receipt, including what the customer is keeping."</p>
  </hgroup>
  <form
    class="two-columns"
    edits={edit @draft}
    key={1}
    on.submit={
      id = await Server.orders.enter(form)
      form.reset()
      router.push("/orders/{id}")
    }
  >
    <div class="stack">
      <drafts.Autosave name="order"/>
      <OrderFields entry={edit @draft}/>
    </div>
    <Receipt sale={@draft.sale}><button class="primary">"Save the order"</button></Receipt>
  </form>
}

view CorrectOrderScreen(id: Text) at "/orders/{id}/correct" in Shell {
  live order = await Server.orders.one(id)
  var draft = Draft.of(@order.entry)

  <title>"Correct an order"</title>
  <h1>"Correct order {@order.entry.sale.number}"</h1>
  <form
    class="two-columns"
    edits={edit @draft}
    key={id}
    on.submit={
      await Server.orders.correct(id, form)
      router.push("/orders/{id}")
    }
  >
    <div class="stack">
      <drafts.Autosave name="correction"/>
      <OrderFields entry={edit @draft}/>
    </div>
    <Receipt sale={@draft.sale}>
      <button class="primary">"Save the order"</button>
      <button
        type="button"
        on.click={
          form.reset()
          router.push("/orders/{id}")
        }
      >
        "Cancel"
      </button>
    </Receipt>
  </form>
}

view OrderFields(edit entry: Draft<OrderEntry>) {
  <div class="stack">
    <div class="field-pairs">
      <Field label="Order number" value={edit @entry.sale.number} required autofocus/>
      <Field label="Bought on" type="date" value={edit @entry.sale.bought_on} required/>
      <Field label="Customer" value={edit @entry.customer.name} required autocomplete="off"/>
      <Field
        label="Email or phone (optional)"
        value={edit @entry.customer.contact}
        autocomplete="off"
      />
    </div>
    <section class="stack">
      <h2>"Items"</h2>
      for i, line in @entry.sale.lines {
        <LineFields
          line={edit @entry.sale.lines[i]}
          number={i + 1}
          on.remove={_ = @entry.sale.lines.remove(i)}
        />
      }
      <div>
        <button type="button" on.click={@entry.sale.lines.add().id.set(Random.below(1 << 50))}>
          <Icon name={icons.plus}/>"Add an item"
        </button>
      </div>
    </section>
    <PromotionFields sale={edit @entry.sale}/>
  </div>
}

view LineFields(edit line: Draft<Line>, number: Int, on.remove) {
  <div class="line-fields">
    <Field
      label="Item"
      aria-label="Item {number}"
      value={edit @line.name}
      required
      autofocus={number > 1 and @line.name.text() == ""}
    />
    <Field
      label="Price each ($)"
      aria-label="Price of item {number}"
      inputmode="decimal"
      value={edit @line.price}
      required
    />
    <Field
      label="Quantity"
      aria-label="Quantity of item {number}"
      inputmode="numeric"
      value={edit @line.quantity}
      required
    />
    <button
      type="button"
      class="ghost icon"
      aria-label="Remove item {number}"
      on.click={on.remove()}
    >
      <Icon name={icons.x}/>
    </button>
  </div>
}

view PromotionFields(edit sale: Draft<Sale>) {
  live recent = Server.orders.recent_promotions()

  <section class="stack">
    <h2>"Promotion"</h2>
    <label>
      <input type="checkbox" role="switch" checked={edit @sale.promotion}/>
      "The order had a promotion"
    </label>
    if @sale.promotion.is_on() {
      <div class="field-pairs">
        <Field
          label="Money off ($)"
          inputmode="decimal"
          value={edit @sale.promotion.discount}
          required
        />
        <Field
          label="On orders above ($)"
          inputmode="decimal"
          value={edit @sale.promotion.threshold}
          required
        />
      </div>
    }
    if @recent is some(recent) and not recent.is_empty() {
      <div class="row">
        <span class="muted">"Used lately:"</span>
        for i, promotion in recent key i {
          <button type="button" class="small" on.click={@sale.promotion.set(promotion)}>
            {terms(promotion)}
          </button>
        }
      </div>
    }
  </section>
}

// Adds up what has been typed so far, for the agent to compare with the customer's receipt.
view Receipt(sale: Draft<Sale>, children: view()) {
  live goods =
    sale.lines.sum(line => Money(line.price.value() else 0) * (line.quantity.value() else 0))
  live promotion: Promotion? = sale.promotion.value()
  live discount = discount_on(@goods, @promotion)

  <aside class="card stack summary">
    <h2>"Receipt"</h2>
    <dl class="slip">
      <SlipLine label="Items" amount={@goods}/>
      if @promotion is some(promotion) {
        hint = if @discount > 0 {
          terms(promotion)
        } else {
          "Not earned: the items aren't above {dollars(promotion.threshold)}"
        }
        <SlipLine label="Promotion" amount={-@discount} hint={hint}/>
      }
      <SlipLine label="Paid" amount={@goods - @discount} class="total"/>
    </dl>
    <p class="muted">
      "Check this against the customer's receipt. Every refund is worked out from it."
    </p>
    children()
  </aside>
}
