// One order: its items, and where its money is.
import icons { Icon }
import locale
import ../../src/orders { OrderDetails }
import ./due_list { DueList }
import ./layout { Shell }
import ./slip { SlipLine }
import ./words { dollars, faulty_goods, terms }
import ./new_return { NewReturnForm }

view OrderScreen(id: Text) at "/orders/{id}" in Shell {
  live order = await Server.orders.one(id)
  live sale = @order.entry.sale
  live customer = @order.entry.customer

  <title>"Order {@sale.number}"</title>
  <header>
    <hgroup>
      <h1>"Order {@sale.number}"</h1>
      <p>
        {@customer.name}
        if not @customer.contact.is_blank() { " · {@customer.contact}" }
        " · Bought {locale.date(@sale.bought_on)} · Entered by {@order.entered.name}"
      </p>
    </hgroup>
    if @order.may_correct {
      <a class="button" href="/orders/{id}/correct"><Icon name={icons.pencil}/>"Correct"</a>
    }
  </header>
  <Balance order={@order}/>
  <DueList order_id={id} due={@order.due} warning={@order.warning}/>

  // A correction moves the items, so it starts the form afresh.
  <NewReturnForm order={@order} key={@order.entered.at.ms()}>
    <aside class="card stack"><Receipt order={@order}/></aside>
  </NewReturnForm>
}

view Balance(order: OrderDetails) {
  live standing = order.standing

  <dl class="stats equation">
    <div><dt>"Paid"</dt><dd>{dollars(@standing.paid)}</dd></div>
    <div><dt>"Refunded"</dt><dd>{dollars(order.refunded)}</dd></div>
    <div>
      <dt>"Kept by the shop"</dt>
      <dd>{dollars(@standing.money_kept())}</dd>
      if @standing.deductions > 0 or @standing.absorbed() > 0 {
        <dd>
          "{dollars(@standing.repriced())} for goods"
          if @standing.deductions > 0 { " + {dollars(@standing.deductions)} for damage" }
          if @standing.absorbed() > 0 { " − {dollars(@standing.absorbed())} absorbed" }
        </dd>
      }
      if order.entry.sale.promotion is not none and @standing.faulty > 0 {
        <dd>
          "{dollars(@standing.goods)} of goods are kept, and {faulty_goods(@standing.faulty)}"
        </dd>
      }
    </div>
  </dl>
}

view Receipt(order: OrderDetails) {
  live bought = order.items.sum(item => item.price)

  <h2>"Receipt"</h2>
  <dl class="slip" id="receipt">
    <SlipLine label={order.items.size.with_noun("item", "items")} amount={@bought}/>
    if order.entry.sale.promotion is some(promotion) {
      <SlipLine label="Promotion" amount={order.standing.paid - @bought} hint={terms(promotion)}/>
    }
    <SlipLine label="Paid" amount={order.standing.paid} class="total"/>
  </dl>
}
