// One order: its items, and where its money is.
import icons { Icon }
import locale
import ../../src/orders { OrderDetails }
import ./layout { Shell }
import ./slip { SlipLine }
import ./words { dollars, terms }

view OrderScreen(id: Text) at "/orders/{id}" in Shell {
  live order = await Server.orders.one(id)
  live sale = @order.entry.sale
  live customer = @order.entry.customer

  <title>"Order {@sale.number}"</title>
  <header>
    <hgroup>
      <h1>"Order {@sale.number}"</h1>
      <p>
        {@customer.name}
        if not @customer.contact.is_blank() { " · {@customer.contact}" }
        " · Bought {locale.date(@sale.bought_on)} · Entered by {@order.entered.name}"
      </p>
    </hgroup>
    <a class="button" href="/orders/{id}/correct"><Icon name={icons.pencil}/>"Correct"</a>
  </header>
  <div class="two-columns">
    <ul class="list">
      for position, item in @order.items key position {
        <li><div>{item.name}</div>{dollars(item.price)}</li>
      }
    </ul>
    <aside class="card stack summary"><Receipt order={@order}/></aside>
  </div>
}

view Receipt(order: OrderDetails) {
  live bought = order.items.sum(item => item.price)

  <h2>"Receipt"</h2>
  <dl class="slip" id="receipt">
    <SlipLine label={order.items.size.with_noun("item", "items")} amount={@bought}/>
    if order.entry.sale.promotion is some(promotion) {
      <SlipLine label="Promotion" amount={order.standing.paid - @bought} hint={terms(promotion)}/>
    }
    <SlipLine label="Paid" amount={order.standing.paid} class="total"/>
  </dl>
}
