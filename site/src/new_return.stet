// Choosing the items that are coming back, with an estimate that follows each tick.
import calls
import router
import ../../share/grading { Grade }
import ../../share/refund { Item, Refund, quote }
import ../../share/returning { Reason, ReturnedItem, reference }
import ../../src/orders { OrderDetails }
import ../../src/returns
import ./statement { IfFaultyNote, OtherReturnsNote, Repricing, Statement }
import ./words { dollars }

// `children` goes under the items.
pub view NewReturnForm(order: OrderDetails, children: view()) {
  var positions = List<Int>()
  live decision = calls.deciding_on(order.entry.sale)
  live chosen = @positions.sorted().filter_map(position => {
    order.items.get(position)
      .map(item => ReturnedItem { position, name: item.name, price: item.price })
  })

  // Another agent may return an item after it has been ticked here.
  live taken = @chosen.filter_map(item => {
    order.items[item.position].return_number.map(number => (item, number))
  })

  live estimate: Refund? = if @chosen.is_empty() or not @taken.is_empty() {
    none
  } else {
    quote(order.items, order.entry.sale.promotion, @positions.map(position => Grade { position }))
  }

  <form
    class="two-columns"
    on.submit={
      number = await Server.returns.open(order.id, @decision.seen, @positions, form)
      form.reset()
      @positions = []
      router.push("/returns/{number}")
    }
  >
    <div class="stack">
      <section class="stack">
        <h2>"Items"</h2>
        <ul class="list items">
          for position, item in order.items key position {
            <ItemRow
              item={item}
              position={position}
              is_chosen={@positions.has(position)}
              on.choose={
                @positions.retain(other => other != position)
                if value { @positions.push(position) }
              }
            />
          }
        </ul>
      </section>
      if @estimate is some(estimate) {
        <Repricing
          kind={:refund}
          refund={estimate}
          order_items={order.items}
          promotion={order.entry.sale.promotion}
        />
      }
    </div>
    <div class="stack">
      <aside class="card stack">
        <h2>"New return"</h2>
        if not @chosen.is_empty() {
          if @estimate is some(estimate) {
            <Statement
              class="estimate"
              kind={:refund}
              refund={estimate}
              items={@chosen}
              grades={[]}
            />
            <p class="muted">"That's before any deduction for damage."</p>
            <IfFaultyNote
              estimate={estimate}
              items={@chosen}
              order_items={order.items}
              promotion={order.entry.sale.promotion}
            />
            <OtherReturnsNote order_items={order.items}/>
          } else {
            <TakenNotice taken={@taken}/>
          }
          <ReasonFields/>
          <button class="primary">"Open the return"</button>
        } else if order.items.any(item => item.return_number is none) {
          <p class="muted">
            "Tick the items that are coming back, to see what they'd be refunded."
          </p>
        } else {
          <p class="muted">"Every item has already been sent back."</p>
        }
      </aside>
      children()
    </div>
  </form>
}

view ItemRow(item: Item, position: Int, is_chosen: Bool, on.choose: Bool) {
  <li>
    <label>
      // If another agent has just taken a ticked item, it can still be unticked.
      <input
        type="checkbox"
        aria-label="Return item {position + 1}, {item.name}"
        checked={is_chosen}
        disabled={item.return_number is not none and not is_chosen}
        on.change={on.choose(checked)}
      />
      if item.is_faulty { "{item.name} (faulty)" } else { {item.name} }
    </label>
    if item.return_number is some(number) {
      <a class="badge" class.success={item.is_refunded} href="/returns/{number}">
        if item.is_refunded { "Refunded in {reference(number)}" } else { "In {reference(number)}" }
      </a>
    }
    <span class="number">{dollars(item.price)}</span>
  </li>
}

// `taken` has each ticked item that's in a return, with that return's number.
view TakenNotice(taken: [(ReturnedItem, Int)]) {
  <div class="alert warning" id="taken" role="status">
    <div>
      for (item, number) in taken key item.position {
        <p>
          "“{item.name}” is already in return {reference(number)}. Untick it to see an estimate."
        </p>
      }
    </div>
  </div>
}

view ReasonFields() {
  <label>
    "Reason"
    <select name="reason">
      for reason in Reason.all { <option value={reason.name}>{reason.label}</option> }
    </select>
  </label>
  <div class="unprinted">
    <label>"Note for the inspector (optional)" <textarea name="note"></textarea></label>
  </div>
}
