// The first screen, which has the returns that are waiting, by what they're waiting for.
import icons { Icon }
import router
import widgets/relative_time { RelativeTime }
import ../../share/returning { Stage, reference }
import ../../src/account
import ../../src/desk { Card, Lane }
import ./layout { Shell }
import ./words { dollars }

view DeskScreen() at "/" in Shell {
  live me = await Server.account.me()
  live lanes = await Server.desk.lanes()

  fn find_order(search: Text) { router.push("/orders?search={search}") }

  <header>
    <hgroup>
      <h1>"Desk"</h1>
      <p>
        match @lanes.sum(lane => lane.yours) {
          0 => "Nothing is waiting for you."
          1 => "1 return is waiting for you."
          else => "{@lanes.sum(lane => lane.yours)} returns are waiting for you."
        }
      </p>
    </hgroup>
    if @me.duties.has(:serve) {
      <form role="search" on.submit={find_order(form)}>
        <input
          type="search"
          name="search"
          aria-label="Find an order"
          placeholder="Find an order or a customer"
          size="28"
          data-never-store=""
        />
      </form>
      <a class="button primary" href="/orders/new"><Icon name={icons.plus}/>"Enter an order"</a>
    }
  </header>
  <div class="lanes">
    for lane in @lanes {
      <LaneView lane={lane} is_inspector={@me.duties.has(:inspect)}/>
    }
  </div>
}

table call_to_action(stage: Stage) -> Str {
  :to_inspect => "Grade"
  :appealed   => "Decide"
  else        => "Pay"
}

table when_empty(stage: Stage) -> Str {
  :to_inspect => "No goods are waiting to be graded."
  :appealed   => "No appeals are waiting to be heard."
  else        => "No refunds are waiting to be paid."
}

view LaneView(lane: Lane, is_inspector: Bool) {
  <div class="lane stack" id={lane.stage.name}>
    <h2 class="row">
      match lane.stage {
        :to_inspect => <Icon name={icons.scan_search}/>
        :appealed => <Icon name={icons.scale}/>
        else => <Icon name={icons.banknote}/>
      }
      {lane.stage.label}
      <span class="end muted count">"{lane.total}"</span>
    </h2>
    if lane.cards.is_empty() { <p class="muted">{when_empty(lane.stage)}</p> }
    for card in lane.cards key card.row.number {
      <CardView card={card} is_inspector={is_inspector}/>
    }
    if lane.total > lane.cards.size {
      <a href="/returns?filter=stage:{lane.stage.name}&sort=reference">"See all {lane.total}"</a>
    }
  </div>
}

view CardView(card: Card, is_inspector: Bool) {
  live row = card.row

  <a class="card ticket" href="/returns/{@row.number}">
    <div class="ticket-title">
      <strong>{@row.goods}</strong>
      <span class="number">
        if @row.stage is :to_pay and @row.due is some(due) {
          {dollars(due)} <small class="muted">" due"</small>
        } else {
          <small class="muted">"worth "</small> {dollars(@row.value)}
        }
      </span>
    </div>
    <small class="muted">
      "{reference(@row.number)} · {@row.customer else "Order {@row.order_number}"}"
    </small>
    <div class="row">
      <small class="muted">"Opened " <RelativeTime at={@row.opened} is_past={true}/></small>
      if card.is_yours {
        <span class="end badge primary">
          {call_to_action(@row.stage)}<Icon name={icons.arrow_right}/>
        </span>
      } else if card.is_barred {
        <span class="end badge">"For another inspector"</span>
      } else if is_inspector and @row.stage is :appealed {
        <span class="end badge">"You graded this"</span>
      }
    </div>
  </a>
}
