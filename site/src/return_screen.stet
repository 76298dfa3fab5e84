// One return: its goods, its refund and its history.
import calls
import icons { Icon }
import widgets/dialog
import ../../share/returning { Stake, reference }
import ../../src/return_details { ReturnDetails }
import ../../src/returns
import ./appeal_form { AppealButton, AppealNotice, CanceledAppeals }
import ./badges { ConditionBadge, StageBadge }
import ./grading_form { GradingForm }
import ./history { History }
import ./layout { Shell }
import ./refund_cards { RefundCards, ReturnRepricing }
import ./words { dollars }

view ReturnScreen(number: Int) at "/returns/{number}" in Shell {
  live details = await Server.return_details.one(number)

  <title>"Return {reference(number)}"</title>
  <Heading details={@details}/>
  <AppealNotice details={@details}/>
  <CanceledAppeals details={@details}/>
  if @details.steps.has(:grade) and not @details.note.is_blank() {
    <p class="alert unprinted">"{@details.opened.name} notes: “{@details.note}”"</p>
  }
  if @details.steps.has(:grade) or @details.steps.has(:decide) {
    <GradingForm details={@details} key={@details.stage}>
      <History details={@details}/>
    </GradingForm>
    <AsSaved details={@details} class="printed-only"/>
  } else {
    <AsSaved details={@details}/>
  }
}

// What an agent sees, and what everyone prints. Behind a grading form it's a hidden second copy, so
// nothing in it has an id.
view AsSaved(details: ReturnDetails, ...div) {
  <div class="two-columns" ...>
    <div class="stack"><Goods details={details}/><Background details={details}/></div>
    <div class="stack first-when-narrow"><RefundCards details={details}/></div>
  </div>
}

view Heading(details: ReturnDetails) {
  live decision = calls.deciding_on(Stake { stage: details.stage, due: details.due })

  action cancel() {
    skip if running

    is_sure = await dialog.confirm(
      "Cancel return {reference(details.number)}?",
      detail: "Nothing is refunded, and the goods go back to the customer.",
      accept: "Cancel it",
      decline: "Keep it",
      is_destructive: true,
    )
    if is_sure { await Server.returns.cancel(details.number, @decision.seen) }
  }

  <header>
    <hgroup>
      <h1 class="row">"Return {reference(details.number)}" <StageBadge stage={details.stage}/></h1>
      <p>
        if details.customer is some(customer) {
          <a href="/orders/{details.order_id}">"Order {details.order_number}"</a>
          " · {customer.name}"
        } else {
          "Order {details.order_number}"
        }
        " · {details.reason.label}"
      </p>
    </hgroup>
    <div class="row unprinted">
      <button class="ghost" on.click={Window.print()}><Icon name={icons.printer}/>"Print"</button>
      if details.steps.has(:cancel) {
        <button class="ghost" on.click={cancel()}>
          <Icon name={icons.undo_2}/>"Cancel the return"
        </button>
      }
      if details.steps.has(:appeal) { <AppealButton details={details}/> }
    </div>
  </header>
}

view Goods(details: ReturnDetails) {
  <section class="stack">
    <h2>"Goods"</h2>
    <ul class="list items">
      for i, item in details.items {
        grade = details.grades.get(i)
        <li>
          <div>
            {item.name}
            if grade is some(given) and not given.note.is_blank() { <small>{given.note}</small> }
          </div>
          if grade is some(given) { <ConditionBadge condition={given.condition}/> }
          <span class="number">{dollars(item.price)}</span>
        </li>
      }
    </ul>
  </section>
}

view Background(details: ReturnDetails) {
  if details.stage != :canceled {
    <ReturnRepricing details={details} due={details.due}/>
  }
  <History details={details}/>
}
