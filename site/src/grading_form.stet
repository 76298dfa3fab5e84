// The form in which an inspector grades a return, or grades it again on appeal.
import drafts
import editing { Draft }
import widgets/toasts
import ../../share/grading { Condition, Findings, Grade, allows_appeal }
import ../../share/pricing { Money, Price, Promotion }
import ../../share/refund { Items, Refund, quote }
import ../../share/returning { ReturnedItem }
import ../../src/appeals
import ../../src/inspections
import ../../src/return_details { ReturnDetails }
import ./layout { Field }
import ./payment_kinds { next_kind }
import ./refund_cards { RefundCards, ReturnRepricing }
import ./statement { Statement }
import ./words { dollars }

const usual_percents = [10, 25, 50, 100]

// `children` goes under the form.
pub view GradingForm(details: ReturnDetails, children: view()) {
  var draft = Draft<Findings>.blank().preset((edit new) => new.set(starting_findings(details)))
  live is_appeal = details.stage is :appealed
  live typed = List.filled_by(details.items.size, i => as_typed(@draft.grades[i], details.items[i]))
  live refund = match next_kind(details) {
    :refund => quote(details.order_items, details.promotion, @typed)
    :top_up => top_up(details.order_items, details.promotion, details.grades, @typed)
  }

  <div class="two-columns unprinted">
    <div class="stack">
      <form
        edits={edit @draft}
        key={details.number}
        on.submit={
          if @is_appeal {
            await Server.appeals.decide(details.number, form)
          } else {
            await Server.inspections.grade(details.number, form)
          }
          form.reset()
          toasts.show("Your grades are saved.", kind: :success)
        }
      >
        <h2>
          if @is_appeal { "Decide the appeal" } else { "Grade the goods" }
        </h2>
        // Half-finished grades mustn't come back as the decision on someone else's.
        <drafts.Autosave name={details.stage.name}/>
        for i, item in details.items {
          <GradeFields
            item={item}
            row={i + 1}
            appealed={details.grades.get(i)}
            grade={edit @draft.grades[i]}
          />
        }
        <div>
          <label>
            if @is_appeal { "Reasons for your decision" } else { "Remarks (optional)" }
            <textarea value={edit @draft.remark}></textarea>
          </label>
        </div>
        <div class="row">
          <button class="primary">{submit_label(details, @typed)}</button>
          <span class="muted">"You can't change this afterward."</span>
        </div>
      </form>
      <ReturnRepricing details={details} due={@refund}/>
      children()
    </div>
    <div class="stack summary">
      <Preview details={details} grades={@typed} refund={@refund}/>
      if @is_appeal { <RefundCards details={details}/> }
    </div>
  </div>
}

fn starting_findings(details: ReturnDetails) -> Findings {
  if details.inspection is not none { return Findings { grades: details.grades } }
  Findings { grades: details.items.map(item => Grade { position: item.position }) }
}

// A deduction that's half typed counts as nothing, and one that's too large as the item's price.
fn as_typed(grade: Draft<Grade>, item: ReturnedItem) -> Grade {
  Grade {
    position: item.position,
    condition: grade.condition.value() else :as_new,
    deduction: min(grade.deduction.value() else 0, item.price),
    note: grade.note.value() else "",
  }
}

// An appeal that's turned down brings nothing, even if it has Faulty goods that an earlier release
// paid for without counting them.
fn top_up(items: Items, promotion: Promotion?, appealed: [Grade], typed: [Grade]) -> Refund {
  quote(items, promotion, if allows_appeal(appealed, typed) { typed } else { [] })
}

fn submit_label(details: ReturnDetails, typed: [Grade]) -> Text {
  if details.stage is not :appealed { return "Save the grades" }
  if allows_appeal(details.grades, typed) { "Allow the appeal" } else { "Turn the appeal down" }
}

view GradeFields(item: ReturnedItem, row: Int, appealed: Grade?, edit grade: Draft<Grade>) {
  live most: Price = appealed?.deduction else item.price

  // What the item last had as Worn or Damaged. It's outside the draft, so that it's never saved
  // with another condition.
  var set_aside: Draft<Grade>? = if appealed is some(first) and first.condition.allows_deduction {
    Draft.of(first)
  } else {
    none
  }

  fn choose(condition: Condition) {
    if @grade.condition.value() == condition { return }
    if @grade.condition.value()?.allows_deduction == true { @set_aside = @grade }
    if not condition.allows_deduction {
      @grade.deduction.set(0)
      @grade.note.set("")
    } else if @set_aside is some(last) {
      @grade.deduction = last.deduction
      @grade.note = last.note
    }

    @grade.condition.set(condition)
  }

  // Enter in a field would save every item's grade for good. `on.keydown.enter` misses Shift+Enter.
  <div
    class="card stack"
    role="group"
    aria-label={item.name}
    on.keydown={if event.key == "Enter" and event.in_text_field { event.prevent_default() }}
  >
    <div class="row">
      <strong>{item.name}</strong><span class="end number">{dollars(item.price)}</span>
    </div>
    if appealed is some(first) {
      <p class="muted">
        "First graded “{first.condition.label}”, with {dollars(first.deduction)} deducted."
        if first.is_faulty() { " An appeal can't take Faulty away." }
      </p>
    }
    <div class="segmented" role="group" aria-label="Condition">
      for condition in Condition.all {
        <button
          type="button"
          aria-label="Item {row}: {condition.label}"
          aria-pressed={@grade.condition.value() == condition}
          disabled={appealed?.condition == :faulty and condition != :faulty}
          on.click={choose(condition)}
        >
          {condition.label}
        </button>
      }
    </div>
    if @grade.condition.value()?.allows_deduction == true {
      <div class="deduction-fields">
        <Field
          label="Deduction ($)"
          aria-label="Deduction for item {row}"
          inputmode="decimal"
          value={edit @grade.deduction}
          required
        />
        <NoteField row={row} grade={edit @grade}/>
      </div>
      <div class="row">
        for percent in usual_percents if share_of(item.price, percent) <= @most {
          <button
            type="button"
            class="small"
            aria-label="Deduct {percent}% from item {row}"
            on.click={@grade.deduction.set(share_of(item.price, percent))}
          >
            "{percent}%"
          </button>
        }
        <small class="muted">"At most {dollars(@most)}"</small>
      </div>
    } else if @grade.condition.value() == :faulty {
      <NoteField row={row} grade={edit @grade}/>
    }
  </div>
}

view NoteField(row: Int, edit grade: Draft<Grade>) {
  <Field
    label="What's wrong with it"
    aria-label="What's wrong with item {row}"
    value={edit @grade.note}
  />
}

// A part of a cent goes to the customer.
fn share_of(price: Price, percent: Int) -> Price { Money.units(price.units * percent / 100) }

view Preview(details: ReturnDetails, grades: List<Grade>, refund: Refund) {
  live kind = next_kind(details)

  <aside class="card stack">
    <h2>{@kind.preview_title}</h2>
    <Statement id="preview" kind={@kind} refund={refund} items={details.items} grades={grades}/>
  </aside>
}
