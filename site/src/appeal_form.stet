// Entering a customer's appeal, and showing one that's waiting to be heard or was canceled.
import drafts
import editing { Draft }
import icons { Icon }
import widgets/dialog
import ../../share/grading { total_deduction }
import ../../share/returning { Grounds, reference }
import ../../src/appeals
import ../../src/return_details { ReturnDetails }
import ./words { dollars }

pub view AppealButton(details: ReturnDetails) {
  var is_open = false
  var draft = Draft<Grounds>.blank()
  live deducted = total_deduction(details.grades)

  <button on.click={@is_open = true}><Icon name={icons.scale}/>"Enter an appeal"</button>
  if @is_open {
    <dialog.Dialog aria-label="The customer's appeal" on.close={@is_open = false}>
      <form
        edits={edit @draft}
        key={details.number}
        on.submit={
          await Server.appeals.enter(details.number, form)
          form.reset()
        }
      >
        <hgroup>
          <h2>
            if @deducted > 0 {
              "Appeal against {dollars(@deducted)} of deductions"
            } else {
              "Appeal against the grades"
            }
          </h2>
          <p>
            "A different inspector will look again. They can lower a deduction or find an item faulty, but can't raise a deduction or take Faulty away. Their decision is final."
          </p>
        </hgroup>
        <div>
          <label>
            "What the customer says" <textarea value={edit @draft} required autofocus></textarea>
          </label>
        </div>
        <drafts.Autosave name="appeal"/>
        <footer>
          <button
            type="button"
            on.click={
              form.reset()
              @is_open = false
            }
          >
            "Cancel"
          </button>
          <button class="primary">"Send the appeal"</button>
        </footer>
      </form>
    </dialog.Dialog>
  }
}

pub view AppealNotice(details: ReturnDetails) {
  if details.stage is :appealed
      and details.appeal is some(appeal)
      and details.inspection is some(inspection) {
    <div class="alert warning appeal">
      <Icon name={icons.scale}/>
      <div>
        <strong>"An inspector other than {inspection.by.name} has to decide this appeal."</strong>
        <p>"“{appeal.grounds}”"</p>
      </div>
    </div>
  }
}

pub view CanceledAppeals(details: ReturnDetails) {
  if not details.canceled_appeals.is_empty() {
    <div class="alert" id="canceled-appeals">
      <Icon name={icons.scale}/>
      <div>
        if details.bar_notice is some(notice) { <strong class="unprinted">{notice}</strong> }
        for number in details.canceled_appeals {
          <p>
            "This order's return "
            <a href="/returns/{number}">{reference(number)}</a>
            " was appealed, and then canceled."
          </p>
        }
      </div>
    </div>
  }
}
