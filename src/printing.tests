// A printed return is the customer's copy. These tests need print styles, so they run in Chromium.
import test_tabs { BrowserTab, css }
import server/scenarios { wait }
import ./access { Step }
import ./main { play }
import ./testing/samples { as_new, boots, damaged, outfit }
import ./testing/screens { slip }
import ./testing/staff { ann_and_ivy, ann_ivy_and_jo, hired }
import ./testing/steps { appealing, canceling, deciding, entering, inspecting, opening, pay }

const warning_note: Str = "Serial returner, check hard"

fn printout(tab: BrowserTab) -> Text {
  tab.set_printing(true)
  printed = tab.texts(css("body")).join("")
  tab.set_printing(false)
  printed
}

test "everyone sees the note for the inspector, and nobody prints it" with scenarios, test_tabs {
  set_time_limit(2m)
  play(() => {
    (ann, ivy) = ann_and_ivy()
    number = ann.send(opening(ann, ann.send(entering(outfit())), [boots], note: warning_note))
    tabs = [ann, ivy, hired("max", :manager)].map(it => it.open_tab("/returns/{number}"))
    for is_paid in [false, true] {
      if is_paid {
        ivy.send(inspecting(number, [damaged(boots, 10)]))
        expect pay(ann, number) == 50
      }

      for tab in tabs {
        tab.reload()
        expect tab.screen().contains(warning_note)
        printed = printout(tab)
        expect printed.contains("ann opened the return") and not printed.contains(warning_note)
      }
    }
  })
}

test "a manager's unsaved decision isn't printed" with scenarios, test_tabs {
  set_time_limit(2m)
  play(() => {
    (ann, ivy) = ann_and_ivy()
    number = ann.send(opening(ann, ann.send(entering(outfit())), [boots], note: warning_note))
    ivy.send(inspecting(number, [damaged(boots, 10)]))
    expect pay(ann, number) == 50
    ann.send(appealing(number))
    tab = hired("max", :manager).open_tab("/returns/{number}")
    tab.click("Item 1: As new")
    expect slip(tab, "#preview").last() == "Refund $10.00"

    tab.set_printing(true)
    expect tab.texts(css("h2")) == ["Goods", "What the customer keeps", "History", "Settled refund"]
    expect tab.texts(css(".items small, .items .badge")) == ["Scuffed", "Damaged"]
    expect slip(tab, ".paid").last() == "Refund $50.00"
    expect tab.texts(css(".history blockquote")) == ["They came like that."]
    expect tab.texts(css("form, button, #preview")) == []

    tab.set_printing(false)
    expect slip(tab, "#preview").last() == "Refund $10.00" and not tab.is_visible("Goods")
  })
}

// The steps that a return has been through.
const pasts: List<List<Step>> = [
  [],
  [:grade],
  [:grade, :appeal],
  [:grade, :appeal, :cancel],
  [:grade, :pay],
  [:grade, :pay, :appeal],
  [:grade, :pay, :appeal, :decide],
  [:grade, :pay, :appeal, :decide, :pay],
]

// The printout, without the customer's name, which an inspector isn't told.
fn customers_copy(tab: BrowserTab) -> Text {
  printed = printout(tab)
  expect not printed.contains(warning_note)
  printed.replace(" · Maya Okafor", "")
}

// This finds the buttons and fields on the screen, so it also covers those that are added later.
test "at any stage, whatever someone has begun, they print just what an agent would"
    with scenarios, test_tabs {
  set_time_limit(10m)
  play(() => {
    (ann, ivy, jo) = ann_ivy_and_jo()
    number = ann.send(opening(ann, ann.send(entering(outfit())), [boots], note: warning_note))
    for step in each(pasts) {
      match step {
        :grade => ivy.send(inspecting(number, [damaged(boots, 10)]))
        :appeal => ann.send(appealing(number))
        :decide => jo.send(deciding(number, [as_new(boots)]))
        :pay => { _ = pay(ann, number) }
        :cancel => ann.send(canceling(ann, number))
      }
    }

    agents_copy = customers_copy(ann.open_tab("/returns/{number}"))
    expect agents_copy.contains("Goods Boots") and agents_copy.contains("History ann opened")
    for person in [jo, hired("max", :manager)] {
      tab = person.open_tab("/returns/{number}")
      expect customers_copy(tab) == agents_copy
      for label in tab.texts(css("main button:not(form .primary, form .small)")) {
        if label == "Print" { continue }
        tab.click(css("main button", text: label))
        front = if tab.is_visible(css("dialog")) { "dialog" } else { "main" }
        for kind in ["input[inputmode]", "input:not([inputmode])", "textarea"] {
          if tab.is_visible(css("{front} {kind}")) { tab.type(css("{front} {kind}"), "3") }
        }

        expect customers_copy(tab) == agents_copy
        tab.press("escape")
      }
    }
  })
}

test "what a page says of grades that were saved, or came too late, isn't printed"
    with scenarios, test_tabs {
  set_time_limit(2m)
  play(() => {
    ann = hired("ann", :agent)
    number = ann.send(opening(ann, ann.send(entering(outfit())), [boots], note: warning_note))
    tabs = ["ivy", "jo"].map(name => hired(name, :inspector).open_tab("/returns/{number}"))
    (quick, slow) = (tabs[0], tabs[1])
    slow.click("Item 1: Damaged")
    slow.type("What's wrong with item 1", "Heel gone")
    slow.set_network(:late_request(2s))
    slow.click("Save the grades")
    quick.click("Save the grades")
    wait(3s)
    expect quick.is_visible("Your grades are saved.")
    expect slow.screen().contains("already been graded") and slow.screen().contains("Heel gone")
    printed = tabs.map(tab => customers_copy(tab))
    agents_copy = customers_copy(ann.open_tab("/returns/{number}"))
    expect printed.all(it => it == agents_copy)
  })
}

test "a note for the inspector isn't printed with the order that it's being typed on"
    with scenarios, test_tabs {
  set_time_limit(2m)
  play(() => {
    ann = hired("ann", :agent)
    tab = ann.open_tab("/orders/{ann.send(entering(outfit()))}")
    tab.click("Return item 1, Boots")
    tab.type("Note for the inspector (optional)", warning_note)
    expect tab.screen().contains(warning_note)
    tab.set_printing(true)
    expect tab.is_visible("Receipt") and not tab.screen().contains(warning_note)
  })
}
