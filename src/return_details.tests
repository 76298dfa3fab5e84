// A printed return is the customer's copy. These tests need print styles, so they run in Chromium.
import test_tabs { BrowserTab, css }
import server/scenarios { wait }
import ./appeals { appealing }
import ./inspections { damaged, inspecting }
import ./main { play }
import ./orders { entering, outfit, slip }
import ./payments { pay }
import ./people { hired }
import ./returns { boots, opening }

const warning_note: Str = "Serial returner, check hard"

fn printout(tab: BrowserTab) -> Text {
  tab.set_printing(true)
  printed = tab.texts(css("body")).join("")
  tab.set_printing(false)
  printed
}

test "everyone sees the note for the inspector, and nobody prints it" with scenarios, test_tabs {
  set_time_limit(2m)
  play(() => {
    (ann, ivy) = (hired("ann", :agent), hired("ivy", :inspector))
    number = ann.send(opening(ann, ann.send(entering(outfit())), [boots], note: warning_note))
    tabs = [ann, ivy, hired("max", :manager)].map(it => it.open_tab("/returns/{number}"))
    for is_paid in [false, true] {
      if is_paid {
        ivy.send(inspecting(number, [damaged(boots, 10)]))
        expect pay(ann, number) == 50
      }

      for tab in tabs {
        tab.reload()
        expect tab.screen().contains(warning_note)
        printed = printout(tab)
        expect printed.contains("ann opened the return") and not printed.contains(warning_note)
      }
    }
  })
}

test "a manager's unsaved decision isn't printed" with scenarios, test_tabs {
  set_time_limit(2m)
  play(() => {
    (ann, ivy) = (hired("ann", :agent), hired("ivy", :inspector))
    number = ann.send(opening(ann, ann.send(entering(outfit())), [boots], note: warning_note))
    ivy.send(inspecting(number, [damaged(boots, 10)]))
    expect pay(ann, number) == 50
    ann.send(appealing(number))
    tab = hired("max", :manager).open_tab("/returns/{number}")
    tab.click("Item 1: As new")
    expect slip(tab, "#preview").last() == "Refund $10.00"

    tab.set_printing(true)
    expect tab.texts(css("h2")) == ["Goods", "What the customer keeps", "History", "Settled refund"]
    expect tab.texts(css(".items small, .items .badge")) == ["Scuffed", "Damaged"]
    expect slip(tab, ".paid").last() == "Refund $50.00"
    expect tab.texts(css(".history blockquote")) == ["They came like that."]
    expect tab.texts(css("form, button, #preview")) == []

    tab.set_printing(false)
    expect slip(tab, "#preview").last() == "Refund $10.00" and not tab.is_visible("Goods")
  })
}
