// Scenes run the real main on a simulated network, disk and clock.
import calls { Seen }
import random
import test_tabs { BrowserTab, css }
import server/scenarios
import server/scenarios { TestClient }
import ../share/pricing { Money }
import ../share/refund { quote }
import ./access { Step }
import ./payments
import ./return_details
import ./roles { Role }
import ./testing/samples { damaged, faulty, outfit }
import ./testing/screens { sign_in_by_form, slip }
import ./testing/staff { hired, signed_in }
import ./testing/steps {
  appealing, canceling, deciding, entering, fill_the_desk, inspecting, open_return, pay, refunded,
}

// Starts the server and runs a scene. Put any settings that the server needs here, as in "LIMIT=5".
pub fn play(scene: fn()) {
  settings: [Str] = [
    "ADMIN_EMAIL=admin@example.com",
    "ADMIN_PASSWORD=a-password",
    "SMTP={scenarios.mail_relay_address("smtp")}",
    "MAIL_FROM=app@example.com",
    "SITE_URL=https://app.example",
  ]

  scenarios.run(main, settings: settings, scene)
}

test "README.md's first refund goes as it says" with scenarios, test_tabs {
  play(() => {
    tab = signed_in("admin").open_tab("/")
    tab.click("Enter an order")
    tab.type("Order number", "A-100")
    tab.type("Customer", "Maya Okafor")
    for i, (name, price) in [("Boots", "80"), ("Scarf", "30"), ("Socks", "12.50")] {
      if i > 0 { tab.click("Add an item") }
      tab.type("Item {i + 1}", name)
      tab.type("Price of item {i + 1}", price)
    }

    tab.type("Quantity of item 3", "2")
    tab.click("The order had a promotion")
    tab.type("Money off ($)", "20")
    tab.type("On orders above ($)", "100")
    expect slip(tab, ".slip") == ["Items $135.00", "Promotion −$20.00", "Paid $115.00"]
    for target in [
      "Save the order", "Return item 1, Boots", "Open the return", "Save the grades",
      "Record a refund of $60.00", "Record it",
    ] {
      tab.click(target)
    }

    expect slip(tab, ".paid") == ["Boots $80.00", "Promotion lost −$20.00", "Refund $60.00"]
    tab.click("Ledger")
    expect tab.texts(css(".stats dd")) == ["$115.00", "$60.00", "$55.00"]
  })
}

// What the test below remembers about one return, in cents.
data Parcel {
  positions: List<Int>,
  deductions: List<Int>,
  faulty: List<Int> = [],
  is_canceled: Bool = false,
}

const outfit_cents: List<Int> = [8000, 3000, 1250, 1250]

test "however four people's steps interleave, they're offered what's allowed, and the total is right" (
  seed: u8,
) with scenarios {
  set_time_limit(5m)
  play(() => {
    staff = [
      hired("ann", :agent), hired("ivy", :inspector), hired("jo", :inspector), signed_in("admin"),
    ]
    order = staff[0].send(entering(outfit()))
    var rng = random.new(seed), parcels = Map<Int, Parcel>()
    for _ in 0..60 {
      held = parcels.values().filter(it => not it.is_canceled).flat_map(it => it.positions)
      positions = [0, 1, 2, 3].filter(it => not held.has(it) and rng.below(6) == 0)
      if not positions.is_empty() {
        deductions = positions.map(it => outfit_cents[it])
        parcels[open_return(staff[0], order, positions)] = Parcel { positions, deductions }
      }

      if parcels.size == 0 { continue }
      number = parcels.keys()[rng.below(parcels.size)]
      edit parcel = parcels.get(number) else never
      try_a_step(staff[rng.below(staff.size)], number, edit parcel, edit rng)
    }

    var kept = 13500, counted = 13500, deducted = 0
    for number, parcel in parcels {
      details = staff[0].send(Server.return_details.one(number))
      if parcel.is_canceled or details.inspection is none { continue }
      if details.due is not none { _ = pay(staff[0], number) }
      kept -= parcel.positions.sum(it => outfit_cents[it])
      counted -= parcel.positions.sum(it => if parcel.faulty.has(it) {
        0
      } else {
        outfit_cents[it]
      })

      deducted += parcel.deductions.sum()
    }

    if counted > 10000 { kept = max(0, kept - 2000) }
    expect refunded(staff[0], order).units == max(0, 11500 - kept - deducted)
  })
}

fn try_a_step(client: TestClient, number: Int, edit parcel: Parcel, edit rng: random.Rng) {
  details = client.send(Server.return_details.one(number))

  // Favoring the steps that lead on lets many returns get as far as a top-up.
  onward = details.steps.filter(it => it != :cancel)
  step = if onward.is_empty() or rng.below(4) == 0 {
    Step.all[rng.below(Step.all.size)]
  } else {
    onward[rng.below(onward.size)]
  }

  faults = parcel.positions.filter(it => parcel.faulty.has(it) or rng.below(4) == 0)
  grades = List.filled_by(parcel.positions.size, i => {
    position = parcel.positions[i]
    if faults.has(position) { return faulty(position) }
    damaged(position, Money.units(rng.below(parcel.deductions[i] + 1)))
  })

  call = match step {
    :grade => inspecting(number, grades)
    :appeal => appealing(number)
    :decide => deciding(number, grades)
    :pay => Server.payments.record(
      number,
      Seen.of(quote(details.order_items, details.promotion, details.grades)),
    )
    :cancel => canceling(client, number)
  }

  if not details.steps.has(step) {
    expect client.send(call) fails e and e.kind is :forbidden
    return
  }

  client.send(call)
  if step is :grade | :decide {
    parcel.deductions = grades.map(grade => grade.deduction.units)
    parcel.faulty = faults
  }

  if step is :cancel { parcel.is_canceled = true }
}

// This finds the screens by their links, so it also covers those that are added later.
test "every link that someone is shown leads to a screen that they can use"
    with scenarios, test_tabs {
  set_time_limit(5m)
  play(() => {
    fill_the_desk(hired("ann", :agent), hired("ivy", :inspector))
    tab = hired("kit", each(Role.all)).open_tab("/")
    var found = Set<Text>(), unvisited: List<Text> = ["/"]
    while unvisited.pop() is some(address) {
      tab.visit(address)
      expect not tab.is_visible("Go to the desk")  // which only the error page has
      expect tab.texts(css("a:not([href])")) == []
      for label in tab.texts(css("a")) {
        if tab.count(css("a", text: label)) > 1 { continue }  // A tab can't pick out one of these.
        link = tab.attribute(css("a", text: label), "href") else panic("each link has an address")
        if found.add(link) { unvisited.push(link) }
      }
    }

    expect found.has("/returns/1004")
  })
}

type LongForm = order | correction | grades | decision | appeal

// Begins the form with a click that changes it, and returns a field that's then there to type in.
fn begin(form: LongForm, tab: BrowserTab) -> Text {
  match form {
    :order => {
      for target in ["Enter an order", "Add an item"] { tab.click(target) }
      "Item 2"
    }
    :correction => {
      for target in ["Orders", "A-100", "Correct", "Add an item"] { tab.click(target) }
      "Item 4"
    }
    :grades => {
      for target in ["Returns", "R-1005", "Item 2: Worn"] { tab.click(target) }
      "What's wrong with item 2"
    }
    :decision => {
      for target in ["Returns", "R-1003", "Item 1: As new"] { tab.click(target) }
      "Reasons for your decision"
    }
    :appeal => {
      for target in ["Returns", "R-1001", "Enter an appeal"] { tab.click(target) }
      "What the customer says"
    }
  }
}

test "each long form keeps what's been entered, until its author signs out"
    with scenarios, test_tabs {
  set_time_limit(2m)
  play(() => {
    ann = hired("ann", :agent)
    fill_the_desk(ann, hired("ivy", :inspector))
    _ = ann.send(entering(outfit()))
    (tab, form) = (signed_in("admin").open_tab("/"), each(LongForm.all))
    field = begin(form, tab)
    tab.type(field, "Half done")
    if form is :appeal { tab.press("escape") }
    if each(true, false) {
      tab.reload()
    } else {
      tab.click("Ledger")
      tab.back()
    }

    if form is :appeal { tab.click("Enter an appeal") }
    expect tab.is_visible(field) and tab.value(field) == "Half done"

    // A desk's computer is shared, so a customer's details mustn't stay on it.
    if form is :appeal { tab.press("escape") }
    tab.set_allowed(:dialogs, true)
    tab.click("Your menu")
    tab.click("Sign out")
    sign_in_by_form(tab, "admin", "a-password")
    expect tab.value(begin(form, tab)) == "" and not tab.screen().contains("Half done")
  })
}
