import ../../share/refund { Item }

test "Faulty goods that were paid for before they counted are only previewed in a top-up that's due" {
  items: Items = [
    Item { name: "Boots", price: 80, is_refunded: true },
    Item { name: "Scarf", price: 30, is_refunded: true, deduction: 6 },
    Item { name: "Socks", price: 25 },
  ]
  twenty_off = Promotion { discount: 20, threshold: 100 }
  boots = Grade { position: 0, condition: :faulty }
  scarf = Grade { position: 1, condition: :damaged, deduction: 6 }
  expect top_up(items, twenty_off, [boots, scarf], [boots, scarf]).amount() == 0
  expect top_up(items, twenty_off, [boots, scarf], [boots, Grade { ..scarf, deduction: 4 }])
      .amount()
    == 22
}
