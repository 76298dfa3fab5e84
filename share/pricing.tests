test "a promotion applies only above its threshold" {
  promotion = Promotion { discount: 20, threshold: 100 }
  expect discount_on(100.01, promotion) == 20
  expect discount_on(100, promotion) == 0
  expect discount_on(0, promotion) == 0
  expect discount_on(500, none) == 0
}
