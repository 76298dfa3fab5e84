// How amounts and promotions are written on every screen.
import locale
import ../../share/pricing { Money, Promotion }

pub fn dollars(amount: Money) -> Text {
  digits = locale.money(amount.abs(), "USD")
  if amount < 0 { "−{digits}" } else { digits }
}

pub fn terms(promotion: Promotion) -> Text {
  "{dollars(promotion.discount)} off above {dollars(promotion.threshold)}"
}

pub fn faulty_goods(amount: Money) -> Text {
  "{dollars(amount)} of faulty goods still count toward the threshold"
}
