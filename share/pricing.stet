// What goods cost under a promotion. The same rule prices an order when it's bought, and reprices
// what the customer keeps after a return.

pub type Money = Decimal(2)
pub type Price = Money where 0 <= it <= 1_000_000, "Enter an amount from 0 to 1,000,000."

// Takes `discount` off goods that come to more than `threshold`.
pub data Promotion { discount: Price, threshold: Price }
  where 0 < discount <= threshold, "The money off has to be more than 0, and at most the threshold."

pub fn discount_on(goods: Money, promotion: Promotion?) -> Money {
  claim if promotion is some(offer) and goods > offer.threshold {
    result == offer.discount
  } else {
    result == 0
  }

  // The shop never pays anyone to take its goods.
  claim if goods >= 0 { 0 <= result <= goods }

  match promotion {
    some(offer) if goods > offer.threshold => offer.discount
    else => 0
  }
}
