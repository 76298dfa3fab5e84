// A return's first payment is its refund. An appeal that's won after that brings a second and last
// one, its top-up. Only this file tells them apart by their places in `payments`.
import ../../src/return_details { ReturnDetails, ShownPayment }

pub table PaymentKind | preview_title: Str        | due_title: Str     | paid_title: Str {
  refund              | "Refund with your grades" | "Refund as graded" | "Settled refund"
  top_up              | "Top-up with your grades" | "Top-up due"       | "Settled top-up"
}

// The return's payment of this kind, if it has been recorded.
pub fn paid(details: ReturnDetails, kind: PaymentKind) -> read ShownPayment? {
  match kind {
    :refund => details.payments.get(0)
    :top_up => details.payments.get(1)
  }
}

// What a payment would be if it were recorded now.
pub fn next_kind(details: ReturnDetails) -> PaymentKind {
  if paid(details, :refund) is none { :refund } else { :top_up }
}
