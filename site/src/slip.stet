// The lines of a receipt or a refund, which go in a <dl class="slip">.
import ../../share/pricing { Money }
import ./words { dollars }

pub view SlipLine(label: Str, amount: Money, hint: Str = "", ...div) {
  <div ...>
    <dt>
      <span>{label}</span>
      if not hint.is_empty() { <small>{hint}</small> }
    </dt>
    <dd>{dollars(amount)}</dd>
  </div>
}

// It's negative if the customer has to pay it.
pub view TotalLine(amount: Money) {
  <SlipLine
    label={if amount < 0 { "Customer pays back" } else { "Refund" }}
    amount={amount.abs()}
    class="total"
  />
}
