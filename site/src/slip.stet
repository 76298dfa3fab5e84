// The lines of a receipt or a refund, which go in a <dl class="slip">.
import ../../share/pricing { Money }
import ./words { dollars }

pub view SlipLine(label: Str, amount: Money, hint: Str = "", ...div) {
  <div ...>
    <dt>
      <span>{label}</span>
      if not hint.is_empty() { <small>{hint}</small> }
    </dt>
    <dd>{dollars(amount)}</dd>
  </div>
}
