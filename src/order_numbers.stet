// When two order numbers are the same. If an order could be entered twice, its items could be
// refunded twice.
import unicode

pub fn number_key(number: Str) -> Text { unicode.name_key(number) }
