// Reading a screen, and filling one in.
import test_tabs { BrowserTab, css }

// Reads each line of a receipt or a refund, as its label and then its amount.
pub fn slip(tab: BrowserTab, selector: Str) -> List<Text> {
  (labels, amounts) = (texts_in(tab, selector, "dt > span"), texts_in(tab, selector, "dd"))
  List.filled_by(labels.size, i => "{labels[i]} {amounts[i]}")
}

// Reads the small print under a refund's lines.
pub fn hints(tab: BrowserTab, selector: Str) -> List<Text> { texts_in(tab, selector, "dt small") }

// Without `:is`, a selector such as ".due, .paid" would match the whole of its first part.
fn texts_in(tab: BrowserTab, selector: Str, part: Str) -> List<Text> {
  tab.texts(css(":is({selector}) {part}"))
}

// Reads each row of a table, with a | between its cells.
pub fn table_rows(tab: BrowserTab) -> List<Text> {
  tab.texts(css("tbody td")).chunks(tab.count(css("thead th"))).map(cells => cells.join("|"))
}

pub fn sign_in_by_form(tab: BrowserTab, name: Str, password: Str) {
  tab.type("Email", "{name}@example.com")
  tab.type("Password", password)
  tab.click("Sign in")
}
