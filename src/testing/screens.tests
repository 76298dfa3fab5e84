// Reading a screen, and filling one in.
import test_tabs { BrowserTab, css }

// Reads each line of a receipt or a refund, as its label and then its amount.
pub fn slip(tab: BrowserTab, selector: Str) -> List<Text> {
  (labels, amounts) = (tab.texts(css("{selector} dt > span")), tab.texts(css("{selector} dd")))
  List.filled_by(labels.size, i => "{labels[i]} {amounts[i]}")
}

// Reads the small print under a refund's lines.
pub fn hints(tab: BrowserTab, selector: Str) -> List<Text> { tab.texts(css("{selector} dt small")) }

// Reads each row of a table, with a | between its cells.
pub fn table_rows(tab: BrowserTab) -> List<Text> {
  tab.texts(css("tbody td")).chunks(tab.count(css("thead th"))).map(cells => cells.join("|"))
}

pub fn sign_in_by_form(tab: BrowserTab, name: Str, password: Str) {
  tab.type("Email", "{name}@example.com")
  tab.type("Password", password)
  tab.click("Sign in")
}
