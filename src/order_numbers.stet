// When two order numbers are the same. If an order could be entered twice, its items could be
// refunded twice.
import unicode

// Numbers that read the same have the same key, whether they were typed or pasted. Punctuation
// still counts, since 1-23 and 12-3 may well be two orders.
pub fn number_key(number: Str) -> Text {
  var shown = ""
  for c in unicode.nfkc(number).chars {
    if c.is_space() {
      shown.push(' ')
    } else if unicode.category(c) is :dash_punctuation or c == minus_sign {
      shown.push('-')
    } else if unicode.is_printable(c) and not unicode.is_default_ignorable(c) {
      shown.push_char(c)
    }
  }

  unicode.name_key(unicode.words(shown).join(" "))
}

const minus_sign: Char = '\u{2212}'
