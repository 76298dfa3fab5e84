// When two order numbers are the same. If an order could be entered twice, its items could be
// refunded twice.
import unicode

// A number's letters and digits, which are all that tell it from another.
pub fn number_key(number: Str) -> Text {
  var key = "", is_in_letter = false
  for c in plain_spelling(without_signs(number)).chars {
    match unicode.category(c) {
      // An accent or a vowel sign is part of the letter before it.
      :nonspacing_mark | :spacing_mark => if is_in_letter { key.push_char(c) }
      :decimal_number | :letter_number | :other_number => {
        is_in_letter = false
        key.push_char(c)
      }
      else => {
        is_in_letter = unicode.is_letter(c)
        if is_in_letter { key.push_char(c) }
      }
    }
  }

  unicode.nfc(key)
}

// `plain_spelling` would spell out a sign such as № or ™ in letters. One that's just a letter in
// another style, such as Ⓐ, stays.
fn without_signs(number: Str) -> Text {
  var rest = ""
  for c in number.chars {
    is_sign = unicode.is_punctuation_or_symbol(c) and unicode.nfkc("{c}").char_count() > 1
    rest.push_char(if is_sign { ' ' } else { c })
  }

  rest
}

// The same text for numbers that read the same, whether they were typed or pasted.
pub fn plain_spelling(number: Str) -> Text {
  var shown = ""
  for c in unicode.nfkc(number).chars {
    if c.is_space() {
      shown.push(' ')
    } else if unicode.category(c) is :dash_punctuation or c == minus_sign {
      shown.push('-')
    } else if unicode.is_printable(c) and not unicode.is_default_ignorable(c) {
      shown.push_char(c)
    }
  }

  unicode.name_key(unicode.words(shown).join(" "))
}

const minus_sign: Char = '\u{2212}'
