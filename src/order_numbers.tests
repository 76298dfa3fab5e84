import random

// Each row has the ways in which one letter or digit may be typed or pasted.
const spellings: List<List<Text>> = [
  ["A", "a", "\u{ff21}", "Ⓐ"],
  ["E", "e"],
  ["É", "é", "e\u{301}", "e\u{200b}\u{301}"],
  ["Σ", "σ", "ς"],
  ["क"],
  ["कि"],
  ["一", "\u{2f00}"],
  ["1", "\u{ff11}", "1\u{fe0f}\u{20e3}"],
  ["0"],
  ["〇"],
]

// Invisible characters, spaces, punctuation and symbols, some of which look like letters or
// accents.
const ignored: List<List<Text>> = [
  [""],
  ["\u{200b}", "\u{200e}", "\u{202c}", "\u{ad}", "\u{feff}", "\u{1d}", "\u{3164}"],
  [" ", "  ", "\u{a0}", "\t", " \u{200e} "],
  ["-", "\u{2010}", "\u{2011}", "\u{2013}", "\u{2212}", "\u{ff0d}"],
  ["/", "#", ".", "_", "…", "$", "+", "📦"],
  ["№", "™", "₨", "´", "≠", "-\u{301}", "#\u{fe0f}\u{20e3}"],
]

fn one_of(choices: [Text], edit rng: random.Rng) -> Text { choices[rng.below(choices.size)] }

fn as_pasted(rows: [Int], edit rng: random.Rng) -> Text {
  var text = one_of(ignored[rng.below(ignored.size)], edit rng)
  for row in rows {
    text += one_of(spellings[row], edit rng)
    text += one_of(ignored[rng.below(ignored.size)], edit rng)
  }

  text
}

test "two order numbers have the same key just when they have the same letters and digits" (
  one: List<u8>,
  other: List<u8>,
  seed: u16,
) {
  var rng = random.new(seed)
  rows = one.map(it => Int(it) % spellings.size)
  key = number_key(as_pasted(rows, edit rng))
  others = [
    copy rows,
    rows.reversed(),
    rows + [rng.below(spellings.size)],
    other.map(it => Int(it) % spellings.size),
  ]
  for other_rows in others {
    expect (number_key(as_pasted(other_rows, edit rng)) == key) == (other_rows == rows)
  }

  expect key.is_empty() == rows.is_empty()
}
