import random

// Each row has the ways in which one character may be typed or pasted.
const spellings: List<List<Text>> = [
  ["A", "a", "\u{ff21}"],
  ["É", "é", "e\u{301}", "e\u{200b}\u{301}"],
  ["1", "\u{ff11}"],
  ["0"],
  ["-", "\u{2010}", "\u{2011}", "\u{2013}", "\u{2212}", "\u{ff0d}"],
  ["/"],
  ["x y", "x  y", "x\u{a0}y", "x\ty", "x \u{200e} y"],
]

const unseen: List<Text> = [
  "",
  "",
  "\u{200b}",
  "\u{200e}",
  "\u{202c}",
  "\u{ad}",
  "\u{feff}",
  "\u{1d}",
]

fn as_pasted(rows: [Int], edit rng: random.Rng) -> Text {
  var text = " ".repeat(rng.below(2))
  for row in rows {
    text += unseen[rng.below(unseen.size)]
    text += spellings[row][rng.below(spellings[row].size)]
  }

  "{text}{" ".repeat(rng.below(2))}{unseen[rng.below(unseen.size)]}"
}

test "two order numbers have the same key just when they read the same" (
  one: List<u8>,
  other: List<u8>,
  seed: u16,
) {
  var rng = random.new(seed)
  rows = one.map(it => Int(it) % spellings.size)
  key = number_key(as_pasted(rows, edit rng))
  others = [
    copy rows,
    rows.reversed(),
    rows + [rng.below(spellings.size)],
    other.map(it => Int(it) % spellings.size),
  ]
  for other_rows in others {
    expect (number_key(as_pasted(other_rows, edit rng)) == key) == (other_rows == rows)
  }
}
