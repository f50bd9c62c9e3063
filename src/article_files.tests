import codec

// What a string may hold, including what only looks like damage.
table Piece | source: Str {
  letter    | "a"
  accent    | "é"
  emoji     | "😀"
  escaped   | `\u00e9`
  pair      | `\ud83d\uDE00`
  backslash | `\\`
  quote     | `\"`
  lookalike | `\\ud83d`
}

// Each is a whole article, with a ? where the drawn string goes.
const frames: List<Text> = [
  `{"blocks": [{"type": "literal", "text": "?"}]}`,
  `{"blocks": [{"text": "?", "type": "literal"}]}`,
  `{"blocks": [{"type": "paragraph", "content": [{"type": "link", "target": "?", "content": []}]}]}`,
  `{"blocks": [{"type": "list", "items": [[], [{"type": "literal", "text": "?"}]]}]}`,
  `{"?": []}`,
  "\u{feff}\r\n" + `{"blocks": [{"type": "literal", "text": "?"}]}`,
]

// The damage is there twice, and the message has to point to the first.
fn expect_located(damage: [u8], reason: Str, before: [Piece], after: [Piece]) {
  for frame in frames {
    (start, end) = frame.cut('?')
    good = start + before.map(piece => piece.source).join("")
    rest = after.map(piece => piece.source).join("")
    source = concat([good, damage, rest, " ", damage, end else panic("it has a ?")])
    expect decode(source) fails :unreadable(message) and message == "{reason} at byte {good.size}"
  }
}

test "the first half pair is located, wherever it is" (before: [Piece], after: [Piece]) {
  for half in [`\ud800`, `\uDBFF`, `\udc00`, `\uDFFF`, `\ude00\ud83d`] {
    expect_located(half, "has half of a surrogate pair", before, after)
  }
}

test "the first bytes that aren't UTF-8 are located, wherever they are" (
  before: [Piece],
  after: [Piece],
) {
  // These are Latin-1, a stray end, a cut emoji, an overlong slash, a surrogate, and past U+10FFFF.
  for hex in ["e9", "80", "f09f98", "c0af", "eda0bd", "f4908080"] {
    damage = codec.from_hex(hex) else panic("it's hex")
    expect_located(damage, "must be JSON in UTF-8", before, after)
  }
}
