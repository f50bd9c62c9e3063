// Says which lines the old parser takes for part of a paragraph, and which words make such lines,
// for claims to use.

// The parser strips this line to something that isn't blank, a fence, a heading or a list item. Nor
// is the line indented, which could make it a literal block.
pub spec fn is_line(line: [u8]) -> Bool {
  line.size > 0
    and not starts_with_space(line)
    and (not line.starts_with(`{{{`) or has_span(line))
    and not starts_with_marker(line)
}

// The old parser's HEADING and MARKER patterns.
spec fn starts_with_marker(line: [u8]) -> Bool {
  any end in 1..line.size + 1 {
    opens_block(line[..end]) and (end == line.size or starts_with_space(line[end..]))
  }
}

// A line that begins with such a word starts a heading or a list item.
pub spec fn opens_block(word: [u8]) -> Bool {
  word == "*"
    or word == "-"
    or word == "="
    or word == "=="
    or word == "==="
    or (word.size >= 2
      and word[word.size - 1] is '.' | ')'
      and every at in 0..word.size - 1 { '0' <= word[at] <= '9' })
}

// Python's str.isspace, for a code point.
pub spec fn is_space(c: Int) -> Bool {
  c is 0x09..=0x0d | 0x1c..=0x20 | 0x85 | 0xa0 | 0x1680 | 0x2000..=0x200a | 0x2028 | 0x2029 | 0x202f
    | 0x205f | 0x3000
}

spec fn starts_with_space(text: [u8]) -> Bool {
  text.size > 0 and utf8_whole(text, 0) and is_space(utf8_point(text, 0))
}

spec fn has_span(text: [u8]) -> Bool { text.has('`') or text.has('[') }

// A word of markup may have white space inside a span, but it can't be empty, `- a` or `{{{`.
pub spec fn is_word(word: [u8]) -> Bool { word.size > 0 and is_piece(word) }

// Words are built by joining these.
pub spec fn is_piece(text: [u8]) -> Bool {
  is_solid(text) and (has_span(text) or not (text == `{` or text.starts_with(`{{`)))
}

// The first character that can't be part of a marker, if there is one, isn't white space.
spec fn is_solid(text: [u8]) -> Bool {
  if text.size == 0 { return true }
  if is_marker_byte(text[0]) { return is_solid(text[1..]) }
  utf8_whole(text, 0) and not starts_with_space(text)
}

spec fn is_marker_byte(byte: u8) -> Bool { byte is '*' | '-' | '=' | '.' | ')' | '0'..='9' }

pub proof fn pieces_join(a: [u8], b: [u8]) {
  require is_piece(a), is_piece(b)
  claim is_piece(a + b)
}

pub proof fn spaceless_is_solid(text: [u8]) {
  require is_utf8(text), every c in utf8_chars(text) { not is_space(c) }
  claim is_solid(text)

  if text.size > 0 {
    if is_marker_byte(text[0]) { spaceless_is_solid(text[1..]) }
  }
}

pub proof fn escaping_keeps_piece(text: [u8], special: [u8], escaped: [u8]) {
  require is_piece(text), special.size == 1, special[0] < 128, special[0] != '`'
  require escaped == `\`.bytes + special
  require text != `{`, not text.starts_with(`{{`)

  spec replaced = text.replace(special, escaped)
  claim is_piece(replaced) and replaced != `{` and not replaced.starts_with(`{{`)

  if text.find_bytes(special) is some(at) {
    rest = escaped + text[at + 1..].replace(special, escaped)
    backslash_keeps_solid(text, at, rest)
  }
}

proof fn backslash_keeps_solid(text: [u8], at: Int, rest: [u8]) {
  require is_solid(text), 0 <= at < text.size, text[at] < 128, rest.starts_with(`\`)
  claim is_solid(text[..at] + rest)

  if at > 0 and is_marker_byte(text[0]) { backslash_keeps_solid(text[1..], at - 1, rest) }
}

// Only its first word decides what the parser takes a line for.
pub proof fn words_make_line(words: [[u8]]) {
  require words.size > 0, is_word(words[0]), not opens_block(words[0])
  claim is_line(words.join(" "))

  line = words.join(" ")
  join_starts_with_first(words)
  prove every end in 1..line.size + 1 {
    if opens_block(line[..end]) { end < line.size and not starts_with_space(line[end..]) }
  } by {
    marker_is_inside_word(words[0], line, end)
  }
}

spec fn has_first_word(line: [u8], word: [u8]) -> Bool {
  line.starts_with(word) and (line.size == word.size or line[word.size] == ' ')
}

proof fn join_starts_with_first(words: [[u8]]) {
  require words.size > 0
  claim has_first_word(words.join(" "), words[0])

  if words.size > 1 { join_starts_with_first(words[..words.size - 1]) }
}

proof fn marker_is_inside_word(word: [u8], line: [u8], end: Int) {
  require is_word(word), not opens_block(word), has_first_word(line, word)
  require 0 < end <= line.size, opens_block(line[..end])
  claim end < word.size and not starts_with_space(line[end..])

  solid_after_marker(word, end)
}

proof fn solid_after_marker(text: [u8], end: Int) {
  require is_solid(text), 0 <= end <= text.size, every at in 0..end { is_marker_byte(text[at]) }
  claim is_solid(text[end..])

  if end > 0 { solid_after_marker(text, end - 1) }
}
