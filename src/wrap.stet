// Breaks a paragraph into lines, none of which the old parser would take for the start of a block.

// Whether a line that begins with this word starts a list item or a heading.
fn is_marker(word: Str) -> Bool {
  last = word.bytes.last() else return false
  before = word.bytes[..word.size - 1]
  match last {
    '*' | '-' => before.is_empty()
    '=' => before.size < 3 and before.all(byte => byte == '=')
    '.' | ')' => not before.is_empty() and before.all(byte => byte.is_digit())
    else => false
  }
}

// Spells a word for the start of a line. A marker goes in a verbatim span, which reads the same.
fn leading(word: Str) -> Text {
  if is_marker(word) { "[={word}=]" } else { word }
}

// Returns the index of the first word that's left for the next line.
fn line_end(words: [Text], start: Size, width: Int) -> Size {
  require start < words.size

  var full = start + 1, used = leading(words[start]).char_count()
  while full < words.size {
    used += 1 + words[full].char_count()
    if used > width { break }
    full += 1
  }

  // Taking a word down to the next line is easier to read than quoting the marker after it.
  var end = full
  while start < end < words.size and is_marker(words[end]) { end -= 1 }
  if end == start { full } else { end }
}

// The words are already spelled as markup. One that's wider than `width` gets a line to itself.
pub fn lines(words: [Text], width: Int) -> List<Text> {
  var wrapped = List<Text>(), start: Size = 0
  while start < words.size {
    end = line_end(words, start, width)
    var line = leading(words[start])
    for word in words[start + 1..end] { line.add(" {word}") }
    wrapped.push(line)
    start = end
  }

  wrapped
}
