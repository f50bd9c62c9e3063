// Breaks a paragraph into lines, none of which the old parser would take for the start of a block.
import ./specs/syntax { is_word, opens_block }

spec fn stands_for(spelled: Str, word: Str) -> Bool {
  spelled == word or (opens_block(word) and spelled.bytes == "[=".bytes + word.bytes + "=]".bytes)
}

fn is_marker(word: Str) -> Bool {
  claim result == opens_block(word)

  last = word.bytes.last() else return false
  before = word.bytes[..word.size - 1]
  match last {
    '*' | '-' => before.is_empty()
    '=' => before.size < 3 and before.all(byte => byte == '=')
    '.' | ')' => not before.is_empty() and before.all(byte => byte.is_digit())
    else => false
  }
}

// Spells a word for the start of a line. A marker goes in a verbatim span, which reads the same.
fn leading(word: Str) -> Text {
  claim not opens_block(result) and stands_for(result, word)
  claim if is_word(word) { is_word(result) }

  if is_marker(word) { "[={word}=]" } else { word }
}

// Returns the index of the first word that's left for the next line.
fn line_end(words: [Text], start: Size, width: Int) -> Size {
  require start < words.size
  claim start < result <= words.size

  var full = start + 1, used = leading(words[start]).char_count()
  while full < words.size {
    needed = 1 + words[full].char_count()
    if used >= width or needed > width - used { break }
    used += needed
    full += 1
  }

  // Taking a word down to the next line is easier to read than quoting the marker after it.
  var end = full
  while start < end < words.size and is_marker(words[end]) { end -= 1 }
  if end == start { full } else { end }
}

fn words_by_line(words: [Text], width: Int) -> List<List<Text>> {
  proved require every word in words { is_word(word) }

  // No line is blank, which would end the paragraph, or begins with a marker.
  claim every line in result {
    line.size > 0 and is_word(line[0]) and not opens_block(line[0])
  }

  // Every word is kept, in order, and only a marker is ever respelled.
  spec placed = result.flat_map(line => line)
  claim placed.size == words.size
  claim every at in 0..words.size { stands_for(placed[at], words[at]) }

  var wrapped = List<List<Text>>(), start: Size = 0
  while start < words.size {
    end = line_end(words, start, width)
    var line = copy words[start..end]
    line[0] = leading(words[start])
    wrapped.push(line)
    start = end
  }

  wrapped
}

// The words are already spelled as markup, and one that's wider than `width` gets a line to itself.
pub fn lines(words: [Text], width: Int) -> List<Text> {
  proved require every word in words { is_word(word) }

  // The old parser takes each whole line for part of a paragraph.
  claim every line in result { syntax.is_line(line) }

  // A line is just its words, with one space between each two.
  spec placed = words_by_line(words, width)
  claim result.size == placed.size and every at, line in result { line == placed[at].join(" ") }

  words_by_line(words, width).map(joined)
}

fn joined(line: [Text]) -> Text {
  claim if line.first() is some(word) and is_word(word) and not opens_block(word) {
    syntax.is_line(result)
  } by {
    syntax.words_make_line(line)
  }

  line.join(" ")
}
