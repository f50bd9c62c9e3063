// Breaks a paragraph into lines, none of which the old parser would take for the start of a block.

// The old parser's HEADING and MARKER patterns: a line that begins with such a word starts a
// heading or a list item.
spec fn opens_block(word: Str) -> Bool {
  word == "*"
    or word == "-"
    or word == "="
    or word == "=="
    or word == "==="
    or (word.size >= 2
      and word[word.size - 1] is '.' | ')'
      and every at in 0..word.size - 1 { '0' <= word[at] <= '9' })
}

spec fn stands_for(spelled: Str, word: Str) -> Bool {
  spelled == word or (opens_block(word) and spelled.bytes == "[=".bytes + word.bytes + "=]".bytes)
}

fn is_marker(word: Str) -> Bool {
  claim result == opens_block(word)

  last = word.bytes.last() else return false
  before = word.bytes[..word.size - 1]
  match last {
    '*' | '-' => before.is_empty()
    '=' => before.size < 3 and before.all(byte => byte == '=')
    '.' | ')' => not before.is_empty() and before.all(byte => byte.is_digit())
    else => false
  }
}

// Spells a word for the start of a line. A marker goes in a verbatim span, which reads the same.
fn leading(word: Str) -> Text {
  claim not opens_block(result) and stands_for(result, word)

  if is_marker(word) { "[={word}=]" } else { word }
}

// Returns the index of the first word that's left for the next line.
fn line_end(words: [Text], start: Size, width: Int) -> Size {
  require start < words.size
  claim start < result <= words.size

  var full = start + 1, used = leading(words[start]).char_count()
  while full < words.size {
    needed = 1 + words[full].char_count()
    if used >= width or needed > width - used { break }
    used += needed
    full += 1
  }

  // Taking a word down to the next line is easier to read than quoting the marker after it.
  var end = full
  while start < end < words.size and is_marker(words[end]) { end -= 1 }
  if end == start { full } else { end }
}

// Returns the words of each line. They're already spelled as markup, and one that's wider than
// `width` gets a line to itself.
pub fn lines(words: [Text], width: Int) -> List<List<Text>> {
  // No line is blank, which would end the paragraph, or begins with a marker.
  claim every line in result { line.size > 0 and not opens_block(line[0]) }

  // Every word is kept, in order, and only a marker is ever respelled.
  spec placed = result.flat_map(line => line)
  claim placed.size == words.size
  claim every at in 0..words.size { stands_for(placed[at], words[at]) }

  var wrapped = List<List<Text>>(), start: Size = 0
  while start < words.size {
    invariant start <= words.size and wrapped.flat_map(line => line).size == start

    end = line_end(words, start, width)
    var line = copy words[start..end]
    line[0] = leading(words[start])
    wrapped.push(line)
    start = end
  }

  wrapped
}
