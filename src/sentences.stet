// Finds where a paragraph's sentences end, going by what the reader sees and not by its markup.
import ./page { Inline }
import ./specs/sentence_rule

// One byte of a paragraph as it's shown. A line break is one LF.
pub data Seen { byte: u8, is_code: Bool }

fn add_seen(edit seen: List<Seen>, content: [Inline]) {
  claim seen == old seen + sentence_rule.seen_in(content)

  for inline in content {
    match inline {
      :text(plain) => seen.append(plain.text.bytes.map(byte => Seen { byte, is_code: false }))
      :code(code) => seen.append(code.text.bytes.map(byte => Seen { byte, is_code: true }))
      :bold(span) | :italic(span) => add_seen(edit seen, span.content)
      :link(link) => add_seen(edit seen, link.content)
      :line_break => seen.push(Seen { byte: '\n', is_code: false })
    }
  }
}

fn Seen.is_stop(self) -> Bool { not @is_code and @byte is '.' | '?' | '!' }
fn Seen.is_closer(self) -> Bool { not @is_code and @byte is '"' | '\'' | ')' }
fn Seen.is_breakable(self) -> Bool { not @is_code and @byte == ' ' }

// Whether the space at `at` is the last one between two sentences where a line can end.
fn is_gap(seen: [Seen], at: Size) -> Bool {
  require at < seen.size and seen[at].is_breakable()
  claim result == sentence_rule.is_gap(seen, at)

  var next = at + 1
  while next < seen.size and seen[next].is_code and seen[next].byte == ' ' { next += 1 }

  // After a line break, the next sentence is on a new line already.
  if next == seen.size or seen[next].byte is ' ' | '\n' | 'a'..='z' { return false }

  var end = at
  while end > 0 and seen[end - 1].byte == ' ' { end -= 1 }
  spec spaces = end
  while end > 0 and seen[end - 1].is_closer() { end -= 1 }
  prove if end > 0 and seen[end - 1].is_stop() {
    sentence_rule.divides(seen, end - 1, spaces, next)
  }

  end > 0 and seen[end - 1].is_stop()
}

// Says of each space outside code, in order, whether it's the gap that a new sentence follows.
pub fn gaps(content: [Inline]) -> List<Bool> {
  spec all_seen = sentence_rule.seen_in(content)
  claim result == sentence_rule.gaps_before(all_seen, all_seen.size)
  claim result.size == sentence_rule.space_count(content)

  var seen = List<Seen>()
  add_seen(edit seen, content)

  var found = List<Bool>()
  for at, shown in seen {
    if shown.is_breakable() { found.push(is_gap(seen, at)) }
  }

  found
}
