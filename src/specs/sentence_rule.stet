// Says what a reader sees of a paragraph, and where its sentences end, for claims to use.
import ../page { Inline }
import ../sentences { Seen }

pub spec fn seen_in(content: [Inline]) -> List<Seen> {
  content.flat_map(inline => seen_in_one(inline))
}

pub spec fn seen_in_one(inline: Inline) -> List<Seen> {
  match inline {
    :text(plain) => plain.text.bytes.map(byte => Seen { byte, is_code: false })
    :code(code) => code.text.bytes.map(byte => Seen { byte, is_code: true })
    :bold(span) | :italic(span) => seen_in(span.content)
    :link(link) => seen_in(link.content)
    :line_break => [Seen { byte: '\n', is_code: false }]
  }
}

// A line can end only at a space outside code.
pub spec fn can_end_line(shown: Seen) -> Bool { shown.byte == ' ' and not shown.is_code }

pub spec fn space_count(content: [Inline]) -> Int {
  seen_in(content).count(shown => can_end_line(shown))
}

pub spec fn break_count(content: [Inline]) -> Int { content.sum(inline => breaks_in_one(inline)) }

pub spec fn breaks_in_one(inline: Inline) -> Int {
  match inline {
    :text(_) | :code(_) => 0
    :bold(span) | :italic(span) => break_count(span.content)
    :link(link) => break_count(link.content)
    :line_break => 1
  }
}

// One sentence has its mark at `stop`, spaces begin at `spaces`, and the next begins at `word`.
pub spec fn divides(seen: [Seen], stop: Int, spaces: Int, word: Int) -> Bool {
  0 <= stop < spaces < word < seen.size
    and seen[stop].byte is '.' | '?' | '!'
    and (every at in stop + 1..spaces { seen[at].byte is '"' | '\'' | ')' })
    and (every at in stop..spaces { not seen[at].is_code })
    and (every at in spaces..word { seen[at].byte == ' ' })
    and seen[word].byte is not ' ' | '\n' | 'a'..='z'
}

// The byte at `at` is between two sentences, and no later one there can end a line.
pub spec fn is_gap(seen: [Seen], at: Int) -> Bool {
  any stop: Int, spaces: Int, word: Int {
    divides(seen, stop, spaces, word)
      and spaces <= at < word
      and every later in at + 1..word { not can_end_line(seen[later]) }
  }
}

pub spec fn gaps_before(seen: [Seen], end: Int) -> List<Bool> {
  range_list(0, min(end, seen.size))
    .filter(at => can_end_line(seen[at]))
    .map(at => is_gap(seen, at))
}

// No two sentences are left to share a line, unless all the spaces between them are in code.
pub proof fn no_sentence_is_missed(seen: [Seen], stop: Int, spaces: Int, word: Int) {
  require divides(seen, stop, spaces, word), any at in spaces..word { can_end_line(seen[at]) }
  claim any at in spaces..word { can_end_line(seen[at]) and is_gap(seen, at) }
}
