// Spells the content of a paragraph or a heading as words of markup. Any two of the words may be
// separated by a space or by the end of a line, and the old parser reads either as one space.
import ./page { Inline, Link }
import ./sentences
import ./specs/sentence_rule { break_count, breaks_in_one, space_count }
import ./specs/spellable
import ./specs/syntax { is_piece, is_word }
import ./spelling

const inline_break = "[br]"

table Style | mark: Str | opener: Str {
  bold      | "*"       | "[b:"
  italic    | "_"       | "[i:"
}

type Speller {
  is_one_line: Bool,
  gaps: [Bool] = [],            // which of the coming spaces end a run, or empty if none is to
  runs: List<List<Text>> = [],  // the runs that a line break or a gap has ended
  words: List<Text> = [],       // the finished words of this run
  word: Text = "",
}
  claim is_piece(@word) and are_words(@words) and every run in @runs { are_words(run) }

spec fn are_words(words: [Text]) -> Bool {
  every word in words { is_word(word) }
}

spec fn spaces_in(text: Str) -> Int { text.bytes.count(byte => byte == ' ') }

// The speller went past this many spaces and line breaks, and ended a run at just the gaps and the
// breaks.
spec fn Speller.has_passed(self, before: Speller, spaces: Int, breaks: Int) -> Bool {
  @is_one_line == before.is_one_line
    and @gaps.size == max(before.gaps.size - spaces, 0)
    and (@is_one_line
      or @runs.size + @gaps.count(is_gap => is_gap)
        == before.runs.size + before.gaps.count(is_gap => is_gap) + breaks)
}

// Returns the runs of words between a tidied paragraph's line breaks, and with `by_sentence`,
// between its sentences too. Each has to start a line.
pub fn paragraph_runs(content: [Inline], by_sentence: Bool) -> List<List<Text>> {
  proved require spellable.all_content(content)
  claim every run in result { are_words(run) }

  // A run is started for each gap if that's asked for, for each break but a final one, and for no
  // other reason.
  spec breaks = break_count(content) - if content.last() is some(:line_break) { 1 } else { 0 }
  claim result.size
    == 1 + breaks + if by_sentence { sentences.gaps(content).count(is_gap => is_gap) } else { 0 }

  // A paragraph needs some markup in order to exist.
  if content.is_empty() { return [[spelling.verbatim("")]] }

  gaps = if by_sentence { sentences.gaps(content) } else { List<Bool>() }
  var speller = Speller { is_one_line: false, gaps }
  if content.last() is some(:line_break) {
    // A backslash isn't a break unless another line follows it.
    speller.add_content(content[..content.size - 1], closer: "")
    speller.add(inline_break)
  } else {
    speller.add_content(content, closer: "")
  }

  speller.runs + [speller.finished_words()]
}

// Returns the words of a tidied heading, which all have to go on one line.
pub fn heading_words(content: [Inline]) -> List<Text> {
  proved require spellable.all_content(content)

  var speller = Speller { is_one_line: true }
  speller.add_content(content, closer: "")
  speller.finished_words()
}

fn Speller.finished_words(self) -> List<Text> {
  claim are_words(result)

  if not @word.is_empty() { return @words + [@word] }

  // The content ended with a space, which the parser would strip.
  var words = @words
  if edit words.last() is some(last) { extend(edit last, spelling.verbatim(" ")) }
  words
}

fn extend(edit word: Text, piece: Str) {
  proved require is_piece(word) and is_piece(piece)
  claim is_piece(word) and word.size == old word.size + piece.size

  proof syntax.pieces_join(word, piece)
  word.add(piece)
}

fn Speller.add(edit self, piece: Str) {
  proved require is_piece(piece)

  extend(edit @word, piece)
}

// `closer` is the markup that will end the innermost open span.
fn Speller.add_content(edit self, content: [Inline], closer: Str) {
  proved require spellable.all_content(content)
  claim @has_passed(old self, space_count(content), break_count(content))

  for at, inline in content { @add_inline(inline, content.get(at + 1), closer) }
}

fn Speller.add_inline(edit self, inline: Inline, next: read Inline?, closer: Str) {
  proved require spellable.one_inline(inline)
  claim @has_passed(old self, space_count([inline]), breaks_in_one(inline))

  match inline {
    :text(plain) => @add_text(plain.text, in_brackets: closer.starts_with("]"))
    :code(code) => @add(spelling.code_span(code.text) else spelling.missed_obstacle())
    :bold(span) => @add_styled(:bold, span.content, next, closer)
    :italic(span) => @add_styled(:italic, span.content, next, closer)
    :link(link) => @add_link(link)
    :line_break => @add_break()
  }
}

fn Speller.add_text(edit self, text: Str, in_brackets: Bool) {
  claim @has_passed(old self, spaces_in(text), 0)

  var rest = text
  while not rest.is_empty() {
    invariant @has_passed(old self, spaces_in(text) - spaces_in(rest), 0)

    after_spaces = rest.trim_start_chars(" ")
    @add_spaces(rest.size - after_spaces.size)
    (word, _) = after_spaces.cut(' ')
    @add(spelling.plain_word(word, in_brackets))
    prove spaces_in(rest) == rest.size - after_spaces.size + spaces_in(after_spaces)
    rest = after_spaces[word.size..]
  }
}

// The parser keeps only the first space of a run, and none at the start of a line.
fn Speller.add_spaces(edit self, count: Size) {
  claim @has_passed(old self, count, 0)

  var left = count
  if left > 0 and not @word.is_empty() {
    @end_word()
    left -= 1
  }

  @pass_spaces(count)
  if left > 0 { @add(spelling.verbatim(" ".repeat(left))) }
}

// Moves past the next `count` spaces that the reader will see, and ends the run at a gap.
fn Speller.pass_spaces(edit self, count: Size) {
  // All that comes before a gap is in finished words, so it stays on the earlier line.
  proved require @word.is_empty() or not @gaps.first_items(count).has(true)
  claim @has_passed(old self, count, 0)

  passed = @gaps.first_items(count)
  @gaps = @gaps[passed.size..]
  for is_gap in passed {
    if is_gap { @end_run() }
  }
}

fn Speller.end_word(edit self) {
  proved require not @word.is_empty()

  @words.push(replace(edit @word, ""))
}

fn Speller.end_run(edit self) { @runs.push(replace(edit @words, [])) }

fn Speller.add_break(edit self) {
  if @is_one_line { return @add(inline_break) }

  @add(`\`)
  @end_word()
  @end_run()
}

fn Speller.add_styled(edit self, style: Style, content: [Inline], next: read Inline?, outer: Str) {
  proved require spellable.all_content(content)
  claim @has_passed(old self, space_count(content), break_count(content))

  touches_word = spelling.is_word_byte(@word.bytes.last())
    or (next is some(:text(after)) and spelling.is_word_byte(after.text.get(0)))
  can_use_marks = not touches_word and has_solid_edges(content) and outer != style.mark
  (opener, closer) = if can_use_marks { (style.mark, style.mark) } else { (style.opener, "]") }

  @add(opener)
  @add_content(content, closer)
  @add(closer)
}

// A star or an underscore only works with no white space on its inner side.
fn has_solid_edges(content: [Inline]) -> Bool {
  first = content.first() else return false
  last = content.last() else return false
  not (first is :text(start) and start.text.starts_with(" "))
    and not (last is :text(end) and end.text.ends_with(" "))
    and last is not :line_break
}

fn Speller.add_link(edit self, link: Link) {
  proved require spellable.one_inline(:link(link))
  claim @has_passed(old self, space_count(link.content), break_count(link.content))

  target = spelling.link_target(link.target) else spelling.missed_obstacle()
  @add("[[{target}")

  // A target can stand for the label too, unless a line has to end inside it.
  is_target_shown = link.content is [:text(label)] and label.text == link.target
  spaces = link.target.bytes.count(byte => byte == ' ')
  if is_target_shown and not @gaps.first_items(spaces).has(true) {
    @pass_spaces(spaces)
  } else {
    @add("|")
    @add_content(link.content, closer: "]]")
  }

  @add("]]")
}
