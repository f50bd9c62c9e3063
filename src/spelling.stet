// Finds a safe spelling for one word, code span, link target or literal block, or finds that there
// is none. Each prefers the plainest one.
import unicode
import ./page { Block }
import ./specs/syntax { is_piece, is_word }

// Python's white space, which the old parser collapses and strips.
pub fn is_space(c: Char) -> Bool {
  claim result == syntax.is_space(Int(c))

  Int(c) is 0x09..=0x0d | 0x1c..=0x20 | 0x85 | 0xa0 | 0x1680 | 0x2000..=0x200a | 0x2028 | 0x2029
    | 0x202f | 0x205f | 0x3000
}

// A star or an underscore neither opens a span after one of these, nor closes a span before one.
pub fn is_word_byte(byte: u8?) -> Bool { byte is some('a'..='z' | 'A'..='Z' | '0'..='9') }

// Nothing inside a verbatim span is markup. Its own closer is written across two spans.
pub fn verbatim(text: Str) -> Text {
  claim is_word(result)

  "[=" + text.replace("=]", "==][=]") + "=]"
}

// Whether a word has something that the parser could misread, and that a backslash can't escape.
fn needs_verbatim(word: Str, in_brackets: Bool) -> Bool {
  claim result or (word != `{` and not word.starts_with(`{{`))
  claim result or is_spaceless(word)

  // A brace at the end could pair up with the opener of a code span that follows.
  if word.has('`') or word.contains(`{{`) or word.ends_with(`{`) { return true }
  if in_brackets and word.has(']') { return true }

  for at, byte in word.bytes {
    if byte == '_' and not (is_word_byte(word.get(at - 1)) and is_word_byte(word.get(at + 1))) {
      return true
    }
  }

  has_space(word)
}

fn has_space(word: Str) -> Bool {
  claim result or is_spaceless(word)

  for c in word.chars {
    if is_space(c) { return true }
  }

  false
}

spec fn is_spaceless(text: [u8]) -> Bool {
  every c in utf8_chars(text) { not syntax.is_space(c) }
}

// `in_brackets` says that the innermost open span is closed by a bracket.
pub fn plain_word(word: Str, in_brackets: Bool) -> Text {
  claim is_piece(result)

  if needs_verbatim(word, in_brackets) { return verbatim(word) }

  proof {
    syntax.spaceless_is_solid(word)
    syntax.escaping_keeps_piece(word, `\`, `\\`)
  }

  word.replace(`\`, `\\`).replace("*", `\*`).replace("[", `\[`)
}

// Code has no escapes, so it has no spelling if it would end both kinds of span early.
pub fn code_span(code: Str) -> Text? {
  claim (result is none) == (code.has('`') and (code.contains("}}") or code.ends_with("}")))
  claim if result is some(span) { is_piece(span) }

  if not code.has('`') { return "`{code}`" }
  if code.contains("}}") or code.ends_with("}") { return none }
  `{{` + code + `}}`
}

// A target has no escapes either, so it has no spelling if it needs quotes and contains one.
pub fn link_target(target: Str) -> Text? {
  claim (result is none)
    == (target.has('"')
      and (target[0] == '"' or any c in target.chars { is_space(c) or c == '|' or c == ']' }))

  needs_quotes = target.is_empty()
    or target.starts_with(`"`)
    or target.chars.any(c => is_space(c) or c is '|' | ']')
  if not needs_quotes { return target }
  if target.has('"') { none } else { "\"{target}\"" }
}

pub type LiteralStyle = fenced | indented

spec fn is_blank(line: Str) -> Bool {
  every c in line.chars { is_space(c) }
}

pub fn has_closing_fence(literal: Str) -> Bool {
  literal.split('\n').any(line => unicode.trim_where(line, is_space) == "}}}")
}

// The parser would take an indented block that follows this one for a part of it.
pub spec fn absorbs_indent(block: Block?) -> Bool {
  block is some(:list(_)) or (block is some(:literal(literal)) and has_closing_fence(literal.text))
}

pub spec fn can_spell_literal(literal: Str, is_absorbed: Bool) -> Bool {
  lines = literal.bytes.parts('\n')
  not has_closing_fence(literal)
    or not (is_absorbed or is_blank(lines[0]) or is_blank(lines[lines.size - 1]))
}

// A literal block is fenced unless one of its lines would close the fence. Indenting it instead
// loses blank lines at its ends, and joins it to an indented block or a list that it follows.
pub fn literal_style(literal: Str, previous: read Block?) -> LiteralStyle? {
  claim (result is not none) == can_spell_literal(literal, absorbs_indent(previous))

  if not has_closing_fence(literal) { return :fenced }

  lines = literal.split('\n').list()
  if lines[0].chars.all(is_space) or lines[lines.size - 1].chars.all(is_space) { return none }

  match previous {
    some(:list(_)) => none
    some(:literal(before)) if has_closing_fence(before.text) => none
    else => :indented
  }
}

// Stands where the writer would find no spelling. Each caller has to prove that it can't get here.
pub fn missed_obstacle() -> never {
  proved require false

  panic("an obstacle was missed")
}
