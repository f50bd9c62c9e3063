// Repairs the white space in one text, code span or literal block.
import ./obstacles { lost_character }
import ./specs/faults
import ./specs/substance { visible }
import ./spelling { is_space }

const tab_stop = 8

spec fn is_tab_or_line_ending(c: Int) -> Bool { c == '\t' or faults.ends_line(c) }

pub spec fn is_clean(text: [u8]) -> Bool {
  every c in utf8_chars(text) { not is_tab_or_line_ending(c) }
}

pub spec fn is_clean_literal(text: [u8]) -> Bool {
  every c in utf8_chars(text) { c == '\n' or not is_tab_or_line_ending(c) }
}

pub fn with_lf_endings(literal: Str) -> Text {
  claim if is_clean_literal(literal) { result == literal }
  claim visible(result) == visible(literal)

  if not has_lost_character(literal) { return literal }

  proof utf8_chars_replaced(literal, "\r\n", "\n", substance.is_visible)
  var changed = ""
  for c in literal.replace("\r\n", "\n").chars {
    invariant visible(changed) + visible(_rest) == visible(literal)

    changed.push_char(if lost_character(c) is some(:line_ending) { '\n' } else { c })
  }

  changed
}

pub fn with_tabs_expanded(literal: Str) -> Text {
  claim if is_clean_literal(literal) { result == literal }
  claim visible(result) == visible(literal)

  if not has_lost_character(literal) { return literal }

  var expanded = "", past_stop = 0
  for c in literal.chars {
    invariant visible(expanded) + visible(_rest) == visible(literal)

    proof spaces_are_invisible(tab_stop - past_stop)
    if c == '\t' { expanded.add(" ".repeat(tab_stop - past_stop)) } else { expanded.push_char(c) }
    past_stop = if c is '\t' | '\n' { 0 } else { (past_stop + 1) % tab_stop }
  }

  expanded
}

fn has_lost_character(literal: Str) -> Bool {
  claim result == not is_clean_literal(literal)

  for c in literal.chars {
    if c != '\n' and is_lost(c) { return true }
  }

  false
}

// Only a block with a `}}}` line has to lose them, since it's written by indenting.
pub fn without_outer_blank_lines(literal: Str) -> Text {
  claim if spelling.can_spell_literal(literal, false) { result == literal }
  claim visible(result) == visible(literal)

  if not spelling.has_closing_fence(literal) { return literal }

  lines = literal.split('\n').list()
  if not is_blank(lines[0]) and not is_blank(lines[lines.size - 1]) { return literal }

  var start: Size = 0, end = lines.size
  while start < end and is_blank(lines[start]) { start += 1 }

  while start < end and is_blank(lines[end - 1]) {
    invariant visible_lines(lines[start..end]) == visible_lines(lines)

    end -= 1
  }

  proof { joining_keeps_visible(lines) }

  lines[start..end].join("\n")
}

fn is_blank(line: Str) -> Bool {
  claim if result { visible(line) == [] }
  claim result == every c in line.chars { is_space(c) }

  line.char_list().all(is_space)
}

// Turns each run of spaces, tabs and line endings into one space, unless it's only spaces. Such a
// run is removed instead where it's at an end of the whole paragraph or heading.
pub fn joined(text: Str, starts_block: Bool = false, ends_block: Bool = false) -> Text {
  claim if is_clean(text) { result == text }
  claim visible(result) == visible(text)

  if not text.chars.any(is_lost) { return text }

  chars = text.char_list()
  runs = chars.chunks_by(c => c == ' ' or is_lost(c))
  var kept = List<Char>()
  for at, run in runs {
    invariant visible_chars(kept) == visible_chars(runs[..at].flat_map(each => each))

    prove if run.any(is_lost) {
      every c in run { is_space(c) }
    }

    prove if run.any(is_lost) { visible_chars(run) == [] }
    is_outer = (starts_block and at == 0) or (ends_block and at == runs.size - 1)
    if not run.any(is_lost) { kept.extend(run) } else if not is_outer { kept.push(' ') }
  }

  Text.from_chars(kept)
}

fn is_lost(c: Char) -> Bool { lost_character(c) is not none }

spec fn visible_chars(chars: [Char]) -> List<Int> {
  chars.map(c => Int(u32(c))).filter(substance.is_visible)
}

spec fn visible_lines(lines: [[u8]]) -> List<Int> { lines.flat_map(line => visible(line)) }

proof fn joining_keeps_visible(lines: [[u8]]) {
  require every line in lines { is_utf8(line) }
  claim is_utf8(lines.join("\n")) and visible(lines.join("\n")) == visible_lines(lines)

  if lines.size > 1 {
    before = lines[..lines.size - 1]
    joining_keeps_visible(before)
    utf8_chars_join(before.join("\n"), "\n")
    utf8_chars_join(before.join("\n") + "\n", lines[lines.size - 1])
  }
}

proof fn spaces_are_invisible(count: Int) {
  require count >= 0
  claim visible(" ".bytes.repeat(count)) == []

  if count > 0 { spaces_are_invisible(count - 1) }
}

pub proof fn faultless_is_clean(characters: [Int], path: [u8]) {
  require faults.in_characters(characters, path).is_empty()
  claim every c in characters { not is_tab_or_line_ending(c) }

  if characters.size > 0 { faultless_is_clean(characters[..characters.size - 1], path) }
}

pub proof fn faultless_lines_are_clean(lines: [List<u8>], path: [u8]) {
  require faults.in_lines(lines, path).is_empty(), every line in lines { is_utf8(line) }
  claim is_utf8(lines.join("\n")) and is_clean_literal(lines.join("\n"))

  if lines.last() is some(line) {
    before = lines[..lines.size - 1]
    faultless_lines_are_clean(before, path)
    faultless_is_clean(utf8_chars(line), path + ", line " + signed_decimal(lines.size))
    utf8_chars_join(before.join("\n"), "\n")
  }
}
