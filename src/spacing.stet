// Repairs the white space in one text, code span or literal block.
import ./obstacles { lost_character }
import ./spelling { is_space }

const tab_stop = 8

pub fn with_lf_endings(literal: Str) -> Text {
  var changed = ""
  for c in literal.replace("\r\n", "\n").chars {
    changed.push_char(if lost_character(c) is some(:line_ending) { '\n' } else { c })
  }

  changed
}

pub fn with_tabs_expanded(literal: Str) -> Text {
  var expanded = "", past_stop = 0
  for c in literal.chars {
    if c == '\t' { expanded.add(" ".repeat(tab_stop - past_stop)) } else { expanded.push_char(c) }
    past_stop = if c is '\t' | '\n' { 0 } else { (past_stop + 1) % tab_stop }
  }

  expanded
}

// Only a block with a `}}}` line has to lose them, since it's written by indenting.
pub fn without_outer_blank_lines(literal: Str) -> Text {
  if not spelling.has_closing_fence(literal) { return literal }

  lines = literal.split('\n').list()
  var start: Size = 0, end = lines.size
  while start < end and lines[start].chars.all(is_space) { start += 1 }
  while start < end and lines[end - 1].chars.all(is_space) { end -= 1 }
  lines[start..end].join("\n")
}

// Turns each run of spaces, tabs and line endings into one space, unless it's only spaces. Such a
// run is removed instead where it's at an end of the whole paragraph or heading.
pub fn joined(text: Str, starts_block: Bool = false, ends_block: Bool = false) -> Text {
  chars = text.char_list()
  runs = chars.chunks_by(c => c == ' ' or is_lost(c))
  var kept = List<Char>()
  for at, run in runs {
    is_outer = (starts_block and at == 0) or (ends_block and at == runs.size - 1)
    if not run.any(is_lost) { kept.extend(run) } else if not is_outer { kept.push(' ') }
  }

  Text.from_chars(kept)
}

fn is_lost(c: Char) -> Bool { lost_character(c) is not none }
