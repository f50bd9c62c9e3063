const line_endings: List<Text> = [
  "\n",
  "\r\n",
  "\r",
  "\u{b}",
  "\u{c}",
  "\u{1c}",
  "\u{1d}",
  "\u{1e}",
  "\u{85}",
  "\u{2028}",
  "\u{2029}",
]

test "each line ending becomes one LF" {
  for ending in line_endings { expect with_lf_endings("a{ending}é{ending}") == "a\né\n" }
  expect with_lf_endings("\r\r\n\n\r") == "\n\n\n\n"
  expect with_lf_endings("\t \u{1f}\u{a0}") == "\t \u{1f}\u{a0}"
}

test "a tab reaches the next multiple of eight characters in its own line" {
  expect with_tabs_expanded("\ta\tb") == "        a       b"
  expect with_tabs_expanded("1234567\t|12345678\t|") == "1234567 |12345678       |"
  expect with_tabs_expanded("abc\né😀\t|") == "abc\né😀      |"
}

test "outer blank lines go only from a block with a closing fence" {
  expect without_outer_blank_lines("\n \u{a0}\n a\n\n }}} \n\u{3000}\n") == " a\n\n }}} "
  expect without_outer_blank_lines("\n}}}}\n") == "\n}}}}\n"
}

test "a run with a tab or a line ending becomes one space, and other white space stays" {
  for ending in line_endings { expect joined("a {ending} \t b{ending}c") == "a b c" }
  expect joined("  a  b\u{a0}\t\u{a0}c  ") == "  a  b\u{a0} \u{a0}c  "
}

test "such a run is removed at an end of its block" {
  expect joined(" \na\n ") == " a "
  expect joined(" \na\n ", starts_block: true) == "a "
  expect joined(" \na\n ", ends_block: true) == " a"
  expect joined("\n", starts_block: true) == "" and joined("\n", ends_block: true) == ""
  expect joined(" a\nb ", starts_block: true, ends_block: true) == " a b "
}
