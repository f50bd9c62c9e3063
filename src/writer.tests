import ./build { at_width, bullets, code, heading, literal, page_of, paragraph, prose, steps, text }
import ./legacy

// Returns the blocks' markup, after checking that the old parser reads it back.
fn written(blocks: [Block], width: Int = 72, by_sentence: Bool = false) -> Text {
  markup = write(page_of(blocks), Layout { width, by_sentence })
  expect legacy.parse(markup) == page_of(blocks).tidied()
  markup
}

test "nested lists are indented, and wrapped to what's left of the width" {
  sublist = bullets([[prose("open from nine - five")], []])
  expect written([steps([[prose("Call us"), sublist, prose("or write")], [prose("Wait")]])], 19)
    == """
      1. Call us
         * open from
           nine - five
         *

         or write
      2. Wait

      """
}

test "the indent grows with the item's number" {
  markup = written([steps(List.filled(100, [literal(" a")]))])
  expect markup.ends_with("99. \{\{\{\n     a\n    }}}\n100. \{\{\{\n      a\n     }}}\n")
}

test "lists in a row take turns with their markers" {
  item = [prose("a")]
  expect written([bullets([item]), bullets([item]), bullets([item]), steps([item]), steps([item])])
    == "* a\n\n- a\n\n* a\n\n1. a\n\n1) a\n"
}

test "an item may begin with any block, or with text that looks like one" {
  expect written([
    bullets([[bullets([[]])], [heading(1, [text("a")])], [literal("}}}")], [prose("- a")]]),
  ]) == "* *\n* = a\n*     }}}\n* [=-=] a\n"
}

test "a heading stays on one line, and keeps marks at its end" {
  expect written([heading(2, [text("a long title")])], 5) == "== a long title\n"
  expect written([heading(2, [text("Use =")])]) == "== Use = ==\n"
  expect written([heading(1, [text("=")]), heading(3, [])]) == "= =\n\n===\n"
}

test "a literal block is fenced, or indented if it has a closing fence" {
  expect written([literal("\n* a \n")]) == "\{\{\{\n\n* a \n\n}}}\n"
  expect written([literal("a\n\n }}}")]) == "    a\n\n     }}}\n"
  expect written([literal("a"), literal("}}}")]) == "\{\{\{\na\n}}}\n\n    }}}\n"
}

test "a marker is safe after a line break, or when it's split between texts" {
  expect written([paragraph([text("a"), :line_break, text("1"), text(". b")])]) == "a\\\n[=1.=] b\n"
}

test "an empty page is an empty file" { expect written([]) == "" }

test "a page with an obstacle gets no markup" {
  expect write(page_of([prose("a"), bullets([])]), at_width(72)) fails Inexpressible { .. }
}

test "the widest and the narrowest widths don't overflow" {
  list = [bullets([[prose("a b")]])]
  expect written(list, Int.max_value()) == "* a b\n"
  expect written(list, Int.min_value()) == "* a\n  b\n"
}

test "no wrapped line is a fence, or hides a marker before odd white space" {
  expect written([prose("a \{\{\{ -\u{a0}b")], 1) == "a\n[=\{\{\{=]\n[=-\u{a0}b=]\n"
  expect written([paragraph([text("a "), code("- b"), text(" "), code("\{ `")])], 1)
    == "a\n`- b`\n\{\{\{ `}}\n"
}

test "each sentence is wrapped by itself, in lists too" {
  two = prose("Call us. Open from nine - five.")
  expect written([two, steps([[bullets([[two]])]])], 19, by_sentence: true) == """
    Call us.
    Open from nine -
    five.

    1. * Call us.
         Open from
         nine - five.

    """
}

test "a sentence that begins like a marker has it quoted, and takes no word from the last one" {
  marker = each("-", "=", "2)")
  expect written([prose("Go on. {marker} Now")], by_sentence: true) == "Go on.\n[={marker}=] Now\n"
  expect written([prose("Go on. 2. Now")], by_sentence: true) == "Go on.\n[=2.=]\nNow\n"
}

test "headings and literal blocks aren't split into sentences" {
  blocks: List<Block> = [heading(1, [text("Go. Now")]), literal("Go. Now")]
  page = blocks + [bullets([blocks])]
  expect written(page, by_sentence: true) == written(page)
}
