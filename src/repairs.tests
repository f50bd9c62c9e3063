import ./build {
  bold, bullets, code, heading, italic, link, literal, page_of, paragraph, prose, steps, text,
}

fn repaired(blocks: [Block]) -> List<Block> { apply(page_of(blocks)).page.blocks }

fn changes(blocks: [Block]) -> List<Text> {
  apply(page_of(blocks)).changes.map(change => "{change.location}: {change.repair.name}")
}

fn remaining(blocks: [Block]) -> List<Text> {
  apply(page_of(blocks)).remaining.map(obstacle => "{obstacle.location}: {obstacle.reason.name}")
}

test "each repair is made at any depth, and listed in order at its place in the original" {
  original = [
    bullets([]),
    steps([
      [
        heading(5, [text("Step\tone"), bold([text(" now\n")])]),
        bullets([]),
        literal("\r\{\{\{x\r}}}\r\t\r"),
      ],
      [paragraph([text("Run  "), code("ls\n  -l"), link("faq", [italic([text("the\r\nFAQ")])])])],
      [steps([])],
    ]),
    literal("\nplain\n"),
  ]

  expect repaired(original) == [
    steps([
      [paragraph([bold([text("Step one"), bold([text(" now ")])])]), literal("\{\{\{x\n}}}")],
      [paragraph([text("Run  "), code("ls -l"), link("faq", [italic([text("the FAQ")])])])],
      [],
    ]),
    literal("\nplain\n"),
  ]

  expect changes(original) == [
    "blocks[0]: empty_list",
    "blocks[1].items[0][0]: deep_heading",
    "blocks[1].items[0][0].content[0].text: white_space",
    "blocks[1].items[0][0].content[1].content[0].text: white_space",
    "blocks[1].items[0][1]: empty_list",
    "blocks[1].items[0][2].text: line_endings",
    "blocks[1].items[0][2].text: tabs",
    "blocks[1].items[0][2].text: blank_lines",
    "blocks[1].items[1][0].content[1].text: white_space",
    "blocks[1].items[1][0].content[2].content[0].content[0].text: white_space",
    "blocks[1].items[2][0]: empty_list",
  ]

  expect remaining(original) == []
}

test "white space is removed only from a text that's a block's own first or last inline" {
  loose = text("\na\n")
  expect repaired([paragraph([loose, loose, loose])])
    == [paragraph([text("a "), text(" a "), text(" a")])]
  expect repaired([heading(3, [loose]), heading(4, [loose])])
    == [heading(3, [text("a")]), paragraph([bold([text("a")])])]
  expect repaired([paragraph([code("\na\n")]), paragraph([bold([loose])]), prose("\n")])
    == [paragraph([code(" a ")]), paragraph([bold([text(" a ")])]), prose("")]
  expect repaired([paragraph([text(""), loose, :line_break])])
    == [paragraph([text(""), text(" a "), :line_break])]
}

test "what can't be repaired is found at its place in the original" {
  expect remaining([
    bullets([]),
    bullets([[bullets([]), heading(6, [text("\t"), link("a\tb", [link("c", [])]), code("`\n}")])]]),
  ])
    == [
      "blocks[1].items[0][1].content[1].target, character 2: tab",
      "blocks[1].items[0][1].content[1].content[0]: nested_link",
      "blocks[1].items[0][1].content[2].text: code",
    ]
}

test "a repair can bring an obstacle about, or clear one that it isn't meant for" {
  fence = literal("}}}")
  expect remaining([fence, bullets([]), bullets([]), literal("a\r}}}")])
    == ["blocks[3].text: fence"]
  expect remaining([literal("a\r}}}"), fence]) == ["blocks[1].text: fence"]
  expect remaining([prose("a"), bullets([]), fence]) == []
  expect remaining([paragraph([code("`a}\t")])]) == []
}

test "a repaired page has just the obstacles that were found, and needs no repair" (page: Page) {
  once = apply(page)
  expect once.remaining.map(each => each.reason)
    == obstacles.find(once.page).map(each => each.reason)
  expect apply(once.page).changes == []
}
