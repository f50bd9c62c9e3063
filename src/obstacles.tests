import ./build {
  bold, bullets, code, heading, italic, link, literal, page_of, paragraph, prose, steps, text,
}

fn found(blocks: [Block]) -> List<Text> {
  find(page_of(blocks)).map(obstacle => "{obstacle.location}: {obstacle.reason.name}")
}

test "every obstacle is reported, in order, at its place in the untidied page" {
  expect found([
    heading(4, [text(""), text("a"), text("é\tb\n")]),
    steps([[], [prose("a"), bullets([[paragraph([bold([code("`}")])])]]), bullets([])]]),
    paragraph([link("a \"b\"", [italic([link("\r", [])])])]),
    literal("all:\n\tmake\r\n"),
  ])
    == [
      "blocks[0].level: deep_heading",
      "blocks[0].content[2].text, character 2: tab",
      "blocks[0].content[2].text, character 4: line_ending",
      "blocks[1].items[1][1].items[0][0].content[0].content[0].text: code",
      "blocks[1].items[1][2].items: empty_list",
      "blocks[2].content[0].target: target",
      "blocks[2].content[0].content[0].content[0]: nested_link",
      "blocks[2].content[0].content[0].content[0].target, character 1: line_ending",
      "blocks[3].text, line 2, character 1: tab",
      "blocks[3].text, line 2, character 6: line_ending",
    ]
}

test "code is refused only if it ends both kinds of span, or its line" {
  expect found([paragraph([code(each("`}}a", "`}"))])]) == ["blocks[0].content[0].text: code"]
  expect found([paragraph([code("a\n")])])
    == ["blocks[0].content[0].text, character 2: line_ending"]
  expect found([paragraph([code("}}"), code("`}a")])]) == []
}

test "a target is refused only if it needs quotes and has one" {
  expect found([paragraph([link(each(`"a`, `a"|`, `a"]`), [])])])
    == ["blocks[0].content[0].target: target"]
  expect found([paragraph([link(`a"`, []), link("a |]", [])])]) == []
}

test "a literal block with a closing fence is refused only where it can't be indented" {
  fence = literal("}}}")
  expect found([literal(each("\n}}}", "}}}\n", "}}}\n\u{a0}"))]) == ["blocks[0].text: fence"]
  expect found([each(bullets([[]]), fence), fence]) == ["blocks[1].text: fence"]
  expect found([fence, prose("a"), fence, literal("\n}}}}\n"), fence]) == []
}
