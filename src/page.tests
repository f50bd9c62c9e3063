import ./build { bold, bullets, code, heading, italic, link, literal, page_of, paragraph, text }

test "every kind of block and inline is read from JSON" {
  source = """
    \{"blocks": [
      \{"type": "heading", "level": 2, "content": [\{"type": "code", "text": "ls"}]},
      \{"type": "list", "items": [[\{"type": "literal", "text": "a"}], []]},
      \{"type": "paragraph", "content": [
        \{"type": "bold", "content": [\{"type": "italic", "content": []}]},
        \{"type": "break"},
        \{"type": "link", "target": "faq", "content": [\{"type": "text", "text": "FAQ"}]}
      ]}
    ]}
    """
  expect Page.from_json(source) == page_of([
    heading(2, [code("ls")]),
    bullets([[literal("a")], []]),
    paragraph([bold([italic([])]), :line_break, link("faq", [text("FAQ")])]),
  ])
}

test "an unknown field or kind of block is refused, with its location" {
  expect Page.from_json(
    `{"blocks": [{"type": "list", "start": 4, "items": []}]}`
  ) fails json.Error { path: "blocks[0].start", .. }
  expect Page.from_json(`{"blocks": [{"type": "table"}]}`) fails json.Error {
    path: "blocks[0].type",
    ..,
  }
}

test "tidying joins texts at every depth, and changes nothing else" {
  split = [text("a"), text(""), text(" b")]
  joined = [text("a b")]
  expect page_of([
    heading(1, split),
    bullets([[paragraph([text(""), bold(split), italic(split), link("x", split)])]]),
    paragraph([code(""), code("a"), bold([text("")]), bold([]), :line_break]),
  ]).tidied()
    == page_of([
      heading(1, joined),
      bullets([[paragraph([bold(joined), italic(joined), link("x", joined)])]]),
      paragraph([code(""), code("a"), bold([]), bold([]), :line_break]),
    ])
}
