import ./build { bold, bullets, heading, link, page_of, paragraph, prose, text }

test "a heading's content counts one deeper if it will be made bold" {
  a = [text("a")]
  expect deepest_once_repaired(page_of([prose("a"), heading(3, a)])) == "blocks[0].content[0]"
  expect deepest_once_repaired(page_of([prose("a"), heading(4, a)])) == "blocks[1].content[0]"
  expect deepest_once_repaired(page_of([
    bullets([]),
    bullets([[], [paragraph([]), heading(4, [])]]),
  ])) == "blocks[1].items[1][1]"
  expect deepest_once_repaired(page_of([heading(4, [bold(a), bold([link("x", a)])])]))
    == "blocks[0].content[1].content[0].content[0]"
}
