// These pin down the old parser, quirks included, since the writer is built on them.
import ./build {
  bold, bullets, code, heading, italic, link, literal, page_of, paragraph, prose, steps, text,
}

test "headings have three levels, and lose their closing marks" {
  expect parse("= A\n=== B ===\n==== C").blocks
    == [heading(1, [text("A")]), heading(3, [text("B")]), prose("==== C")]
  expect parse("== x =\n== x = ==\n=").blocks
    == [heading(2, [text("x")]), heading(2, [text("x =")]), heading(1, [])]
}

test "a marker at the start of any line ends a paragraph" {
  expect parse("from 9\n- 5").blocks == [prose("from 9"), bullets([[prose("5")]])]
  expect parse("in\n2024.").blocks == [prose("in"), steps([[]])]
  expect parse("a\n= b").blocks == [prose("a"), heading(1, [text("b")])]
  expect parse("a\n-5\n1.5\n     b").blocks == [prose("a -5 1.5 b")]
}

test "lists nest by indent, and only another marker starts a new list" {
  expect parse("1. a\n   * b\n\n   c\n7. d").blocks
    == [steps([[prose("a"), bullets([[prose("b")]]), prose("c")], [prose("d")]])]
  expect parse("* a\n\n\n* b\n- c").blocks
    == [bullets([[prose("a")], [prose("b")]]), bullets([[prose("c")]])]
}

test "a literal block is fenced or indented" {
  expect parse("\{\{\{\n\n * a\n  }}}\nb").blocks == [literal("\n * a"), prose("b")]
  expect parse("    }}}\n\n     a\n\nb").blocks == [literal("}}}\n\n a"), prose("b")]
  expect parse("* a\n\n    b").blocks == [bullets([[prose("a"), prose("b")]])]
}

test "bold, italic, code, links and breaks each have two spellings" {
  a = [text("a")]
  expect parse(each("*a*", "[b:a]")).blocks == [paragraph([bold(a)])]
  expect parse(each("_a_", "[i:a]")).blocks == [paragraph([italic(a)])]
  expect parse(each("`*`", `{{*}}`)).blocks == [paragraph([code("*")])]
  expect parse(each("[[a]]", `[["a"|a]]`)).blocks == [paragraph([link("a", a)])]
  expect parse(each("a\\\n a", "a[br]a")).blocks == [paragraph([text("a"), :line_break, text("a")])]
}

test "stars and underscores only count at the edge of a word, and needn't be closed" {
  expect parse("2*3 * snake_case").blocks == [prose("2*3 * snake_case")]
  expect parse("*.txt files").blocks == [paragraph([bold([text(".txt files")])])]
  expect parse("*a*b").blocks == [paragraph([bold([text("a*b")])])]
}

test "a backslash escapes only three characters, and a verbatim span escapes the rest" {
  expect parse(`\* \[ \\ \] \-`).blocks == [prose(`* [ \ \] \-`)]
  expect parse(`\_a_`).blocks == [paragraph([text(`\`), italic([text("a")])])]
  expect parse("[=_a_  *b*=]").blocks == [prose("_a_  *b*")]
}

test "links don't nest" {
  expect parse("[[a|[[b|c]]").blocks == [paragraph([link("a", [text("[[b|c")])])]
}

test "white space collapses, tabs are expanded, and odd line endings end lines" {
  expect parse(" a \u{a0} b ").blocks == [prose("a b")]
  expect parse("\{\{\{\n\ta\r\nb\u{2028}c\n}}}").blocks == [literal("        a\nb\nc")]
}

test "markup that nests too deeply is a failure, and not a crash" {
  expect parse("[b:".repeat(200)) fails json.Error { .. }
  expect parse(each("[b:", "* ").repeat(5000)) fails glue.LibraryError { .. }
}

test "the old writer gets an ordinary page through" {
  page = page_of([
    heading(1, [text("Sign in")]),
    steps([[paragraph([text("Open "), bold([text("Settings")]), text(" on your phone.")])]]),
    bullets([[prose("a"), bullets([[paragraph([link("faq", [code("b")])])]])]]),
    literal("  c"),
  ])
  expect write(page, 20)
    == "= Sign in\n\n1. Open *Settings*\n  on your phone.\n\n* a\n\n  * [[faq|`b`]]\n\n\{\{\{\n  c\n}}}\n"
  expect try_old_writer(page, 20) == :intact
}

test "the old writer damages awkward pages" {
  block = each(
    prose("Open daily from nine - five"),
    prose("Edit __init__.py"),
    paragraph([bold([text("un")]), text("do")]),
    paragraph([code("echo `date`")]),
    literal("a\n}}}\nb"),
    steps([[literal("  indented")]]),
  )
  expect try_old_writer(page_of([prose("Fine."), block]), 20) == :damaged(1)
}

test "a block that's missing or extra is damage" {
  page = page_of([prose("a"), prose("b")])
  expect read_back(page, "a") == :damaged(1)
  expect read_back(page, "a\n\nb\n\nc") == :damaged(2)
}

test "an exception in the old module is a failure of that page" {
  expect try_old_writer(page_of([prose("[b:".repeat(5000))]), 20) is :failed(_)
}

test "the old parser is stopped when its time is up, and the next call is answered" {
  title = each("[[", "[= ", `{{ `).repeat(100_000)
  expect try_old_writer(page_of([heading(1, [text(title)])]), 20, limit: 200ms) == :too_slow
  expect try_old_writer(page_of([prose("a")]), 20) == :intact
}

test "the old writer is stopped when its time is up" {
  page = page_of([prose("a".repeat(5_000_000))])
  expect write(page, 1, limit: 200ms) fails TooSlow {}
  expect try_old_writer(page, 1, limit: 200ms) == :too_slow
}
