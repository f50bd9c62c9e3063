import ./build { bold, code, italic, link, paragraph, text }
import ./legacy

// Returns a paragraph's markup, after checking that the old parser reads it back, whether its words
// share lines or each has its own.
fn spelled(content: [Inline], by_sentence: Bool = false) -> Text {
  runs = paragraph_runs(content, by_sentence)
  for gap in [" ", "\n"] {
    expect legacy.parse(runs.map(words => words.join(gap)).join("\n")).blocks
      == [paragraph(content)]
  }

  runs.map(words => words.join(" ")).join("\n")
}

test "text is escaped by a backslash where the parser has one" {
  expect spelled([text(`snake_case a] {a} *.txt [1] C:\`)]) == `snake_case a] {a} \*.txt \[1] C:\\`
}

test "a word with no escape goes in a verbatim span" {
  expect spelled([text("see __init__ `a` \{\{b}} 5\u{a0}kg")])
    == "see [=__init__=] [=`a`=] [=\{\{b}}=] [=5\u{a0}kg=]"
  expect spelled([text("_=]")]) == "[=_==][=]=]"
  expect spelled([link("x", [text("a]")])]) == "[[x|[=a]=]]]"
  expect spelled([text(`{`), code("`")]) == "[=\{=]\{\{`}}"
}

test "spaces survive at the edges and in runs" {
  expect spelled([text(" a   b ")]) == "[= =]a [=  =]b[= =]"
  expect spelled([text("a "), :line_break, text(" b")]) == "a \\\n[= =]b"
  expect spelled([]) == "[==]"
}

test "stars and underscores are used where they work, and brackets elsewhere" {
  a = text("a")
  expect spelled([text("("), bold([italic([a]), text(" b")]), text(")")]) == "(*_a_ b*)"
  expect spelled([bold([text("un")]), text("do")]) == "[b:un]do"
  expect spelled([text("re"), italic([text("do")])]) == "re[i:do]"
  expect spelled([bold([text("a ")]), italic([text(" b")]), bold([])]) == "[b:a ][i: b][b:]"
  expect spelled([bold([bold([a])])]) == "*[b:a]*"
  expect spelled([bold([a, :line_break])]) == "[b:a\\\n]"
}

test "code goes in backticks unless it has one" {
  expect spelled([code("a  *b*}}")]) == "`a  *b*}}`"
  expect spelled([code("echo `date`")]) == "\{\{echo `date`}}"
}

test "a link's target is quoted if it has to be, and isn't repeated as its label" {
  expect spelled([link("a_b", [text("a_b")])]) == "[[a_b]]"
  expect spelled([link("my file|2", [bold([text("a b")])])]) == `[["my file|2"|*a b*]]`
  expect spelled([link("", [])]) == `[[""|]]`
}

test "a break ends its line, unless there can be no next line" {
  content = [text("a"), :line_break, text("b"), :line_break]
  expect spelled(content) == "a\\\nb[br]"
  expect heading_words(content) == ["a[br]b[br]"]
}

fn bare_link(target: Str) -> Inline { link(target, [text(target)]) }

test "a sentence starts a run, whatever is escaped or spelled out before it" {
  content = [text("é *_ "), code("` "), :line_break, bare_link("a b"), text(". Go. Now")]
  expect spelled(content, by_sentence: true) == "é [=*_=] \{\{` }}\\\n[[\"a b\"]].\nGo.\nNow"
  expect spelled(content) == "é [=*_=] \{\{` }}\\\n[[\"a b\"]]. Go. Now"
}

test "the spaces between sentences survive, in or beside a span" {
  expect spelled([text("Go.   Now. ")], by_sentence: true) == "Go.\n[=  =]Now.[= =]"
  expect spelled([bold([text("Go. ")]), text("Now")], by_sentence: true) == "[b:Go.\n]Now"
  expect spelled([bold([text("Go. ")]), text(" Now")], by_sentence: true) == "[b:Go. ]\nNow"
  expect spelled([text("Go. "), :line_break, text("Now")], by_sentence: true) == "Go. \\\nNow"
}

test "a target is repeated as its label only if a sentence needs a line to end there" {
  expect spelled([bare_link("Go. Now")]) == `[["Go. Now"]]`
  expect spelled([bare_link("Go. Now")], by_sentence: true) == "[[\"Go. Now\"|Go.\nNow]]"
  expect spelled([text("Go."), bare_link(" Now")], by_sentence: true) == "Go.[[\" Now\"|\nNow]]"
  expect spelled([bare_link("Go. "), text("Now")], by_sentence: true) == "[[\"Go. \"|Go.\n]]Now"
  expect spelled([bare_link("Go. "), text("now")], by_sentence: true) == `[["Go. "]]now`
  expect spelled([text("Go. "), bare_link("Ask us."), text(" Now")], by_sentence: true)
    == "Go.\n[[\"Ask us.\"]]\nNow"
}
