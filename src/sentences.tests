import ./build { bold, code, italic, link, text }

// Returns what the reader sees, with a bar in place of each gap between sentences.
fn marked(content: [Inline]) -> Text {
  var seen = List<Seen>()
  add_seen(edit seen, content)

  var found = gaps(content), bytes = List<u8>()
  for shown in seen {
    bytes.push(if shown.is_breakable() and found.remove(0) { '|' } else { shown.byte })
  }

  expect found.is_empty()
  bytes.utf8_lossy()
}

test "a sentence ends at a period, a question mark or an exclamation mark, with any closers" {
  end = each(".", "?", "!", "...", "?!") + each("", `"`, "'", ")", `'")`)
  expect marked([text("Go{end} Now{end} Stop{end}")]) == "Go{end}|Now{end}|Stop{end}"
}

test "nothing else ends a sentence" {
  words = each("Go: Now", "Go) Now", "Go.] Now", "Go.” Now", "Go… Now", "Go.a Now", "Go.\u{a0}Now")
  expect marked([text(words)]) == words
}

test "spaces and another word have to follow" {
  words = each("Version 2.1", "Go.Now", "Go.", "Go. ", "Go.   ", "")
  expect marked([text(words)]) == words
  expect marked([text("Go.   Now")]) == "Go.  |Now"
}

test "only a small letter from a to z carries the sentence on" {
  expect marked([text("E.g. an hour.  zero? iPhone")]) == "E.g. an hour.  zero? iPhone"

  word = each("Lee", "2", "élan", "(a)", `"a"`, "-", "`", `{`)
  expect marked([text("Dr. {word}")]) == "Dr.|{word}"
}

test "bold, italic and link labels are read through, and targets aren't read" {
  expect marked([bold([text("Go"), italic([text(".")])]), link("a", [text(") ")]), text("Now")])
    == "Go.)|Now"
  expect marked([text("Go. "), bold([]), link("A. B", [italic([text("now")])])]) == "Go. now"
}

test "nothing in code ends a sentence, but code can begin one" {
  expect marked([code("a. B ."), text(" Now")]) == "a. B . Now"
  expect marked([text("Go."), code(")"), text(" Now")]) == "Go.) Now"
  expect marked([text("Go. "), code("PATH"), text(". "), code("ls")]) == "Go.|PATH. ls"
}

test "a space in code is seen, but is never the gap" {
  expect marked([text("Go."), code(" Now")]) == "Go. Now"
  expect marked([text("Go. "), code(" Now")]) == "Go.| Now"
  expect marked([text("Go. "), code(" now")]) == "Go.  now"
  expect marked([text("Go."), code(" "), text(" Now")]) == "Go. |Now"
}

test "there's no gap beside a line break" {
  expect marked([text("Go. "), :line_break, text("Now."), :line_break, text(" Stop")])
    == "Go. \nNow.\n Stop"
}
