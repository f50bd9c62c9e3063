// Tries the writer against the real Python parser, in both directions. Whatever it writes has to
// read back, and it has to write any page that the parser can produce.
import random
import ./build {
  at_width, bold, code, heading, italic, link, literal, page_of, paragraph, prose, text,
}
import ./legacy
import ./page { Block, Heading, Inline, ItemList, Page }
import ./writer { Layout }

// Everything that means something to the parser, with a few things that don't.
const scraps: List<Text> = [
  "a",
  "b",
  "word",
  "é",
  "7",
  " ",
  " ",
  " ",
  "  ",
  "\u{a0}",
  "\u{1f}",
  "*",
  "_",
  "-",
  "=",
  "==",
  "1.",
  "2)",
  "`",
  `{`,
  "}",
  `{{`,
  "}}",
  `{{{`,
  "}}}",
  "[",
  "]",
  "[[",
  "]]",
  "|",
  `"`,
  `\`,
  "[=",
  "=]",
  "[b:",
  "[i:",
  "[br]",
  "[[a|",
  " - ",
  " * ",
  " = ",
  " 3. ",
]

const line_starts: List<Text> = [
  "", "", "", " ", "  ", "   ", "    ", "      ", "* ", "- ", "1. ", "10) ", "  * ", "= ", "=== ",
]

fn pick(edit rng: random.Rng, choices: [Text]) -> Text { choices[rng.below(choices.size)] }

fn random_text(edit rng: random.Rng, most_scraps: Int) -> Text {
  var joined = ""
  for _ in 0..rng.below(most_scraps + 1) { joined.add(pick(edit rng, scraps)) }
  joined
}

fn random_lines(edit rng: random.Rng, most_lines: Int) -> Text {
  var lines = List<Text>()
  for _ in 0..rng.below(most_lines + 1) {
    start = pick(edit rng, line_starts)
    rest = if rng.chance(0.3) {
      pick(edit rng, ["", `{{{`, "}}}"])
    } else {
      random_text(edit rng, 8)
    }

    lines.push(start + rest)
  }

  lines.join("\n")
}

fn random_content(edit rng: random.Rng, depth: Int) -> List<Inline> {
  var content = List<Inline>()
  for _ in 0..rng.below(depth + 2) {
    content.push(match rng.below(if depth == 0 { 5 } else { 10 }) {
      0..=2 => text(random_text(edit rng, 5))
      3 => code(random_text(edit rng, 2))
      4 => :line_break
      5 | 6 => bold(random_content(edit rng, depth - 1))
      7 | 8 => italic(random_content(edit rng, depth - 1))
      else => {
        target = random_text(edit rng, 2)
        link(
          target,
          if rng.chance(0.3) { [text(target)] } else { random_content(edit rng, depth - 1) },
        )
      }
    })
  }

  content
}

fn random_blocks(edit rng: random.Rng, depth: Int) -> List<Block> {
  var blocks = List<Block>()
  for _ in 0..rng.below(4) {
    blocks.push(match rng.below(if depth == 0 { 4 } else { 7 }) {
      0 => :heading(Heading { level: rng.between(1, 3), content: random_content(edit rng, 2) })
      1 | 2 => paragraph(random_content(edit rng, 3))
      3 => literal(random_lines(edit rng, 3))
      else => {
        var items = List<List<Block>>()
        for _ in 0..=rng.below(2) { items.push(random_blocks(edit rng, depth - 1)) }
        :list(ItemList { ordered: rng.chance(0.5), items })
      }
    })
  }

  blocks
}

test "whatever is written reads back" {
  set_time_limit(120s)
  var rng = random.new(1), written = 0
  for _ in 0..10_000 {
    page = page_of(random_blocks(edit rng, 3))
    width = rng.between(1, 40)
    markup = writer.write(page, at_width(width)) catch writer.Inexpressible(_) { continue }
    expect legacy.parse(markup) == page.tidied()
    expect legacy.parse(writer.write(page, Layout { width, by_sentence: true })) == page.tidied()
    written += 1
  }

  expect written > 6_000
}

test "whatever the parser can produce is written" {
  set_time_limit(120s)
  var rng = random.new(2)
  for _ in 0..10_000 {
    page = legacy.parse(random_lines(edit rng, 8))
    expect legacy.parse(writer.write(page, at_width(rng.between(1, 40)))) == page
  }
}

test "a generated page is either refused or reads back" (page: Page, width: u8, by_sentence: Bool) {
  markup = writer.write(page, Layout { width, by_sentence }) catch writer.Inexpressible(_) {
    return
  }

  expect legacy.parse(markup) == page.tidied()
}

test "the characters that are refused are just those that even a literal block loses" {
  set_time_limit(120s)
  for number in 0..0x3100 {
    c = Char.of(u32(number)) else continue
    if c == '\n' { continue }

    is_kept = legacy.parse("\{\{\{\na{c}a\n}}}").blocks == [literal("a{c}a")]
    page = page_of([prose("{c}"), paragraph([bold([text("{c}")]), link("{c}", [code("{c}")])])])
    if is_kept and c != '"' {
      expect legacy.parse(writer.write(page, at_width(1))) == page
    } else {
      expect writer.write(page, at_width(1)) fails writer.Inexpressible { .. }
    }
  }
}

test "every higher character survives as a word" {
  set_time_limit(120s)
  var words = "a"
  for number in 0x3100..=0x10ffff {
    if Char.of(u32(number)) is some(c) { words.add(" {c}") }
  }

  page = page_of([prose(words)])
  expect legacy.read_back(page, writer.write(page, at_width(72))) == :intact
}

// Random pages seldom put one particular scrap right beside one particular spelling.
test "every scrap is safe on both sides of every spelling, inside every span" {
  set_time_limit(120s)
  width = each(1, 72)
  a = [text("a")]
  neighbors = [
    code("a"),
    code("`"),
    bold(a),
    bold([]),
    italic(a),
    italic([]),
    link("a", a),
    link("b", a),
    Inline.line_break,
  ]
  for scrap in scraps {
    for neighbor in neighbors {
      content = [text(scrap), neighbor, text(scrap)]
      var spans: List<Inline> = [bold(content), italic(content), text("a"), bold(content)]
      if neighbor is not :link(_) { spans.push(link("x", content)) }

      page = page_of([paragraph(content), paragraph(spans), heading(1, content)])
      expect legacy.parse(writer.write(page, at_width(width))) == page
    }
  }
}

// A run gives the new markup no time limit, so it mustn't have what the parser is slow on.
test "a long line of any one scrap is quick to read back" {
  set_time_limit(120s)
  for scrap in scraps {
    page = page_of([heading(1, [text(scrap.repeat(40_000))])])
    expect legacy.read_back(page, writer.write(page, at_width(72)), limit: 5s) == :intact
  }
}
