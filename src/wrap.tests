import ./build { prose }
import ./legacy

fn wrapped(sentence: Str, width: Int) -> Text {
  lines(sentence.words().map(word => "{word}"), width).join("\n")
}

test "lines are filled up to the width, counted in characters" {
  expect wrapped("aa bb cc dd e", 5) == "aa bb\ncc dd\ne"
  expect wrapped("éé üü ñ", 5) == "éé üü\nñ"
  expect wrapped("a unbreakable b", 5) == "a\nunbreakable\nb"
  expect wrapped("", 5) == ""
}

test "a marker takes the word before it down to its line" {
  marker = each("-", "*", "=", "===", "1.", "2024)")
  expect wrapped("open from nine {marker} x", 14) == "open from\nnine {marker} x"
}

test "a marker is quoted if no word can go before it" {
  expect wrapped("1. a", 20) == "[=1.=] a"
  expect wrapped("abcde - a", 5) == "abcde\n[=-=]\na"
  expect wrapped("a - - - - - -", 7) == "a - - -\n[=-=] -\n[=-=]"
}

test "a word that only resembles a marker is left alone" {
  word = each("--", "-5", "====", "1.5", ".", ")", "a.", "a=")
  expect wrapped("nine {word}", 4) == "nine\n{word}"
}

table Word | text: Str {
  short    | "a"
  long     | "longer"
  dash     | "-"
  star     | "*"
  equals   | "="
  three    | "==="
  four     | "===="
  number   | "12."
  bracket  | "3)"
}

type Width = Int where -2 <= it <= 20

test "wrapped words fit, and the old parser reads them as the same paragraph" (
  first: Word,
  rest: List<Word>,
  width: Width,
) {
  sentence = first.text + rest.map(word => " {word.text}").join("")
  markup = wrapped(sentence, width)
  expect legacy.parse(markup).blocks == [prose(sentence)]
  expect markup.lines().all(line => line.char_count() <= width or not line.has(' '))
}

// The proofs rest on specs/syntax.stet's account of the parser, so this holds it to the real one.
test "a short word is a marker exactly when the old parser opens a block with it" {
  symbols: List<Text> = ["", "*", "-", "=", "0", "9", ".", ")", "+", "#", "a", "٣"]
  for a in symbols[1..] {
    for b in symbols {
      for c in symbols {
        for last in ["", "=", ".", ")"] {
          word = "{a}{b}{c}{last}"
          expect is_marker(word) == (legacy.parse("a\n{word} b").blocks.size == 2)
        }
      }
    }
  }
}
