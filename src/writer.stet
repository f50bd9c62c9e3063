// Lays a page's blocks out as lines of markup.
import ./inlines
import ./obstacles { Obstacle }
import ./page { Block, Heading, Inline, ItemList, Page }
import ./specs/faults
import ./specs/spellable
import ./specs/syntax
import ./spelling
import ./wrap

pub data Layout {
  width: Int,         // Paragraphs are wrapped to this many characters, including their indent.
  by_sentence: Bool,  // Each of their sentences starts a line.
}

pub data Inexpressible { obstacles: List<Obstacle> }

pub fn write(page: Page, layout: Layout) -> Text {
  claim never panics except ["deep recursion"]

  // A page is refused exactly when it has a fault, and the refusal lists them all.
  claim succeeds == faults.in_page(page).is_empty()
  claim if fails Inexpressible(e) { obstacles.as_faults(e.obstacles) == faults.in_page(page) }

  // Every paragraph is split into sentences if that's asked for, and otherwise none is.
  claim before inlines.paragraph_runs(_, splits) { splits == layout.by_sentence }

  found = obstacles.find(page)
  if not found.is_empty() { fail Inexpressible { obstacles: found } }

  block_lines(page.tidied().blocks, layout).map(line => line + "\n").join("")
}

fn block_lines(blocks: [Block], layout: Layout, in_item: Bool = false) -> List<Text> {
  proved require spellable.all_blocks(blocks)
  claim before inlines.paragraph_runs(_, splits) { splits == layout.by_sentence }

  var lines = List<Text>(), is_alternate = false
  for at, block in blocks {
    previous = blocks.get(at - 1)

    // A sublist goes right under the paragraph that introduces it.
    is_tight = in_item and block is :list(_) and previous is some(:paragraph(_))
    if at > 0 and not is_tight { lines.push("") }

    match block {
      :heading(heading) => lines.push(heading_line(heading))
      :paragraph(span) => lines.append(paragraph_lines(span.content, layout))
      :literal(literal) => lines.append(literal_lines(literal.text, previous))
      :list(list) => {
        // Two lists in a row are read as one if they have the same kind of marker.
        is_alternate =
          previous is some(:list(before)) and before.ordered == list.ordered and not is_alternate
        lines.append(list_lines(list, is_alternate, layout))
      }
    }
  }

  lines
}

fn heading_line(heading: Heading) -> Text {
  proved require spellable.all_content(heading.content)

  marks = "=".repeat(heading.level)
  var words = [marks] + inlines.heading_words(heading.content)

  // The parser drops one run of closing marks, so a title that ends in some needs its own.
  if words.size > 2 and words[words.size - 1].trim_chars("=").is_empty() { words.push(marks) }
  words.join(" ")
}

fn paragraph_lines(content: [Inline], layout: Layout) -> List<Text> {
  proved require spellable.all_content(content)
  claim every line in result { syntax.is_line(line) }

  // Each run is wrapped by itself, so it starts a line.
  spec runs = inlines.paragraph_runs(content, layout.by_sentence)
  claim result == runs.flat_map(words => wrap.lines(words, layout.width))

  inlines.paragraph_runs(content, layout.by_sentence)
    .flat_map(words => wrap.lines(words, layout.width))
}

fn literal_lines(literal: Str, previous: read Block?) -> List<Text> {
  proved require spelling.can_spell_literal(literal, spelling.absorbs_indent(previous))

  lines = literal.split('\n').map(line => "{line}")
  match spelling.literal_style(literal, previous) else spelling.missed_obstacle() {
    :fenced => [`{{{`] + lines + ["}}}"]
    :indented => lines.map(line => indented(line, 4))
  }
}

fn list_lines(list: ItemList, is_alternate: Bool, layout: Layout) -> List<Text> {
  proved require spellable.all_items(list.items)
  claim before inlines.paragraph_runs(_, splits) { splits == layout.by_sentence }

  var lines = List<Text>()
  for at, item in list.items {
    marker = item_marker(list.ordered, is_alternate, at + 1)
    indent = marker.size + 1
    narrowed = Layout { ..layout, width: max(layout.width, indent) - indent }
    body = block_lines(item, narrowed, in_item: true)
    if body.is_empty() { lines.push(marker) }
    for row, line in body {
      lines.push(if row == 0 { "{marker} {line}" } else { indented(line, indent) })
    }
  }

  lines
}

table item_marker(is_ordered: Bool, is_alternate: Bool, number: Int) -> Text {
  false | false | _ => "*"
  false | true  | _ => "-"
  true  | false | _ => "{number}."
  true  | true  | _ => "{number})"
}

fn indented(line: Str, columns: Int) -> Text {
  if line.is_empty() { "" } else { " ".repeat(columns) + line }
}
