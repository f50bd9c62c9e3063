// A support article as a structured document, and its form in JSON.
import json { Json }
import ./specs/reading
import ./specs/spellable
import ./spelling

pub data Page { blocks: List<Block> }

pub type Block = heading(Heading) | paragraph(Span) | list(ItemList) | literal(PlainText)
pub type Level = Int where 1 <= it <= 6  // as in HTML
pub data Heading { level: Level, content: List<Inline> }
pub data ItemList { ordered: Bool = false, items: List<List<Block>> }

pub type Inline =
  | text(PlainText)
  | code(PlainText)
  | bold(Span)
  | italic(Span)
  | link(Link)
  | line_break

pub data PlainText { text: Text }
pub data Span { content: List<Inline> }
pub data Link { target: Text, content: List<Inline> }

pub Page is Json
pub Block is Json { tag = :member("type") }

pub Inline is Json {
  tag = :member("type")
  line_break as "break"
}

// An unknown field is refused, since skipping it could silently drop part of an article.
pub fn Page.from_json(source: [u8]) -> Page { json.decode_strict<Page>(source) }

// The JSON reader was given these bytes, and answered with this page.
pub spec fn was_decoded(source: [u8], page: Page) -> Bool {
  any Page.from_json(given) returned decoded { given == source and decoded == page }
}

// Joins neighboring texts and drops empty ones, since no reader could see where one text ends and
// the next begins. Two pages have the same text and structure if they're equal once tidied.
pub fn Page.tidied(self) -> Page {
  // No text or structure is lost, added or moved.
  claim reading.of_blocks(result.blocks) == reading.of_blocks(@blocks)
  claim if spellable.all_blocks(@blocks) { spellable.all_blocks(result.blocks) }

  Page { blocks: tidy_blocks(@blocks) }
}

fn tidy_blocks(blocks: [Block]) -> List<Block> {
  claim reading.of_blocks(result) == reading.of_blocks(blocks)
  claim if spellable.all_blocks(blocks) { spellable.all_blocks(result) }

  var tidied = List<Block>()
  for at, block in blocks {
    invariant spelling.absorbs_indent(tidied.last()) == spelling.absorbs_indent(blocks.get(at - 1))

    tidied.push(tidy_block(block))
  }

  tidied
}

fn tidy_block(block: Block) -> Block {
  claim reading.of_block(result) == reading.of_block(block)
  claim spelling.absorbs_indent(result) == spelling.absorbs_indent(block)
  claim every is_absorbed: Bool {
    if spellable.one_block(block, is_absorbed) { spellable.one_block(result, is_absorbed) }
  }

  match block {
    :heading(heading) => :heading(Heading { ..heading, content: tidy(heading.content) })
    :paragraph(span) => :paragraph(Span { content: tidy(span.content) })
    :list(list) => :list(ItemList { ordered: list.ordered, items: tidy_items(list.items) })
    :literal(_) => block
  }
}

fn tidy_items(items: [List<Block>]) -> List<List<Block>> {
  claim reading.of_items(result) == reading.of_items(items)
  claim if spellable.all_items(items) { spellable.all_items(result) }

  var tidied = List<List<Block>>()
  for item in items { tidied.push(tidy_blocks(item)) }

  tidied
}

fn tidy(content: [Inline]) -> List<Inline> {
  claim reading.of_content(result) == reading.of_content(content)
  claim if spellable.all_content(content) { spellable.all_content(result) }

  var tidied = List<Inline>()
  for at, inline in content {
    invariant reading.of_content(tidied) == reading.of_content(content[..at])
    invariant if spellable.all_content(content) { spellable.all_content(tidied) }

    match inline {
      :text(added) => {
        if edit tidied.last() is some(:text(previous)) {
          previous.text.add(added.text)
        } else if not added.text.is_empty() {
          tidied.push(inline)
        }
      }
      :bold(span) => tidied.push(:bold(Span { content: tidy(span.content) }))
      :italic(span) => tidied.push(:italic(Span { content: tidy(span.content) }))
      :link(link) => tidied.push(:link(Link { target: link.target, content: tidy(link.content) }))
      :code(_) | :line_break => tidied.push(inline)
    }
  }

  tidied
}
