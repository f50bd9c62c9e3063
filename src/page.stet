// A support article as a structured document, and its form in JSON.
import json { Json }

pub data Page { blocks: List<Block> }

pub type Block = heading(Heading) | paragraph(Span) | list(ItemList) | literal(Verbatim)
pub type Level = Int where 1 <= it <= 6  // as in HTML
pub data Heading { level: Level, content: List<Inline> }
pub data ItemList { ordered: Bool = false, items: List<List<Block>> }

pub type Inline =
  | text(Verbatim)
  | code(Verbatim)
  | bold(Span)
  | italic(Span)
  | link(Link)
  | line_break

pub data Verbatim { text: Text }
pub data Span { content: List<Inline> }
pub data Link { target: Text, content: List<Inline> }

pub Page is Json
pub Block is Json { tag = :member("type") }

pub Inline is Json {
  tag = :member("type")
  line_break as "break"
}

// An unknown field is refused, since skipping it could silently drop part of an article.
pub fn Page.from_json(source: [u8]) -> Page { json.decode_strict<Page>(source) }

// Joins neighboring texts and drops empty ones, since no reader could see where one text ends and
// the next begins. Two pages have the same text and structure if they're equal once tidied.
pub fn Page.tidied(self) -> Page { Page { blocks: tidy_blocks(@blocks) } }

fn tidy_blocks(blocks: [Block]) -> List<Block> {
  blocks.map(block => match block {
    :heading(heading) => Block.heading(Heading { ..heading, content: tidy(heading.content) })
    :paragraph(span) => :paragraph(Span { content: tidy(span.content) })
    :list(list) => :list(ItemList { ordered: list.ordered, items: list.items.map(tidy_blocks) })
    :literal(_) => block
  })
}

fn tidy(content: [Inline]) -> List<Inline> {
  var tidied = List<Inline>()
  for inline in content {
    match inline {
      :text(added) => {
        if edit tidied.last() is some(:text(previous)) {
          previous.text.add(added.text)
        } else if not added.text.is_empty() {
          tidied.push(inline)
        }
      }
      :bold(span) => tidied.push(:bold(Span { content: tidy(span.content) }))
      :italic(span) => tidied.push(:italic(Span { content: tidy(span.content) }))
      :link(link) => tidied.push(:link(Link { target: link.target, content: tidy(link.content) }))
      :code(_) | :line_break => tidied.push(inline)
    }
  }

  tidied
}
