// Says what no repair may change, for claims to use. A page's substance lists each of its
// characters that isn't white space, and each link's target, in reading order.
import ../page { Block, Inline }
import ./syntax

pub spec type Mark = character(Int) | target(Text)

pub spec fn is_visible(c: Int) -> Bool { not syntax.is_space(c) }
pub spec fn visible(text: [u8]) -> List<Int> { utf8_chars(text).filter(is_visible) }
pub spec fn of_text(text: [u8]) -> List<Mark> { visible(text).map(c => Mark.character(c)) }

pub spec fn of_blocks(blocks: [Block]) -> List<Mark> { blocks.flat_map(block => of_block(block)) }

pub spec fn of_block(block: Block) -> List<Mark> {
  match block {
    :heading(heading) => of_content(heading.content)
    :paragraph(span) => of_content(span.content)
    :list(list) => of_items(list.items)
    :literal(literal) => of_text(literal.text)
  }
}

pub spec fn of_items(items: [List<Block>]) -> List<Mark> { items.flat_map(item => of_blocks(item)) }

pub spec fn of_content(content: [Inline]) -> List<Mark> {
  content.flat_map(inline => of_inline(inline))
}

pub spec fn of_inline(inline: Inline) -> List<Mark> {
  match inline {
    :text(plain) | :code(plain) => of_text(plain.text)
    :bold(span) | :italic(span) => of_content(span.content)
    :link(link) => [Mark.target(link.target)] + of_content(link.content)
    :line_break => []
  }
}
