// Says what "the same text and structure" means, for claims to use. A page's reading lists all that
// a reader meets in it, in order. It leaves out only where one text ends and the next begins.
import ../page { Block, Inline }

pub spec type Sign =
  | byte(u8)
  | code(Text)
  | line_break
  | literal(Text)
  // Each of these opens a part of the page, which lasts until its own `end`.
  | bold
  | italic
  | link(target: Text)
  | heading(level: Int)
  | paragraph
  | list(ordered: Bool)
  | item
  | end

pub spec fn enclosed(opener: Sign, inside: [Sign]) -> List<Sign> { [opener] + inside + [Sign.end] }

pub spec fn of_blocks(blocks: [Block]) -> List<Sign> { blocks.flat_map(block => of_block(block)) }

pub spec fn of_block(block: Block) -> List<Sign> {
  match block {
    :heading(heading) => enclosed(:heading(heading.level), of_content(heading.content))
    :paragraph(span) => enclosed(:paragraph, of_content(span.content))
    :list(list) => enclosed(:list(list.ordered), of_items(list.items))
    :literal(literal) => [:literal(literal.text)]
  }
}

pub spec fn of_items(items: [List<Block>]) -> List<Sign> {
  items.flat_map(item => enclosed(:item, of_blocks(item)))
}

pub spec fn of_content(content: [Inline]) -> List<Sign> {
  content.flat_map(inline => of_inline(inline))
}

pub spec fn of_inline(inline: Inline) -> List<Sign> {
  match inline {
    :text(plain) => plain.text.bytes.map(byte => Sign.byte(byte))
    :code(code) => [:code(code.text)]
    :bold(span) => enclosed(:bold, of_content(span.content))
    :italic(span) => enclosed(:italic, of_content(span.content))
    :link(link) => enclosed(:link(link.target), of_content(link.content))
    :line_break => [:line_break]
  }
}
