// Says what the writer takes for granted, for claims to use: every code span, link target and
// literal block has a spelling. The search for obstacles shows that, and tidying keeps it true.
import ../page { Block, Inline }
import ../spelling

pub spec fn all_blocks(blocks: [Block]) -> Bool {
  every at in 0..blocks.size {
    one_block(blocks[at], spelling.absorbs_indent(blocks.get(at - 1)))
  }
}

pub spec fn one_block(block: Block, is_absorbed: Bool) -> Bool {
  match block {
    :heading(heading) => all_content(heading.content)
    :paragraph(span) => all_content(span.content)
    :list(list) => all_items(list.items)
    :literal(literal) => spelling.can_spell_literal(literal.text, is_absorbed)
  }
}

pub spec fn all_items(items: [List<Block>]) -> Bool {
  every item in items { all_blocks(item) }
}

pub spec fn all_content(content: [Inline]) -> Bool {
  every inline in content { one_inline(inline) }
}

pub spec fn one_inline(inline: Inline) -> Bool {
  match inline {
    :text(_) | :line_break => true
    :code(code) => spelling.code_span(code.text) is not none
    :bold(span) | :italic(span) => all_content(span.content)
    :link(link) => spelling.link_target(link.target) is not none and all_content(link.content)
  }
}
