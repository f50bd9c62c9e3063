// Counts a page's faults without their locations, for claims to use, since a repair can move them.
import ../page { Block, Inline }
import ./faults

pub spec fn of_blocks(blocks: [Block]) -> Int {
  block = blocks.last() else return 0
  before = blocks[..blocks.size - 1]
  of_blocks(before) + of_block(block, before.last())
}

pub spec fn of_block(block: Block, previous: Block?) -> Int {
  match block {
    :heading(heading) => (if heading.level > 3 { 1 } else { 0 }) + of_content(heading.content)
    :paragraph(span) => of_content(span.content)
    :list(list) => (if list.items.size == 0 { 1 } else { 0 }) + of_items(list.items)
    :literal(_) => faults.in_block(block, previous, "").size
  }
}

pub spec fn of_items(items: [List<Block>]) -> Int { items.sum(item => of_blocks(item)) }

pub spec fn of_content(content: [Inline]) -> Int {
  faults.in_content(content, content.size, "", false).size
}

pub proof fn counts_blocks(blocks: [Block], count: Int, path: [u8]) {
  require 0 <= count <= blocks.size
  claim faults.in_blocks(blocks, count, path).size == of_blocks(blocks[..count])

  if count > 0 {
    at = count - 1
    counts_blocks(blocks, at, path)
    counts_block(blocks[at], blocks.get(at - 1), faults.indexed(path, at))
  }
}

pub proof fn counts_block(block: Block, previous: Block?, path: [u8]) {
  claim faults.in_block(block, previous, path).size == of_block(block, previous)

  match block {
    :heading(heading) => moved_content(heading.content, heading.content.size, path, "", false)
    :paragraph(span) => moved_content(span.content, span.content.size, path, "", false)
    :list(list) => counts_items(list.items, list.items.size, path)
    :literal(literal) => moved_lines(literal.text.bytes.parts('\n'), path + ".text", ".text")
  }
}

proof fn counts_items(items: [List<Block>], count: Int, parent: [u8]) {
  require 0 <= count <= items.size
  claim faults.in_items(items, count, parent).size == of_items(items[..count])

  if count > 0 {
    at = count - 1
    counts_items(items, at, parent)
    counts_blocks(items[at], items[at].size, faults.indexed(parent + ".items", at))
  }
}

pub proof fn bold_adds_none(bold: Inline) {
  claim if bold is :bold(span) { of_content([bold]) == of_content(span.content) }

  if bold is :bold(span) {
    moved_content(span.content, span.content.size, faults.indexed(".content", 0), "", false)
  }
}

proof fn moved_characters(text: [Int], from: [u8], to: [u8]) {
  claim faults.in_characters(text, from).size == faults.in_characters(text, to).size

  if text.size > 0 { moved_characters(text[..text.size - 1], from, to) }
}

proof fn moved_lines(text: [List<u8>], from: [u8], to: [u8]) {
  claim faults.in_lines(text, from).size == faults.in_lines(text, to).size

  if text.last() is some(line) {
    moved_lines(text[..text.size - 1], from, to)
    number = signed_decimal(text.size)
    moved_characters(utf8_chars(line), from + ", line " + number, to + ", line " + number)
  }
}

pub proof fn moved_content(inlines: [Inline], count: Int, from: [u8], to: [u8], in_link: Bool) {
  claim faults.in_content(inlines, count, from, in_link).size
    == faults.in_content(inlines, count, to, in_link).size

  if 0 < count <= inlines.size {
    at = count - 1
    moved_content(inlines, at, from, to, in_link)
    moved_inline(
      inlines[at],
      faults.indexed(from + ".content", at),
      faults.indexed(to + ".content", at),
      in_link,
    )
  }
}

proof fn moved_inline(inline: Inline, from: [u8], to: [u8], in_link: Bool) {
  claim faults.in_inline(inline, from, in_link).size == faults.in_inline(inline, to, in_link).size

  match inline {
    :text(plain) | :code(plain) =>
      moved_characters(utf8_chars(plain.text), from + ".text", to + ".text")
    :bold(span) | :italic(span) => moved_content(span.content, span.content.size, from, to, in_link)
    :link(link) => {
      moved_characters(utf8_chars(link.target), from + ".target", to + ".target")
      moved_content(link.content, link.content.size, from, to, true)
    }
    :line_break => {}
  }
}
