// Says what the markup can't express, for claims to use. Each function lists the faults in one part
// of a page, in reading order.
import ../obstacles { Reason }
import ../page { Block, Inline, Page }
import ../spelling

pub spec data Fault { location: List<u8>, reason: Reason }

pub spec fn fault_if(is_faulty: Bool, location: [u8], reason: Reason) -> List<Fault> {
  if is_faulty { [Fault { location, reason }] } else { [] }
}

pub spec fn indexed(path: [u8], at: Int) -> List<u8> { path + "[" + signed_decimal(at) + "]" }

pub spec fn in_page(page: Page) -> List<Fault> {
  in_blocks(page.blocks, page.blocks.size, "blocks")
}

// Like the functions below that take a count, this covers only the first `count` items.
pub spec fn in_blocks(blocks: [Block], count: Int, path: [u8]) -> List<Fault> {
  if count <= 0 or count > blocks.size { return [] }
  at = count - 1
  in_blocks(blocks, at, path) + in_block(blocks[at], blocks.get(at - 1), indexed(path, at))
}

pub spec fn in_block(block: Block, previous: Block?, path: [u8]) -> List<Fault> {
  match block {
    :heading(heading) => fault_if(heading.level > 3, path + ".level", :deep_heading)
      + in_content(heading.content, heading.content.size, path, false)
    :paragraph(span) => in_content(span.content, span.content.size, path, false)
    :list(list) => fault_if(list.items.size == 0, path + ".items", :empty_list)
      + in_items(list.items, list.items.size, path)
    :literal(literal) => fault_if(
      spelling.literal_style(literal.text, previous) is none,
      path + ".text",
      :fence,
    ) + in_lines(literal.text.bytes.parts('\n'), path + ".text")
  }
}

pub spec fn in_items(items: [List<Block>], count: Int, parent: [u8]) -> List<Fault> {
  if count <= 0 or count > items.size { return [] }
  at = count - 1
  in_items(items, at, parent) + in_blocks(items[at], items[at].size, indexed(parent + ".items", at))
}

pub spec fn in_content(content: [Inline], count: Int, parent: [u8], in_link: Bool) -> List<Fault> {
  if count <= 0 or count > content.size { return [] }
  at = count - 1
  in_content(content, at, parent, in_link)
    + in_inline(content[at], indexed(parent + ".content", at), in_link)
}

pub spec fn in_inline(inline: Inline, path: [u8], in_link: Bool) -> List<Fault> {
  match inline {
    :text(plain) => in_characters(utf8_chars(plain.text), path + ".text")
    :code(code) => fault_if(spelling.code_span(code.text) is none, path + ".text", :code)
      + in_characters(utf8_chars(code.text), path + ".text")
    :bold(span) | :italic(span) => in_content(span.content, span.content.size, path, in_link)
    :link(link) => fault_if(in_link, path, :nested_link)
      + fault_if(spelling.link_target(link.target) is none, path + ".target", :target)
      + in_characters(utf8_chars(link.target), path + ".target")
      + in_content(link.content, link.content.size, path, true)
    :line_break => []
  }
}

pub spec fn in_lines(lines: [List<u8>], path: [u8]) -> List<Fault> {
  line = lines.last() else return []
  in_lines(lines[..lines.size - 1], path)
    + in_characters(utf8_chars(line), path + ", line " + signed_decimal(lines.size))
}

pub spec fn in_characters(characters: [Int], path: [u8]) -> List<Fault> {
  c = characters.last() else return []
  here = path + ", character " + signed_decimal(characters.size)
  in_characters(characters[..characters.size - 1], path)
    + fault_if(c == '\t', here, :tab)
    + fault_if(ends_line(c), here, :line_ending)
}

// These are the characters at which Python's str.splitlines splits.
pub spec fn ends_line(c: Int) -> Bool {
  c is 0x0a | 0x0b | 0x0c | 0x0d | 0x1c | 0x1d | 0x1e | 0x85 | 0x2028 | 0x2029
}
