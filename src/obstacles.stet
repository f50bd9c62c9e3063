// Finds everything in a page that the markup has no way to express.
import ./page { Block, Inline, Page }
import ./specs/faults { Fault }
import ./specs/spellable
import ./spelling

pub const deepest_heading = 3

pub table Reason | message: Str {
  tab            | "a tab would turn into spaces"
  line_ending    | "a line ending can't be kept here"
  deep_heading   | "headings have only three levels"
  empty_list     | "a list needs at least one item"
  nested_link    | "a link can't be inside another link"
  code           | "code with a backtick can't also contain \"}}\" or end with \"}\""
  target         | "a target with a quote can't start with it, or have white space, \"|\" or \"]\""
  fence          | "a block with a \"}}}\" line can't start or end with a blank line, or follow a list or another such block"
}

// The location is a path into the article's JSON. It goes on to name a character if one is at
// fault.
pub data Obstacle { location: Text, reason: Reason }

pub spec fn as_faults(found: [Obstacle]) -> List<Fault> {
  found.map(each => Fault { location: each.location.bytes, reason: each.reason })
}

// Returns the obstacles in reading order. Pass the page as it was read, since tidying shifts
// indexes.
pub fn find(page: Page) -> List<Obstacle> {
  // Every fault is reported once, with its location, and nothing else is.
  claim as_faults(result) == faults.in_page(page)
  claim if result.is_empty() { spellable.all_blocks(page.blocks) }

  var search = Search {}
  search.in_blocks(page.blocks, "blocks")
  search.found
}

// Searches just one block, whose path is `here`.
pub fn in_block(block: Block, previous: read Block?, here: Str) -> List<Obstacle> {
  claim as_faults(result) == faults.in_block(block, previous, here)

  var search = Search {}
  search.in_block(block, previous, here)
  search.found
}

// Searches just the content of the paragraph or heading whose path is `parent`.
pub fn in_content(content: [Inline], parent: Str) -> List<Obstacle> {
  claim as_faults(result) == faults.in_content(content, content.size, parent, false)

  var search = Search {}
  search.in_content(content, parent, in_link: false)
  search.found
}

type Search { found: List<Obstacle> = [] }

spec fn Search.adds(self, earlier: Search, added: [Fault]) -> Bool {
  as_faults(@found) == as_faults(earlier.found) + added
}

fn Search.report(edit self, location: Str, reason: Reason) {
  claim @adds(old self, [Fault { location: location.bytes, reason }])

  @found.push(Obstacle { location, reason })
}

fn Search.in_blocks(edit self, blocks: [Block], path: Str) {
  claim @adds(old self, faults.in_blocks(blocks, blocks.size, path))
  claim if @found.is_empty() { spellable.all_blocks(blocks) }

  for at, block in blocks {
    invariant @adds(old self, faults.in_blocks(blocks, at, path))
    invariant if @found.is_empty() { spellable.all_blocks(blocks[..at]) }

    @in_block(block, blocks.get(at - 1), "{path}[{at}]")
  }
}

fn Search.in_block(edit self, block: Block, previous: read Block?, here: Str) {
  claim @adds(old self, faults.in_block(block, previous, here))
  claim if @found.is_empty() {
    spellable.one_block(block, spelling.absorbs_indent(previous))
  }

  match block {
    :heading(heading) => {
      if heading.level > deepest_heading { @report("{here}.level", :deep_heading) }
      @in_content(heading.content, here, in_link: false)
    }
    :paragraph(span) => @in_content(span.content, here, in_link: false)
    :list(list) => {
      if list.items.is_empty() { @report("{here}.items", :empty_list) }
      @in_items(list.items, here)
    }
    :literal(literal) => {
      if spelling.literal_style(literal.text, previous) is none { @report("{here}.text", :fence) }
      @in_lines(literal.text, "{here}.text")
    }
  }
}

fn Search.in_items(edit self, items: [List<Block>], parent: Str) {
  claim @adds(old self, faults.in_items(items, items.size, parent))
  claim if @found.is_empty() { spellable.all_items(items) }

  for at, item in items { @in_blocks(item, "{parent}.items[{at}]") }
}

fn Search.in_content(edit self, content: [Inline], parent: Str, in_link: Bool) {
  claim @adds(old self, faults.in_content(content, content.size, parent, in_link))
  claim if @found.is_empty() { spellable.all_content(content) }

  for at, inline in content { @in_inline(inline, "{parent}.content[{at}]", in_link) }
}

fn Search.in_inline(edit self, inline: Inline, here: Str, in_link: Bool) {
  claim @adds(old self, faults.in_inline(inline, here, in_link))
  claim if @found.is_empty() { spellable.one_inline(inline) }

  match inline {
    :text(plain) => @in_characters(plain.text, "{here}.text")
    :code(code) => {
      if spelling.code_span(code.text) is none { @report("{here}.text", :code) }
      @in_characters(code.text, "{here}.text")
    }
    :bold(span) | :italic(span) => @in_content(span.content, here, in_link)
    :link(link) => {
      if in_link { @report(here, :nested_link) }
      if spelling.link_target(link.target) is none { @report("{here}.target", :target) }
      @in_characters(link.target, "{here}.target")
      @in_content(link.content, here, in_link: true)
    }
    :line_break => {}
  }
}

fn Search.in_lines(edit self, text: Str, path: Str) {
  claim @adds(old self, faults.in_lines(text.bytes.parts('\n'), path))

  for row, line in text.split('\n').list() { @in_characters(line, "{path}, line {row + 1}") }
}

fn Search.in_characters(edit self, text: Str, path: Str) {
  claim @adds(old self, faults.in_characters(utf8_chars(text), path))

  var position = 0
  for c in text.chars {
    invariant utf8_chars(_rest) == utf8_chars(text)[position..]

    position += 1
    if lost_character(c) is some(reason) { @report("{path}, character {position}", reason) }
  }
}

// The old parser expands tabs and splits lines, as Python does, before it reads any markup.
pub fn lost_character(c: Char) -> Reason? {
  match Int(c) {
    0x09 => :tab
    0x0a..=0x0d | 0x1c..=0x1e | 0x85 | 0x2028 | 0x2029 => :line_ending
    else => none
  }
}
