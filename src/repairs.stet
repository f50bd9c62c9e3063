// Makes the six repairs throughout a page, and finds the obstacles that are left. Both happen in
// one walk over the original, so that every location is a path into that.
import ./obstacles { Obstacle }
import ./page { Block, Heading, Inline, ItemList, Link, Page, PlainText, Span }
import ./spacing
import ./specs/faults
import ./specs/substance
import ./specs/tally

pub table Repair | message: Str {
  line_endings   | "line endings changed to LF"
  tabs           | "tabs expanded"
  blank_lines    | "outer blank lines removed"
  white_space    | "white space joined"
  deep_heading   | "heading made bold"
  empty_list     | "empty list removed"
}

pub data Change { location: Text, repair: Repair }

// The changes and the remaining obstacles are each in reading order.
pub data Repaired { page: Page, changes: List<Change>, remaining: List<Obstacle> }

pub fn apply(original: Page) -> Repaired {
  // There's one remaining obstacle for each fault in the repaired page.
  claim result.remaining.size == faults.in_page(result.page).size

  // A page is changed only if a change is listed, and never if an ordinary run would write it.
  claim if result.changes.is_empty() { result.page == original }
  claim if faults.in_page(original).is_empty() { result.changes.is_empty() }

  // Only white space is ever added or lost, and nothing is reordered. Every link keeps its target.
  claim substance.of_blocks(result.page.blocks) == substance.of_blocks(original.blocks)

  var walk = Walk {}
  blocks = walk.blocks(original.blocks, "blocks")
  proof tally.counts_blocks(blocks, blocks.size, "blocks")
  Repaired { page: Page { blocks }, changes: walk.changes, remaining: walk.remaining }
}

type Walk { changes: List<Change> = [], remaining: List<Obstacle> = [] }

// The walk listed a change if it made one, and it made none if the original had no faults.
spec fn Walk.accounts_for(self, earlier: Walk, is_same: Bool, is_faultless: Bool) -> Bool {
  @changes.size >= earlier.changes.size
    and (is_same or @changes.size > earlier.changes.size)
    and (not is_faultless or @changes.size == earlier.changes.size)
}

fn Walk.blocks(edit self, blocks: [Block], path: Str) -> List<Block> {
  claim @remaining.size == old @remaining.size + tally.of_blocks(result)
  claim @accounts_for(
    old self,
    result == blocks,
    faults.in_blocks(blocks, blocks.size, path).is_empty(),
  )
  claim substance.of_blocks(result) == substance.of_blocks(blocks)

  var kept = List<Block>()
  for at, block in blocks {
    invariant @remaining.size == old @remaining.size + tally.of_blocks(kept)
    invariant @accounts_for(
      old self,
      kept == blocks[..at],
      faults.in_blocks(blocks, at, path).is_empty(),
    )

    here = "{path}[{at}]"
    if block is :list(list) and list.items.is_empty() {
      @changes.push(Change { location: here, repair: :empty_list })
    } else {
      repaired = @block(block, kept.last(), here)
      kept.push(repaired)
    }
  }

  kept
}

// `previous` is the block that this one will follow in the repaired page.
fn Walk.block(edit self, block: Block, previous: read Block?, here: Str) -> Block {
  proved require not (block is :list(list) and list.items.is_empty())
  claim @remaining.size == old @remaining.size + tally.of_block(result, previous)
  claim @accounts_for(old self, result == block, faults.in_block(block, previous, here).is_empty())
  claim substance.of_block(result) == substance.of_block(block)

  match block {
    :heading(heading) if heading.level > obstacles.deepest_heading => {
      @changes.push(Change { location: here, repair: :deep_heading })
      bold = Inline.bold(Span { content: @whole_content(heading.content, here) })
      proof tally.bold_adds_none(bold)
      :paragraph(Span { content: [bold] })
    }
    :heading(heading) =>
      :heading(Heading { ..heading, content: @whole_content(heading.content, here) })
    :paragraph(span) => :paragraph(Span { content: @whole_content(span.content, here) })
    :list(list) => :list(ItemList { ordered: list.ordered, items: @items(list.items, here) })
    :literal(literal) => {
      proof {
        lines = literal.text.bytes.parts('\n')
        if faults.in_lines(lines, here.bytes + ".text").is_empty() {
          spacing.faultless_lines_are_clean(lines, here.bytes + ".text")
        }
      }

      repaired = Block.literal(PlainText { text: @literal(literal.text, here) })
      proof tally.counts_block(repaired, previous, here)
      @remaining.append(obstacles.in_block(repaired, previous, here))
      repaired
    }
  }
}

fn Walk.items(edit self, items: [List<Block>], parent: Str) -> List<List<Block>> {
  claim result.size == items.size
  claim @remaining.size == old @remaining.size + tally.of_items(result)
  claim @accounts_for(
    old self,
    result == items,
    faults.in_items(items, items.size, parent).is_empty(),
  )
  claim substance.of_items(result) == substance.of_items(items)

  var repaired = List<List<Block>>()
  for at, item in items { repaired.push(@blocks(item, "{parent}.items[{at}]")) }

  repaired
}

fn Walk.literal(edit self, text: Str, here: Str) -> Text {
  with_lf = @noted(:line_endings, text, spacing.with_lf_endings(text), here)
  expanded = @noted(:tabs, with_lf, spacing.with_tabs_expanded(with_lf), here)
  @noted(:blank_lines, expanded, spacing.without_outer_blank_lines(expanded), here)
}

// Repairs the whole content of a paragraph or a heading.
fn Walk.whole_content(edit self, content: [Inline], here: Str) -> List<Inline> {
  claim @remaining.size == old @remaining.size + tally.of_content(result)

  repaired = @content(content, here, is_outermost: true)
  proof tally.moved_content(repaired, repaired.size, here, "", false)
  @remaining.append(obstacles.in_content(repaired, here))
  repaired
}

fn Walk.content(
  edit self,
  content: [Inline],
  parent: Str,
  is_outermost: Bool = false,
) -> List<Inline> {
  claim @remaining == old @remaining
  claim @accounts_for(
    old self,
    result == content,
    faults.in_content(content, content.size, parent, false).is_empty()
      or faults.in_content(content, content.size, parent, true).is_empty(),
  )
  claim substance.of_content(result) == substance.of_content(content)

  var repaired = List<Inline>()
  for at, inline in content {
    is_first = is_outermost and at == 0
    is_last = is_outermost and at == content.size - 1
    repaired.push(@inline(inline, "{parent}.content[{at}]", is_first, is_last))
  }

  repaired
}

fn Walk.inline(edit self, inline: Inline, here: Str, is_first: Bool, is_last: Bool) -> Inline {
  claim @remaining == old @remaining
  claim @accounts_for(
    old self,
    result == inline,
    faults.in_inline(inline, here, false).is_empty()
      or faults.in_inline(inline, here, true).is_empty(),
  )
  claim substance.of_inline(result) == substance.of_inline(inline)

  match inline {
    :text(plain) => :text(@joined(plain.text, here, is_first, is_last))
    :code(code) => :code(@joined(code.text, here, is_first: false, is_last: false))
    :bold(span) => :bold(Span { content: @content(span.content, here) })
    :italic(span) => :italic(Span { content: @content(span.content, here) })
    :link(link) => :link(Link { target: link.target, content: @content(link.content, here) })
    :line_break => :line_break
  }
}

fn Walk.joined(edit self, text: Str, here: Str, is_first: Bool, is_last: Bool) -> PlainText {
  proof if faults.in_characters(utf8_chars(text), here.bytes + ".text").is_empty() {
    spacing.faultless_is_clean(utf8_chars(text), here.bytes + ".text")
  }

  PlainText { text: @noted(:white_space, text, spacing.joined(text, is_first, is_last), here) }
}

// Returns `after`, and lists the repair if it changed the text field of the node at `here`.
fn Walk.noted(edit self, repair: Repair, before: Str, take after: Text, here: Str) -> Text {
  if after != before { @changes.push(Change { location: "{here}.text", repair }) }
  after
}
