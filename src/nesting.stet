// Finds where making a heading bold has nested a page too deeply, since the JSON writer doesn't
// say.
import ./obstacles
import ./page { Block, Inline, Page }

// Returns the path into the original of the first block or inline that's deepest once repaired.
pub fn deepest_once_repaired(original: Page) -> Text {
  var deepest = Deepest {}
  deepest.in_blocks(original.blocks, "blocks", 1)
  deepest.location
}

type Deepest { depth: Int = 0, location: Text = "" }

fn Deepest.reach(edit self, location: Str, depth: Int) {
  if depth > @depth { self = Deepest { depth, location } }
}

fn Deepest.in_blocks(edit self, blocks: [Block], path: Str, depth: Size) {
  for at, block in blocks {
    here = "{path}[{at}]"
    @reach(here, depth)
    match block {
      :heading(heading) if heading.level > obstacles.deepest_heading => {
        @reach(here, depth + 1)  // The bold span has no path of its own.
        @in_content(heading.content, here, depth + 2)
      }
      :heading(heading) => @in_content(heading.content, here, depth + 1)
      :paragraph(span) => @in_content(span.content, here, depth + 1)
      :list(list) => for row, item in list.items {
        @in_blocks(item, "{here}.items[{row}]", depth + 1)
      }
      :literal(_) => {}
    }
  }
}

fn Deepest.in_content(edit self, content: [Inline], parent: Str, depth: Size) {
  for at, inline in content {
    here = "{parent}.content[{at}]"
    @reach(here, depth)
    match inline {
      :bold(span) | :italic(span) => @in_content(span.content, here, depth + 1)
      :link(link) => @in_content(link.content, here, depth + 1)
      :text(_) | :code(_) | :line_break => {}
    }
  }
}
