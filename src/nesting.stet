// Finds where making a heading bold has nested a page too deeply, since the JSON writer doesn't
// say.
import ./obstacles
import ./page { Block, Inline, Page }

// Returns the path into the original of the first block or inline that's deepest once repaired.
pub fn deepest_once_repaired(original: Page) -> Text {
  var deepest = Deepest {}
  deepest.in_blocks(original.blocks, "blocks", 1)
  deepest.location
}

fn deeper(depth: Int) -> Int {
  depth.checked_add(1) else panic("the JSON reader limits the depth")
}

type Deepest { depth: Int = 0, location: Text = "" }

fn Deepest.reach(edit self, location: Str, depth: Int) {
  if depth > @depth { self = Deepest { depth, location } }
}

fn Deepest.in_blocks(edit self, blocks: [Block], path: Str, depth: Int) {
  for at, block in blocks {
    here = "{path}[{at}]"
    @reach(here, depth)
    match block {
      :heading(heading) if heading.level > obstacles.deepest_heading => {
        @reach(here, deeper(depth))  // The bold span has no path of its own.
        @in_content(heading.content, here, deeper(deeper(depth)))
      }
      :heading(heading) => @in_content(heading.content, here, deeper(depth))
      :paragraph(span) => @in_content(span.content, here, deeper(depth))
      :list(list) => for row, item in list.items {
        @in_blocks(item, "{here}.items[{row}]", deeper(depth))
      }
      :literal(_) => {}
    }
  }
}

fn Deepest.in_content(edit self, content: [Inline], parent: Str, depth: Int) {
  for at, inline in content {
    here = "{parent}.content[{at}]"
    @reach(here, depth)
    match inline {
      :bold(span) | :italic(span) => @in_content(span.content, here, deeper(depth))
      :link(link) => @in_content(link.content, here, deeper(depth))
      :text(_) | :code(_) | :line_break => {}
    }
  }
}
