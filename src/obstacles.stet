// Finds everything in a page that the markup has no way to express.
import ./page { Block, Inline, Page }
import ./spelling

const deepest_heading = 3

pub table Reason | message: Str {
  tab            | "a tab would turn into spaces"
  line_ending    | "a line ending can't be kept here"
  deep_heading   | "headings have only three levels"
  empty_list     | "a list needs at least one item"
  nested_link    | "a link can't be inside another link"
  code           | "code with a backtick can't also contain \"}}\" or end with \"}\""
  target         | "a target with a quote can't start with it, or have white space, \"|\" or \"]\""
  fence          | "a block with a \"}}}\" line can't start or end with a blank line, or follow a list or another such block"
}

// The location is a path into the article's JSON. It goes on to name a character if one is at
// fault.
pub data Obstacle { location: Text, reason: Reason }

// Returns the obstacles in reading order. Pass the page as it was read, since tidying shifts
// indexes.
pub fn find(page: Page) -> List<Obstacle> {
  var search = Search {}
  search.in_blocks(page.blocks, "blocks")
  search.found
}

type Search { found: List<Obstacle> = [] }

fn Search.report(edit self, location: Str, reason: Reason) {
  @found.push(Obstacle { location, reason })
}

fn Search.in_blocks(edit self, blocks: [Block], path: Str) {
  for at, block in blocks {
    here = "{path}[{at}]"
    match block {
      :heading(heading) => {
        if heading.level > deepest_heading { @report("{here}.level", :deep_heading) }
        @in_content(heading.content, here, in_link: false)
      }
      :paragraph(span) => @in_content(span.content, here, in_link: false)
      :list(list) => {
        if list.items.is_empty() { @report("{here}.items", :empty_list) }
        for number, item in list.items { @in_blocks(item, "{here}.items[{number}]") }
      }
      :literal(literal) => {
        if spelling.literal_style(literal.text, blocks.get(at - 1)) is none {
          @report("{here}.text", :fence)
        }

        for row, line in literal.text.split('\n').list() {
          @in_characters(line, "{here}.text, line {row + 1}")
        }
      }
    }
  }
}

fn Search.in_content(edit self, content: [Inline], parent: Str, in_link: Bool) {
  for at, inline in content {
    here = "{parent}.content[{at}]"
    match inline {
      :text(plain) => @in_characters(plain.text, "{here}.text")
      :code(code) => {
        if spelling.code_span(code.text) is none { @report("{here}.text", :code) }
        @in_characters(code.text, "{here}.text")
      }
      :bold(span) | :italic(span) => @in_content(span.content, here, in_link)
      :link(link) => {
        if in_link { @report(here, :nested_link) }
        if spelling.link_target(link.target) is none { @report("{here}.target", :target) }
        @in_characters(link.target, "{here}.target")
        @in_content(link.content, here, in_link: true)
      }
      :line_break => {}
    }
  }
}

fn Search.in_characters(edit self, text: Str, path: Str) {
  var position = 0
  for c in text.chars {
    position += 1
    if lost_character(c) is some(reason) { @report("{path}, character {position}", reason) }
  }
}

// The old parser expands tabs and splits lines, as Python does, before it reads any markup.
fn lost_character(c: Char) -> Reason? {
  match Int(c) {
    0x09 => :tab
    0x0a..=0x0d | 0x1c..=0x1e | 0x85 | 0x2028 | 0x2029 => :line_ending
    else => none
  }
}
