import system { FakeDisk }
import ./build { article, at_width, bold, bullets, code, heading, page_of, paragraph, text }
import ./convert
import ./page { Block, Inline }

with Fs, Disk, FileInfo, FileControl = FakeDisk.new()

fn repair_blocks(blocks: [Block]) -> RepairOutcome {
  io.save("in", article(blocks))
  repair(jobs.between(:repair, "in", "out"))
}

fn in_spans(depth: Int, innermost: Inline) -> List<Inline> {
  var content: List<Inline> = [innermost]
  for _ in 0..depth { content = [bold(content)] }
  content
}

test "a heading is made bold only if an ordinary run could then read it" {
  innermost = each(text("a"), bold([]), Inline.line_break)
  expect repair_blocks([heading(4, in_spans(126, innermost))]) is :not_saved([:unreadable(_)])
  expect not io.exists("out")
  expect repair_blocks([heading(4, in_spans(125, innermost))]) is :saved([_])
  expect convert.convert(jobs.between(:ordinary, "out", "help"), at_width(72)).problem is none
}

test "a repair that nests too deeply is reported in the original, along with any obstacles" {
  outcome =
    repair_blocks([bullets([]), heading(4, in_spans(126, text("a"))), paragraph([code("`}")])])
  :not_saved([:inexpressible([obstacle]), :unreadable(reason)]) =
    outcome else panic("expected both")
  expect obstacle.location == "blocks[2].content[0].text"
  expect reason == "\"blocks[1]{".content[0]".repeat(127)}\": is nested too deeply"
}

test "a page is indented if that fits, and refused only if it's too large without" {
  page = page_of([paragraph([text("a")])])
  compact = json.encode_deep(page)
  indented = encode(page, page)
  expect indented.starts_with("\{\n  \"blocks\": [\n")
  expect encode(page, page, indented.size) == indented
  expect encode(page, page, each(indented.size - 1, compact.size)) == compact.bytes
  expect encode(page, page, compact.size - 1) fails :unreadable("it's too large once repaired")
}
