// Turns one article's file into a repaired copy of it.
import io
import json
import ./convert { Problem }
import ./nesting
import ./page { Page }
import ./repairs { Change }

// An article that was saved with no changes is a copy of the original's bytes.
pub type Outcome = saved(List<Change>) | not_saved(List<Problem>)

pub fn repair(article: Path, output: Path) -> Outcome {
  source = convert.read_source(article) catch problem { return :not_saved([problem]) }
  original = convert.decode(source) catch problem { return :not_saved([problem]) }
  repaired = repairs.apply(original)

  var problems = List<Problem>()
  if not repaired.remaining.is_empty() { problems.push(:inexpressible(repaired.remaining)) }
  contents = if repaired.changes.is_empty() {
    source
  } else {
    encode(repaired.page, original) catch problem { return :not_saved(problems + [problem]) }
  }

  if not problems.is_empty() { return :not_saved(problems) }
  io.save(output, contents) catch e { return :not_saved([:unsaved(e.unquoted())]) }
  :saved(repaired.changes)
}

// Fails if an ordinary run couldn't read the result, since repairs can make a page deeper or
// larger.
fn encode(page: Page, original: Page, max_size: Int = json.max_size) -> List<u8> {
  compact = json.encode_deep(page) catch TooDeep(_) {
    fail Problem.unreadable("\"{nesting.deepest_once_repaired(original)}\": is nested too deeply")
  }

  if compact.size > max_size { fail Problem.unreadable("it's too large once repaired") }

  // People will look it over, but no article is refused just for its indentation.
  indented = json.pretty(compact) + "\n"
  contents = (if indented.size <= max_size { indented } else { compact }).into_bytes()
  if convert.decode(contents) != page {
    fail Problem.unsaved("its JSON changed it, which is a bug")
  }

  contents
}
