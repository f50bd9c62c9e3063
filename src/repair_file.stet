// Turns one article's file into a repaired copy of it.
import io
import json
import ./convert { Problem }
import ./faults
import ./nesting
import ./page { Page, was_decoded }
import ./repairs { Change }
import ./substance

// An article that was saved with no changes is a copy of the original's bytes.
pub type Outcome = saved(List<Change>) | not_saved(List<Problem>)

pub fn repair(article: Path, output: Path) -> Outcome {
  // It changes no file but its output, and says truly whether it saved that.
  claim never uses files except [files.read, io.save]
  claim before io.save(to, _, _) { to == output }
  claim (result is :saved(_)) == (io.save returned _)

  // What's saved can be read, has no faults, and has the substance of the article's own file.
  claim before io.save(_, saved, _) { saved.size <= json.max_size }
  claim before io.save(_, saved, _) {
    any io.read(from, _) returned source {
      from == article
        and any Page.from_json(given) returned original {
          given == source
            and any Page.from_json(written) returned page {
              written == saved
                and faults.in_page(page).is_empty()
                and substance.of_blocks(page.blocks) == substance.of_blocks(original.blocks)
            }
        }
    }
  }

  // An article with no faults is copied byte for byte, and so is any that has no repair listed.
  claim after convert.decode(source) returned page {
    if faults.in_page(page).is_empty() { io.save(output, source, _) called }
  }

  claim if result is :saved([]) {
    any io.read(_, _) returned source { io.save(_, source, _) returned _ }
  }

  // The caller is given all the repairs, or else all the obstacles that remain.
  claim every repairs.apply(_) returned repaired {
    match result {
      :saved(changes) => changes == repaired.changes
      :not_saved(problems) => repaired.remaining.is_empty()
        or (problems.first() is some(:inexpressible(found)) and found == repaired.remaining)
    }
  }

  // If none remains, it's saved, unless its JSON or the disk fails.
  claim after repairs.apply(_) returned repaired {
    not repaired.remaining.is_empty() or encode failed _ or io.save called
  }

  source = convert.read_source(article) catch problem { return :not_saved([problem]) }
  original = convert.decode(source) catch problem { return :not_saved([problem]) }
  repaired = repairs.apply(original)

  var problems = List<Problem>()
  if not repaired.remaining.is_empty() { problems.push(:inexpressible(repaired.remaining)) }
  contents = if repaired.changes.is_empty() {
    source
  } else {
    encode(repaired.page, original) catch problem { return :not_saved(problems + [problem]) }
  }

  if not problems.is_empty() { return :not_saved(problems) }
  io.save(output, contents) catch e { return :not_saved([:unsaved(e.unquoted())]) }
  :saved(repaired.changes)
}

// Fails if an ordinary run couldn't read the result, since repairs can make a page deeper or
// larger.
fn encode(page: Page, original: Page, max_size: Int = json.max_size) -> List<u8> {
  claim if succeeds { result.size <= max_size and was_decoded(result, page) }

  compact = json.encode_deep(page) catch TooDeep(_) {
    fail Problem.unreadable("\"{nesting.deepest_once_repaired(original)}\": is nested too deeply")
  }

  if compact.size > max_size { fail Problem.unreadable("it's too large once repaired") }

  // People will look it over, but no article is refused just for its indentation.
  indented = json.pretty(compact) + "\n"
  contents = (if indented.size <= max_size { indented } else { compact }).into_bytes()
  if convert.decode(contents) != page {
    fail Problem.unsaved("its JSON changed it, which is a bug")
  }

  contents
}
