// Turns one article's file into a repaired copy of it.
import file_details
import io
import json
import system
import ./article_files
import ./jobs { Job }
import ./nesting
import ./page { Page, was_decoded }
import ./problem { Problem }
import ./repairs { Change }
import ./specs/faults
import ./specs/substance

// An article that was saved with no changes is a copy of the original's bytes.
pub type RepairOutcome = saved(List<Change>) | not_saved(List<Problem>)

pub fn repair(job: Job) -> RepairOutcome {
  proved require job.run is :repair

  // It changes no file but its output, and says truly whether it saved that.
  claim never uses files except [files.read, save_once]
  claim before save_once(to, _) { job.saves(to) and not job.is_linked }
  claim (result is :saved(_)) == (save_once returned _)

  // A misnamed article counts as unreadable. Any other is read, unless it would replace an
  // original.
  claim if job.is_misnamed() {
    result is :not_saved([problem]) and problem == jobs.misnamed
  } else {
    io.read called or (job.is_linked and job.has_earlier_file and result is :not_saved(_))
  }

  // What's saved can be read, has no faults, and has the substance of the article's own file.
  claim before save_once(_, saved) { saved.size <= json.max_size }
  claim before save_once(_, saved) {
    any io.read(from, _) returned source {
      job.reads(from)
        and any Page.from_json(given) returned original {
          given == source
            and any Page.from_json(written) returned page {
              written == saved
                and faults.in_page(page).is_empty()
                and substance.of_blocks(page.blocks) == substance.of_blocks(original.blocks)
            }
        }
    }
  }

  // An article with no faults is copied byte for byte, and so is any that has no repair listed.
  claim after article_files.decode(source) returned page {
    if faults.in_page(page).is_empty() and not job.is_linked { save_once(_, source) called }
  }

  claim if result is :saved([]) {
    any io.read(_, _) returned source { save_once(_, source) returned _ }
  }

  // The caller is given all the repairs, or else all the obstacles that remain.
  claim every repairs.apply(_) returned repaired {
    match result {
      :saved(changes) => changes == repaired.changes
      :not_saved(problems) => repaired.remaining.is_empty()
        or (problems.first() is some(:inexpressible(found)) and found == repaired.remaining)
    }
  }

  // If none remains, it's saved, unless an article links there, or its JSON or that save fails.
  claim after repairs.apply(_) returned repaired {
    not repaired.remaining.is_empty() or job.is_linked or encode failed _ or save_once called
  }

  article = job.path_to_read() catch problem { return :not_saved([problem]) }
  source = article_files.read_source(article) catch problem { return :not_saved([problem]) }
  original = article_files.decode(source) catch problem { return :not_saved([problem]) }
  repaired = repairs.apply(original)

  var problems = List<Problem>()
  if not repaired.remaining.is_empty() { problems.push(:inexpressible(repaired.remaining)) }
  contents = if repaired.changes.is_empty() {
    source
  } else {
    encode(repaired.page, original) catch problem { return :not_saved(problems + [problem]) }
  }

  if not problems.is_empty() { return :not_saved(problems) }
  output = job.path_to_save() catch problem { return :not_saved([problem]) }
  save_once(output, contents) catch e { return :not_saved([:unsaved(why_unsaved(output, e))]) }
  :saved(repaired.changes)
}

fn why_unsaved(output: Path, error: io.Error) -> Text {
  if error.reason is not :exists { return error.unquoted() }
  name = output.name() else panic("an article's file has a name")
  "a different {system.decode_file_name(name.bytes)} is already in OUT"
}

// Never replaces a file, since that may be an original, or have been edited by hand. Fails with
// :exists if the one that's there has other bytes.
fn save_once(output: Path, contents: [u8]) {
  claim never uses files except [files.read, io.save_new, io.sync, io.sync_parent]
  claim before io.save_new(to, saved, _) { to == output and saved == contents }

  // It succeeds if it made the file, and otherwise only if it found just these bytes there.
  claim io.save_new called and if io.save_new returned _ { succeeds }
  claim if succeeds and not (io.save_new returned _) {
    any io.read(from, _) returned found { from == output and found == contents }
  }

  io.save_new(output, contents) catch io.Error { reason: :exists, .. } {
    earlier = file_details.metadata(output, follow: false) else fail io.error(output, :changed)
    match earlier.kind {
      :file => if earlier.size != contents.size or io.read(output) != contents {
        fail io.error(output, :exists)
      }
      :folder => fail io.error(output, :is_folder)
      :link => fail io.error(output, :denied)
      else => fail io.error(output, :not_file)
    }

    // The run that saved it may have been stopped before it reached the disk.
    io.sync(output)
    io.sync_parent(output)
  }
}

// Fails if an ordinary run couldn't read the result, since repairs can make a page deeper or
// larger.
fn encode(page: Page, original: Page, max_size: Int = json.max_size) -> List<u8> {
  claim if succeeds { result.size <= max_size and was_decoded(result, page) }

  compact = json.encode_deep(page) catch TooDeep(_) {
    fail Problem.unreadable("\"{nesting.deepest_once_repaired(original)}\": is nested too deeply")
  }

  if compact.size > max_size { fail Problem.unreadable("it's too large once repaired") }

  // People will look it over, but no article is refused just for its indentation.
  indented = json.pretty(compact) + "\n"
  contents = (if indented.size <= max_size { indented } else { compact }).into_bytes()
  if article_files.decode(contents) != page {
    fail Problem.unsaved("its JSON changed it, which is a bug")
  }

  contents
}
