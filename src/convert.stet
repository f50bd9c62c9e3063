// Turns one article's file into a help page's file.
import io
import ./article_files
import ./jobs { Job }
import ./legacy { Verdict }
import ./obstacles
import ./page { Page, was_decoded }
import ./problem { Problem }
import ./specs/faults
import ./writer { Layout }

pub data Conversion {
  old_writer: Verdict?,  // This is none if the article couldn't be read.
  problem: Problem?,
}

spec fn is_brief(limit: Duration?) -> Bool { limit is some(time) and time <= 30s }

pub fn convert(job: Job, layout: Layout) -> Conversion {
  proved require job.run is :ordinary
  claim if job.is_linked { io.save never called }

  // A misnamed article counts as unreadable, and any other is read.
  claim if job.is_misnamed() { result.problem == jobs.misnamed } else { io.read called }

  // A page has no problem exactly when it was saved.
  claim (result.problem is none) == (io.save returned _)

  // Then its file has the markup that the old parser read back as this article.
  claim before io.save(to, saved, _) {
    job.saves(to)
      and any read_article(from) returned page { from == job and legacy.gave_back(page, saved) }
  }

  // That markup is just what the new writer made, in the layout that was asked for.
  claim before io.save(_, saved, _) {
    any writer.write(_, used) returned markup { used == layout and markup.bytes == saved }
  }

  // An article's faults are all handed to the caller.
  claim every read_article(_) returned page {
    faults.in_page(page).is_empty()
      or (result.problem is some(:inexpressible(found))
        and obstacles.as_faults(found) == faults.in_page(page))
  }

  // The old writer is judged by the same parser, on its own markup for this article.
  claim if result.old_writer is some(:intact) {
    any read_article(from) returned page {
      from == job and legacy.survived_old_writer(page, layout.width)
    }
  }

  claim every legacy.try_old_writer(_, _, _) returned verdict { result.old_writer == verdict }
  claim (result.old_writer is none) == (read_article failed _)

  // Python can't hold up the run with work that only the report needs.
  claim before legacy.Helpmark.write(_, _, limit) { is_brief(limit) }
  claim before legacy.Helpmark.parse(given, limit) {
    is_brief(limit) or any writer.write(_, _) returned markup { markup == given }
  }

  page = read_article(job) catch problem { return Conversion { old_writer: none, problem } }
  old_writer = legacy.try_old_writer(page, layout.width)
  publish(page, job, layout) catch problem { return Conversion { old_writer, problem } }

  Conversion { old_writer, problem: none }
}

fn read_article(job: Job) -> Page {
  // The page is what's in this very file.
  claim if succeeds {
    any io.read(from, _) returned bytes { job.reads(from) and was_decoded(bytes, result) }
  }

  article_files.decode(article_files.read_source(job.path_to_read()))
}

fn publish(page: Page, job: Job, layout: Layout) {
  // The claims below are about io.save, so there's no other way to change or remove a file.
  claim never uses files except [io.save]

  // What's saved is exactly the markup that the old parser read back as this page.
  claim before io.save(_, saved, _) {
    any legacy.parse(given) returned shown { given.bytes == saved and shown == page.tidied() }
  }

  // So it has the article's own text and structure, whatever tidying does.
  claim before io.save(_, saved, _) { legacy.gave_back(page, saved) }

  // A page with an obstacle is never saved.
  claim before io.save(_, _, _) {
    any obstacles.find(searched) returned found { searched == page and found.is_empty() }
  }

  claim before io.save(_, _, _) { faults.in_page(page).is_empty() }

  // Its failure lists every fault, and no other page fails that way.
  claim (fails :inexpressible(_)) == not faults.in_page(page).is_empty()
  claim if fails :inexpressible(found) { obstacles.as_faults(found) == faults.in_page(page) }

  claim succeeds == (io.save returned _)
  claim if job.is_linked { io.save never called }

  // No page is refused for being slow to check.
  claim before legacy.Helpmark.parse(_, limit) { limit is none }

  markup = writer.write(page, layout) catch e { fail Problem.inexpressible(e.obstacles) }

  // The writer only has its own idea of the old parser, so the real one gets the last word.
  verdict = legacy.read_back(page, markup)
  if verdict is not :intact { fail Problem.not_read_back(verdict) }

  output = job.path_to_save()
  io.save(output, markup) catch e { fail Problem.unsaved(e.unquoted()) }
}
