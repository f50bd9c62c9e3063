// Prepares either kind of run, as one job for each article. A job is the only way to the paths of
// an article and of its file in OUT, so neither run can leave out the checks on them.
import io
import ./article_files
import ./links
import ./problem { Problem }

pub type Run = ordinary | repair

pub type Job {
  article: Path,
  output: Path,
  pub readonly run: Run,
  pub readonly file_name: Text,
  pub readonly output_name: Text,
  pub readonly page: Text,              // the article's name without its ending
  pub readonly has_earlier_file: Bool,  // The output was there before the run.
  pub readonly is_linked: Bool,         // An article is a link to the output.
}

pub const misnamed = Problem.unreadable("its name has to end in .json, in small letters")

pub type SameFolder {}

pub SameFolder is Shown {
  fn text(self) -> LogLine { "ARTICLES and OUT are the same folder" }
}

// Makes OUT if it's missing. Fails only if one of the two folders can't be used, or if they're the
// same for a repair.
pub fn plan(run: Run, articles: Path, out: Path) -> List<Job> {
  claim if succeeds {
    article_files.are_all_in(articles, result.map(job => job.file_name.bytes))
      and every job in result { job.is_part_of(run, articles, out) }
  }

  file_names = io.list_names(articles).filter(article_files.is_article)
  io.make_folders(out)
  if run is :repair and io.is_same_file(articles, out) { fail SameFolder {} }
  earlier_files = Set.of(io.list_names(out))
  originals = links.originals_in(out, articles, file_names)

  var jobs = List<Job>()
  for file_name in file_names {
    page = file_name.first_bytes(file_name.size - ".json".size)
    output_name: Text = match run {
      :ordinary => "{page}.help"
      :repair => file_name
    }

    jobs.push(Job {
      run,
      article: file_in(articles, file_name),
      output: file_in(out, output_name),
      file_name,
      page,
      output_name,
      has_earlier_file: earlier_files.has(output_name),
      is_linked: originals.has(output_name),
    })
  }

  jobs
}

fn file_in(folder: Path, name: Str) -> Path { "{folder}/{name}" }

// Fails if the article is refused without being read.
pub fn Job.path_to_read(self) -> Path {
  claim if succeeds { @reads(result) }
  claim if @is_misnamed() { fails Problem(problem) and problem == misnamed }
  claim if not @is_misnamed() {
    fails == (@run is :repair and @has_earlier_file and @is_linked)
  }

  if not @file_name.ends_with(".json") { fail misnamed }

  // A repair checks for a link first, or it could report an original as an earlier run's file.
  if @run is :repair and @has_earlier_file { _ = @path_to_save() }
  @article
}

// Fails if no run may save that file.
pub fn Job.path_to_save(self) -> Path {
  claim succeeds == not @is_linked
  claim if succeeds { @saves(result) }

  if @is_linked {
    fail Problem.unsaved("an article is a link to that file in OUT")
  }

  @output
}

pub spec fn Job.reads(self, path: Path) -> Bool { path == @article }
pub spec fn Job.saves(self, path: Path) -> Bool { path == @output }
pub spec fn Job.is_misnamed(self) -> Bool { not @file_name.ends_with(".json") }

// The job leads from its own article to that article's own name in OUT. It's held back exactly when
// an article was found to link to that file.
pub spec fn Job.is_part_of(self, run: Run, articles: Path, out: Path) -> Bool {
  @run == run
    and @article == file_in(articles, @file_name)
    and @output == file_in(out, @output_name)
    and (@is_misnamed() or @page.bytes + ".json" == @file_name.bytes)
    and @output_name.bytes
      == (if run is :repair { @file_name.bytes } else { @page.bytes + ".help" })
    and (any io.list_names(folder) returned names { folder == articles and names.has(@file_name) })
    and any links.originals_in(into, from, names) returned originals {
      into == out
        and from == articles
        and names.has(@file_name)
        and @is_linked == originals.has(@output_name)
    }
}
