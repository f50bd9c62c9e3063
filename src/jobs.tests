// A job for tests that need no folders.
pub fn between(run: Run, article: Path, output: Path) -> Job {
  Job {
    run,
    article,
    output,
    file_name: "a.json",
    page: "a",
    output_name: "a",
    has_earlier_file: false,
    is_linked: false,
  }
}
