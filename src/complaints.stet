// Tells the user, on standard error, why no file was saved for an article.
import io
import printf
import ./jobs { Job }
import ./problem { Problem }

pub fn complain(job: Job, problems: [Problem]) {
  claim any print_lines(name, printed) returned _ {
    name == job.file_name and printed == problems.flat_map(messages)
  }

  print_lines(job.file_name, problems.flat_map(messages))
  if job.has_earlier_file and problems is not [:unsaved(_)] {
    print_lines(job.file_name, ["an earlier {job.output_name} is still there"])
  }
}

fn print_lines(file_name: Str, texts: [Text]) {
  lines = texts.map(text => printf.replace_control_chars("{file_name}: {text}"))
  io.print_error(lines.join("\n"))
}

// One message for each thing that kept a page from being written.
fn messages(problem: Problem) -> List<Text> {
  // Each obstacle gets a message, with its location and its reason.
  claim if problem is :inexpressible(found) {
    result.size == found.size and every at, each in found {
      result[at].bytes == each.location.bytes + ": " + each.reason.message.bytes
    }
  }

  match problem {
    :unreadable(reason) => ["can't be read: {reason}"]
    :inexpressible(found) => found.map(each => "{each.location}: {each.reason.message}")
    :not_read_back(:failed(reason)) => ["the old parser failed on the new markup: {reason}"]
    :not_read_back(verdict) => ["the new markup came back {verdict.describe()}, which is a bug"]
    :unsaved(reason) => ["can't be saved: {reason}"]
  }
}
