// helpwriter ARTICLES OUT [--width N] [--sentences] [--repair]
//
// Writes each ARTICLES/NAME.json as OUT/NAME.help, and prints which pages the old writer and the
// new one get through the old parser intact. With --repair, it saves each as OUT/NAME.json
// instead, repaired, and prints the repairs.
must only panic explicitly

import cli
import io
import ./article_files
import ./complaints
import ./convert
import ./jobs
import ./repair_file
import ./report { RepairRow, Row }
import ./writer { Layout }

// Only the two kinds of run change files, and each says below how it may.
claim never uses files except [files.read, convert_folder, repair_folder]

type Width = Int where it >= 1, "must be at least 1"

// Writes a folder of support articles in the help viewer's markup.
data Options {
  articles: cli.File,  // the folder of NAME.json files
  out: cli.File,       // the folder for NAME.help files
  width: Width = 72,   // wrap paragraphs at N characters
  sentences: Bool,     // start each sentence of a paragraph on a new line
  repair: Bool,        // save repaired NAME.json files in OUT, and no markup
}

Options is cli.Cli {
  articles as "ARTICLES", out as "OUT", width as "-w --width N"
}

// Fails only if one of the two folders can't be used.
fn convert_folder(articles: Path, out: Path, layout: Layout) -> List<Row> {
  // The one function that checks a page is the only way to save a file.
  claim never uses files except [files.read, io.make_folders, convert.publish]

  // Each article gets a row, in order, whatever became of those before it.
  claim if fails { convert.convert never called }
  claim if succeeds {
    article_files.are_all_in(articles, result.map(row => row.job.file_name.bytes))
  }

  // An article is converted only to its own file in OUT, and not if an article links to that.
  claim before convert.convert(job, _) { job.is_part_of(:ordinary, articles, out) }

  // A row holds what came of converting its own article.
  claim if succeeds {
    every row in result {
      any convert.convert(job, used) returned conversion {
        job == row.job and used == layout and conversion == row.conversion
      }
    }
  }

  // Whatever kept a page from being written is passed on to the user.
  claim after convert.convert(_, _) returned conversion {
    if conversion.problem is some(problem) {
      any complaints.complain(_, told) returned _ { told == [problem] }
    }
  }

  var rows = List<Row>()
  for job in jobs.plan(:ordinary, articles, out) {
    conversion = convert.convert(job, layout)
    if conversion.problem is some(problem) { complaints.complain(job, [problem]) }
    rows.push(Row { job, conversion })
  }

  rows
}

// Fails only if one of the two folders can't be used, or they're the same.
fn repair_folder(articles: Path, out: Path) -> List<RepairRow> {
  claim never uses files except [files.read, io.make_folders, repair_file.repair]

  // No file that's already there is changed, since none of these calls can replace or remove one.
  claim never uses files except [files.read, io.make_folders, io.save_new, io.sync, io.sync_parent]

  // Each article gets a row, in order, whatever became of those before it.
  claim if fails { repair_file.repair never called }
  claim if succeeds {
    article_files.are_all_in(articles, result.map(row => row.job.file_name.bytes))
  }

  // An article is saved only to its own name in OUT, once the folders are known to differ, and not
  // if an article links to that file.
  claim before repair_file.repair(_) { io.is_same_file(articles, out) returned false }
  claim before repair_file.repair(job) { job.is_part_of(:repair, articles, out) }

  // A row holds what came of repairing its own article.
  claim if succeeds {
    every row in result {
      any repair_file.repair(job) returned outcome { job == row.job and outcome == row.outcome }
    }
  }

  claim if succeeds {
    every row in result {
      if row.job.is_misnamed() {
        row.outcome is :not_saved([problem]) and problem == jobs.misnamed
      }
    }
  }

  // Whatever kept an article from being saved is passed on to the user.
  claim after repair_file.repair(_) returned :not_saved(problems) {
    any complaints.complain(_, told) returned _ { told == problems }
  }

  var rows = List<RepairRow>()
  for job in jobs.plan(:repair, articles, out) {
    outcome = repair_file.repair(job)
    if outcome is :not_saved(problems) { complaints.complain(job, problems) }
    rows.push(RepairRow { job, outcome })
  }

  rows
}

fn print_report(text: Str, is_all_saved: Bool) -> u8 {
  io.write_stdout(text) catch e {
    return io.report(3, "helpwriter: the report is incomplete: {e}")
  }

  if is_all_saved { 0 } else { 1 }
}

fn main() -> u8 {
  // A good command line is always carried out, with its own folders and layout.
  claim after cli.read<Options>(_) returned options {
    if options.repair {
      repair_folder(options.articles.path(), options.out.path()) called
    } else {
      convert_folder(options.articles.path(), options.out.path(), Layout {
        width: options.width,
        by_sentence: options.sentences,
      }) called
    }
  }

  // An ordinary run never repairs, and --repair writes no markup.
  claim before repair_folder(_, _) {
    any cli.read<Options>(_) returned options { options.repair }
  }

  claim before convert_folder(_, _, _) {
    any cli.read<Options>(_) returned options { not options.repair }
  }

  // The report is about the pages that were converted, or repaired.
  claim before io.write_stdout(printed) {
    any convert_folder(_, _, _) returned rows { printed == report.comparison(rows).bytes }
      or any repair_folder(_, _) returned rows { printed == report.repair_list(rows).bytes }
  }

  // Once it's printed, the exit code is 0 if every page was written, and 1 if not.
  claim every convert_folder(_, _, _) returned rows {
    if io.write_stdout returned _ {
      result == if rows.any(row => row.conversion.problem is not none) { 1 } else { 0 }
    } else {
      result == 3
    }
  }

  claim every repair_folder(_, _) returned rows {
    if io.write_stdout returned _ {
      result == if rows.any(row => row.outcome is :not_saved(_)) { 1 } else { 0 }
    } else {
      result == 3
    }
  }

  claim if convert_folder failed _ or repair_folder failed _ { result == 2 }

  options = cli.read<Options>("helpwriter") catch e { return cli.report(e) }
  if options.repair {
    rows = repair_folder(options.articles.path(), options.out.path()) catch e {
      return io.report(2, "helpwriter: {e}")
    }

    return print_report(report.repair_list(rows), rows.all(row => row.outcome is :saved(_)))
  }

  layout = Layout { width: options.width, by_sentence: options.sentences }
  rows = convert_folder(options.articles.path(), options.out.path(), layout) catch e {
    return io.report(2, "helpwriter: {e}")
  }

  print_report(report.comparison(rows), rows.all(row => row.conversion.problem is none))
}
