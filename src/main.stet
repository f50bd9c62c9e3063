// helpwriter ARTICLES OUT [--width N] [--sentences] [--repair]
//
// Writes each ARTICLES/NAME.json as OUT/NAME.help, and prints which pages the old writer and the
// new one get through the old parser intact. With --repair, it saves each as OUT/NAME.json
// instead, repaired, and prints the repairs.
must only panic explicitly

import cli
import io
import ./article_files { article_names, is_article, misnamed }
import ./complaints
import ./convert
import ./links
import ./repair_file
import ./report { RepairRow, Row }
import ./writer { Layout }

// Only the two kinds of run change files, and each says below how it may.
claim never uses files except [files.read, convert_folder, repair_folder]

type Width = Int where it >= 1, "must be at least 1"

// Writes a folder of support articles in the help viewer's markup.
data Options {
  articles: cli.File,  // the folder of NAME.json files
  out: cli.File,       // the folder for NAME.help files
  width: Width = 72,   // wrap paragraphs at N characters
  sentences: Bool,     // start each sentence of a paragraph on a new line
  repair: Bool,        // save repaired NAME.json files in OUT, and no markup
}

Options is cli.Cli {
  articles as "ARTICLES", out as "OUT", width as "-w --width N"
}

// The row holds what came of converting its own article to its own file.
spec fn was_converted(row: Row, articles: Path, out: Path, layout: Layout) -> Bool {
  any convert.convert(from, to, used, _) returned conversion {
    from == file_in(articles, row.file_name)
      and to == output_path(out, row.page)
      and used == layout
      and conversion == row.conversion
  }
}

fn file_in(folder: Path, name: Str) -> Path { "{folder}/{name}" }
fn output_name(page: Str) -> Text { "{page}.help" }
fn output_path(out: Path, page: Str) -> Path { "{out}/{output_name(page)}" }

// Fails only if one of the two folders can't be used.
fn convert_folder(articles: Path, out: Path, layout: Layout) -> List<Row> {
  // The one function that checks a page is the only way to save a file.
  claim never uses files except [files.read, io.make_folders, convert.publish]

  // Each article gets a row, in order, whatever became of those before it.
  claim if fails { convert.convert never called }
  claim if succeeds {
    any io.list_names(folder) returned names {
      folder == articles and result.map(row => row.file_name.bytes) == article_names(names)
    }
  }

  claim if succeeds {
    every row in result {
      if row.file_name.ends_with(".json") {
        row.page.bytes + ".json" == row.file_name.bytes
          and was_converted(row, articles, out, layout)
      } else {
        row.conversion.problem == misnamed
      }
    }
  }

  // A page is held back exactly when an article was found to link to its file.
  claim before convert.convert(_, to, _, is_linked) {
    any links.originals_in(into, from, _) returned originals {
      into == out and from == articles and any page: Text {
        to == output_path(out, page) and is_linked == originals.has(output_name(page))
      }
    }
  }

  // Whatever kept a page from being written is passed on to the user.
  claim after convert.convert(_, _, _, _) returned conversion {
    if conversion.problem is some(problem) {
      any complaints.complain(_, problems, _) returned _ { problems == [problem] }
    }
  }

  file_names = io.list_names(articles).filter(is_article)
  io.make_folders(out)
  earlier_files = Set.of(io.list_names(out))
  originals = links.originals_in(out, articles, file_names)

  var rows = List<Row>()
  for file_name in file_names {
    page = file_name.first_bytes(file_name.size - ".json".size)
    is_linked = originals.has(output_name(page))
    conversion = if file_name.ends_with(".json") {
      article = file_in(articles, file_name)
      convert.convert(article, output_path(out, page), layout, is_linked)
    } else {
      convert.Conversion { old_writer: none, problem: misnamed }
    }

    if conversion.problem is some(problem) {
      earlier: Text? = if earlier_files.has(output_name(page)) { output_name(page) } else { none }
      complaints.complain(file_name, [problem], earlier)
    }

    rows.push(Row { file_name, page, conversion })
  }

  rows
}

spec fn was_repaired(row: RepairRow, articles: Path, out: Path) -> Bool {
  any repair_file.repair(from, to, _) returned outcome {
    from == file_in(articles, row.file_name)
      and to == file_in(out, row.file_name)
      and outcome == row.outcome
  }
}

type SameFolder {}

SameFolder is Shown {
  fn text(self) -> LogLine { "ARTICLES and OUT are the same folder" }
}

// Fails only if one of the two folders can't be used, or they're the same.
fn repair_folder(articles: Path, out: Path) -> List<RepairRow> {
  claim never uses files except [files.read, io.make_folders, repair_file.repair]

  // No file that's already there is changed, since none of these calls can replace or remove one.
  claim never uses files except [files.read, io.make_folders, io.save_new, io.sync, io.sync_parent]

  // Each article gets a row, in order, whatever became of those before it.
  claim if fails { repair_file.repair never called }
  claim if succeeds {
    any io.list_names(folder) returned names {
      folder == articles and result.map(row => row.file_name.bytes) == article_names(names)
    }
  }

  // An article is saved only to its own name in OUT, once the folders are known to differ.
  claim before repair_file.repair(_, _, _) { io.is_same_file(articles, out) returned false }
  claim before repair_file.repair(from, to, _) {
    any io.list_names(_) returned names {
      any name in names { from == file_in(articles, name) and to == file_in(out, name) }
    }
  }

  // It's held back exactly when an article was found to link to that file.
  claim before repair_file.repair(_, to, is_linked) {
    any links.originals_in(into, from, names) returned originals {
      into == out and from == articles and any name in names {
        to == file_in(out, name) and is_linked == originals.has(name)
      }
    }
  }

  // A row holds what came of repairing its article, unless that's misnamed or would have replaced
  // an original.
  claim if succeeds {
    every row in result {
      if row.file_name.ends_with(".json") {
        was_repaired(row, articles, out)
          or (row.outcome is :not_saved(_)
            and any links.originals_in(_, _, _) returned originals { originals.has(row.file_name) })
      } else {
        row.outcome is :not_saved([problem]) and problem == misnamed
      }
    }
  }

  // Whatever kept an article from being saved is passed on to the user.
  claim after repair_file.repair(_, _, _) returned :not_saved(problems) {
    any complaints.complain(_, told, _) returned _ { told == problems }
  }

  file_names = io.list_names(articles).filter(is_article)
  io.make_folders(out)
  if io.is_same_file(articles, out) { fail SameFolder {} }
  earlier_files = Set.of(io.list_names(out))
  originals = links.originals_in(out, articles, file_names)

  var rows = List<RepairRow>()
  for file_name in file_names {
    is_linked = originals.has(file_name)
    outcome: repair_file.RepairOutcome = if not file_name.ends_with(".json") {
      :not_saved([misnamed])
    } else if is_linked and earlier_files.has(file_name) {
      // This comes first, so that an original is never reported as an earlier run's file.
      :not_saved([:unsaved(links.refusal)])
    } else {
      repair_file.repair(file_in(articles, file_name), file_in(out, file_name), is_linked)
    }

    if outcome is :not_saved(problems) {
      earlier: Text? = if earlier_files.has(file_name) { file_name } else { none }
      complaints.complain(file_name, problems, earlier)
    }

    rows.push(RepairRow { file_name, outcome })
  }

  rows
}

fn print_report(text: Str, is_all_saved: Bool) -> u8 {
  io.write_stdout(text) catch e {
    return io.report(3, "helpwriter: the report is incomplete: {e}")
  }

  if is_all_saved { 0 } else { 1 }
}

fn main() -> u8 {
  // A good command line is always carried out, with its own folders and layout.
  claim after cli.read<Options>(_) returned options {
    if options.repair {
      repair_folder(options.articles.path(), options.out.path()) called
    } else {
      convert_folder(options.articles.path(), options.out.path(), Layout {
        width: options.width,
        by_sentence: options.sentences,
      }) called
    }
  }

  // An ordinary run never repairs, and --repair writes no markup.
  claim before repair_folder(_, _) {
    any cli.read<Options>(_) returned options { options.repair }
  }

  claim before convert_folder(_, _, _) {
    any cli.read<Options>(_) returned options { not options.repair }
  }

  // The report is about the pages that were converted, or repaired.
  claim before io.write_stdout(printed) {
    any convert_folder(_, _, _) returned rows { printed == report.comparison(rows).bytes }
      or any repair_folder(_, _) returned rows { printed == report.repair_list(rows).bytes }
  }

  // Once it's printed, the exit code is 0 if every page was written, and 1 if not.
  claim every convert_folder(_, _, _) returned rows {
    if io.write_stdout returned _ {
      result == if rows.any(row => row.conversion.problem is not none) { 1 } else { 0 }
    } else {
      result == 3
    }
  }

  claim every repair_folder(_, _) returned rows {
    if io.write_stdout returned _ {
      result == if rows.any(row => row.outcome is :not_saved(_)) { 1 } else { 0 }
    } else {
      result == 3
    }
  }

  claim if convert_folder failed _ or repair_folder failed _ { result == 2 }

  options = cli.read<Options>("helpwriter") catch e { return cli.report(e) }
  if options.repair {
    rows = repair_folder(options.articles.path(), options.out.path()) catch e {
      return io.report(2, "helpwriter: {e}")
    }

    return print_report(report.repair_list(rows), rows.all(row => row.outcome is :saved(_)))
  }

  layout = Layout { width: options.width, by_sentence: options.sentences }
  rows = convert_folder(options.articles.path(), options.out.path(), layout) catch e {
    return io.report(2, "helpwriter: {e}")
  }

  print_report(report.comparison(rows), rows.all(row => row.conversion.problem is none))
}
