// helpwriter ARTICLES OUT [--width N] [--sentences] [--repair]
//
// Writes each ARTICLES/NAME.json as OUT/NAME.help, and prints which pages the old writer and the
// new one get through the old parser intact. With --repair, it saves each as OUT/NAME.json
// instead, repaired, and prints the repairs.
must only panic explicitly

import cli
import io
import ./ordinary_run { convert_folder }
import ./repair_run { repair_folder }
import ./report
import ./writer { Layout }

// Only the two kinds of run change files, and each one's claims say how it may.
claim never uses files except [files.read, convert_folder, repair_folder]

type Width = Int where it >= 1, "must be at least 1"

// Writes a folder of support articles in the help viewer's markup.
data Options {
  articles: cli.File,  // the folder of NAME.json files
  out: cli.File,       // the folder for NAME.help files
  width: Width = 72,   // wrap paragraphs at N characters
  sentences: Bool,     // start each sentence of a paragraph on a new line
  repair: Bool,        // save repaired NAME.json files in OUT, and no markup
}

Options is cli.Cli {
  articles as "ARTICLES", out as "OUT", width as "-w --width N"
}

fn print_report(text: Str, is_all_saved: Bool) -> u8 {
  io.write_stdout(text) catch e {
    return io.report(3, "helpwriter: the report is incomplete: {e}")
  }

  if is_all_saved { 0 } else { 1 }
}

fn main() -> u8 {
  // A good command line is always carried out, with its own folders and layout.
  claim after cli.read<Options>(_) returned options {
    if options.repair {
      repair_folder(options.articles.path(), options.out.path()) called
    } else {
      convert_folder(options.articles.path(), options.out.path(), Layout {
        width: options.width,
        by_sentence: options.sentences,
      }) called
    }
  }

  // An ordinary run never repairs, and --repair writes no markup.
  claim before repair_folder(_, _) {
    any cli.read<Options>(_) returned options { options.repair }
  }

  claim before convert_folder(_, _, _) {
    any cli.read<Options>(_) returned options { not options.repair }
  }

  // The report is about the pages that were converted, or repaired.
  claim before io.write_stdout(printed) {
    any convert_folder(_, _, _) returned rows { printed == report.comparison(rows).bytes }
      or any repair_folder(_, _) returned rows { printed == report.repair_list(rows).bytes }
  }

  // Once it's printed, the exit code is 0 if every page was written, and 1 if not.
  claim every convert_folder(_, _, _) returned rows {
    if io.write_stdout returned _ {
      result == if rows.any(row => row.conversion.problem is not none) { 1 } else { 0 }
    } else {
      result == 3
    }
  }

  claim every repair_folder(_, _) returned rows {
    if io.write_stdout returned _ {
      result == if rows.any(row => row.outcome is :not_saved(_)) { 1 } else { 0 }
    } else {
      result == 3
    }
  }

  claim if convert_folder failed _ or repair_folder failed _ { result == 2 }

  options = cli.read<Options>("helpwriter") catch e { return cli.report(e) }
  if options.repair {
    rows = repair_folder(options.articles.path(), options.out.path()) catch e {
      return io.report(2, "helpwriter: {e}")
    }

    return print_report(report.repair_list(rows), rows.all(row => row.outcome is :saved(_)))
  }

  layout = Layout { width: options.width, by_sentence: options.sentences }
  rows = convert_folder(options.articles.path(), options.out.path(), layout) catch e {
    return io.report(2, "helpwriter: {e}")
  }

  print_report(report.comparison(rows), rows.all(row => row.conversion.problem is none))
}
