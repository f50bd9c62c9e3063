// helpwriter ARTICLES OUT [--width N]
//
// Writes each ARTICLES/NAME.json as OUT/NAME.help, and prints which pages the old writer and the
// new one get through the old parser intact.
must only panic explicitly

import cli
import io
import printf
import ./convert
import ./report { Row }

// The one function that checks a page is the only way to save a file.
claim never uses files except [files.read, io.make_folders, convert.publish]

type Width = Int where it >= 1, "must be at least 1"

// Writes a folder of support articles in the help viewer's markup.
data Options {
  articles: cli.File,  // the folder of NAME.json files
  out: cli.File,       // the folder for NAME.help files
  width: Width = 72,   // wrap paragraphs at N characters
}

Options is cli.Cli {
  articles as "ARTICLES", out as "OUT", width as "-w --width N"
}

fn complain(file_name: Str, messages: [Text]) {
  lines = messages.map(message => printf.replace_control_chars("{file_name}: {message}"))
  io.print_error(lines.join("\n"))
}

// Fails only if one of the two folders can't be used.
fn convert_folder(articles: Path, out: Path, width: Width) -> List<Row> {
  file_names = io.list_names(articles)
  io.make_folders(out)
  earlier_files = Set.of(io.list_names(out))

  var rows = List<Row>()
  for file_name in file_names {
    page = file_name.strip_suffix(".json") else continue
    output_name = "{page}.help"
    conversion = convert.convert("{articles}/{file_name}", "{out}/{output_name}", width)
    if conversion.problem is some(problem) {
      complain(file_name, report.messages(problem))
      if problem is not :unsaved(_) and earlier_files.has(output_name) {
        complain(file_name, ["an earlier {output_name} is still there"])
      }
    }

    rows.push(Row { page, conversion })
  }

  rows
}

fn main() -> u8 {
  options = cli.read<Options>("helpwriter") catch e { return cli.report(e) }
  rows = convert_folder(options.articles.path(), options.out.path(), options.width) catch e {
    return io.report(2, "helpwriter: {e}")
  }

  io.write_stdout(report.comparison(rows)) catch e {
    return io.report(3, "helpwriter: the report is incomplete: {e}")
  }

  if rows.all(row => row.conversion.problem is none) { 0 } else { 1 }
}
