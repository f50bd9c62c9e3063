// The ordinary run, which writes each article in a folder as a help page.
import io
import ./article_files
import ./complaints
import ./convert { Conversion }
import ./jobs { Job }
import ./writer { Layout }

pub data Row { job: Job, conversion: Conversion }

// Fails only if one of the two folders can't be used.
pub fn convert_folder(articles: Path, out: Path, layout: Layout) -> List<Row> {
  // The one function that checks a page is the only way to save a file.
  claim never uses files except [files.read, io.make_folders, convert.publish]

  // Each article gets a row, in order, whatever became of those before it.
  claim if fails { convert.convert never called }
  claim if succeeds {
    article_files.are_all_in(articles, result.map(row => row.job.file_name.bytes))
  }

  // An article is converted only to its own file in OUT, and not if an article links to that.
  claim before convert.convert(job, _) { job.is_part_of(:ordinary, articles, out) }

  // A row holds what came of converting its own article.
  claim if succeeds {
    every row in result {
      any convert.convert(job, used) returned conversion {
        job == row.job and used == layout and conversion == row.conversion
      }
    }
  }

  // Whatever kept a page from being written is passed on to the user.
  claim after convert.convert(_, _) returned conversion {
    if conversion.problem is some(problem) {
      any complaints.complain(_, told) returned _ { told == [problem] }
    }
  }

  var rows = List<Row>()
  for job in jobs.plan(:ordinary, articles, out) {
    conversion = convert.convert(job, layout)
    if conversion.problem is some(problem) { complaints.complain(job, [problem]) }
    rows.push(Row { job, conversion })
  }

  rows
}
