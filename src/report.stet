// Words the results of a run for the person who started it.
import unicode
import ./convert { Conversion, Problem }
import ./legacy { Outcome }

pub data Row { page: Text, conversion: Conversion }

// A table of how each page fared with each writer, and then the totals.
pub fn comparison(rows: [Row]) -> Text {
  var cells: List<List<Text>> = [["page", "old writer", "new writer"]]
  for row in rows {
    old_cell = if row.conversion.old_writer is some(outcome) {
      describe(outcome)
    } else {
      "not tried"
    }

    new_cell = if row.conversion.problem is none { "intact" } else { "not written" }
    cells.push([row.page, old_cell, new_cell])
  }

  old_count = rows.count(row => row.conversion.old_writer is some(:intact)).with_commas()
  new_count = rows.count(row => row.conversion.problem is none).with_commas()
  unicode.format_table(cells, [])
    + "\nOf {rows.size.with_noun("page", "pages")}, the old writer gets {old_count} through intact, "
    + "and the new writer {new_count}.\n"
}

fn describe(outcome: Outcome) -> Text {
  match outcome {
    :intact => "intact"
    :damaged(at) => "damaged at blocks[{at}]"
    :failed(_) => "failed"
  }
}

// One message for each thing that kept a page from being written.
pub fn messages(problem: Problem) -> List<Text> {
  // Each obstacle gets a message, with its location and its reason.
  claim if problem is :inexpressible(found) {
    result.size == found.size and every at, each in found {
      result[at].bytes == each.location.bytes + ": " + each.reason.message.bytes
    }
  }

  match problem {
    :unreadable(reason) => ["can't be read: {reason}"]
    :inexpressible(found) => found.map(each => "{each.location}: {each.reason.message}")
    :not_read_back(:failed(reason)) => ["the old parser failed on the new markup: {reason}"]
    :not_read_back(outcome) => ["the new markup came back {describe(outcome)}, which is a bug"]
    :unsaved(reason) => ["can't be saved: {reason}"]
  }
}
