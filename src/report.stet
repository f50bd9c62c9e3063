// Words the report that either kind of run prints when it ends.
import printf
import unicode
import ./ordinary_run { Row }
import ./repair_run { RepairRow }

// A table of how each page fared with each writer, and then the totals.
pub fn comparison(rows: [Row]) -> Text {
  // Below its titles, the table has one line for each row, in order.
  claim any unicode.format_table(lines, _) returned table {
    result.bytes == table.bytes + totals(rows).bytes
      and lines.size == rows.size + 1
      and lines[0] == ["page", "old writer", "new writer"]
      and every at, row in rows { tells_of(lines[at + 1], row) }
  }

  titles: List<Text> = ["page", "old writer", "new writer"]
  unicode.format_table([titles] + rows.map(cells), []) + totals(rows)
}

spec fn tells_of(line: [Text], row: Row) -> Bool {
  line.size == 3
    and line[0] == row.job.page
    and (line[1] == "intact") == (row.conversion.old_writer is some(:intact))
    and (line[2] == "intact") == (row.conversion.problem is none)
}

fn cells(row: Row) -> List<Text> {
  claim tells_of(result, row)

  old_cell = row.conversion.old_writer.map(verdict => verdict.describe()) else "not tried"
  new_cell = if row.conversion.problem is none { "intact" } else { "not written" }
  [row.job.page, old_cell, new_cell]
}

fn totals(rows: [Row]) -> Text {
  claim result.bytes
    == "\nOf ".bytes
      + decimal_with_commas(rows.size)
      + (if rows.size == 1 { " page" } else { " pages" })
      + ", the old writer gets "
      + decimal_with_commas(rows.count(row => row.conversion.old_writer is some(:intact)))
      + " through intact, and the new writer "
      + decimal_with_commas(rows.count(row => row.conversion.problem is none))
      + ".\n"

  old_count = rows.count(row => row.conversion.old_writer is some(:intact)).with_commas()
  new_count = rows.count(row => row.conversion.problem is none).with_commas()
  "\nOf {rows.size.with_noun("page", "pages")}, the old writer gets {old_count} through intact, "
    + "and the new writer {new_count}.\n"
}

// A line for each repair in the articles that were saved, and then the totals.
pub fn repair_list(rows: [RepairRow]) -> Text {
  rows.map(repair_lines).join("") + repair_totals(rows)
}

fn repair_lines(row: RepairRow) -> Text {
  :saved(changes) = row.outcome else return ""
  name = printf.replace_control_chars(row.job.file_name)
  changes.map(change => "{name}: {change.location}: {change.repair.message}\n").join("")
}

fn repair_totals(rows: [RepairRow]) -> Text {
  unchanged = rows.count(row => row.outcome is :saved([])).with_commas()
  repaired = rows.count(row => row.outcome is :saved([_, ..])).with_commas()
  not_saved = rows.count(row => row.outcome is :not_saved(_)).with_commas()
  "Of {rows.size.with_noun("article", "articles")}: "
    + "{unchanged} unchanged, {repaired} repaired, {not_saved} not saved.\n"
}
