// Says which files are articles, and reads them, for either kind of run.
import io
import json
import ./page { Page }
import ./problem { Problem }

spec fn belongs_in_report(name: [u8]) -> Bool {
  not name.starts_with("._")
    and name.size >= 5
    and name[name.size - 5] == '.'
    and name[name.size - 4] is 'j' | 'J'
    and name[name.size - 3] is 's' | 'S'
    and name[name.size - 2] is 'o' | 'O'
    and name[name.size - 1] is 'n' | 'N'
}

// The folder was listed, and these are just the names there that the report has to count, in order.
pub spec fn are_all_in(articles: Path, file_names: [List<u8>]) -> Bool {
  any io.list_names(folder) returned names {
    folder == articles
      and file_names == names.filter(name => belongs_in_report(name.bytes)).map(name => name.bytes)
  }
}

pub fn is_article(file_name: Str) -> Bool {
  claim result == belongs_in_report(file_name.bytes)

  not file_name.starts_with("._") and file_name.bytes.last_items(5).equals_no_case_ascii(".json")
}

pub fn read_source(article: Path) -> List<u8> {
  // The JSON reader would refuse a larger file anyway, and it might not fit in memory.
  io.read(article, max_bytes: json.max_size) catch e { fail Problem.unreadable(e.unquoted()) }
}

pub fn decode(source: [u8]) -> Page {
  Page.from_json(source) catch e { fail Problem.unreadable(located(e, source)) }
}

// The JSON reader gives no location for these two, and only its words tell them from the others.
fn located(error: json.Error, source: [u8]) -> Text {
  reason = "{error.reason}"
  offset: Int? = match reason {
    "has half of a surrogate pair" => error.offset
    "must be JSON in UTF-8" => source.find_invalid_utf8()
    else => none
  }

  if offset is some(at) { "{reason} at byte {at}" } else { "{error}" }
}
