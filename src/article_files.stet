// Reads an article's file, for either kind of run.
import io
import json
import ./page { Page }
import ./problem { Problem }

pub fn read_source(article: Path) -> List<u8> {
  // The JSON reader would refuse a larger file anyway, and it might not fit in memory.
  io.read(article, max_bytes: json.max_size) catch e { fail Problem.unreadable(e.unquoted()) }
}

pub fn decode(source: [u8]) -> Page {
  Page.from_json(source) catch e { fail Problem.unreadable(located(e, source)) }
}

// The JSON reader gives no location for these two, and only its words tell them from the others.
fn located(error: json.Error, source: [u8]) -> Text {
  reason = "{error.reason}"
  offset: Int? = match reason {
    "has half of a surrogate pair" => error.offset
    "must be JSON in UTF-8" => source.find_invalid_utf8()
    else => none
  }

  if offset is some(at) { "{reason} at byte {at}" } else { "{error}" }
}
