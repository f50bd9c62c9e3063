// Calls the older Python module, legacy/helpmark.py. legacy.py answers the port.
import glue
import json
import ./page { Page }

// Pages cross as JSON, which is the form that the old module has always worked on.
pub port Helpmark {
  parse(markup: Str) readonly -> Text fails glue.LibraryError
}

// Returns the page that the help viewer would show. It fails only if the markup nests too deeply,
// for Python or for an article's JSON.
pub fn parse(markup: Str) -> Page { Page.from_json(Helpmark.parse(markup)) }
