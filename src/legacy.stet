// Calls the older Python module, legacy/helpmark.py. legacy.py answers the port.
import glue
import json
import tasks
import ./page { Page, was_decoded }
import ./specs/reading

// Pages cross as JSON, which is the form that the old module has always worked on. A call panics if
// Python's process dies, so each one is isolated, or it would end the run for every later page.
//
// Stet can't interrupt a call, so Python is given the time limit, and answers none if it runs out.
pub port Helpmark {
  parse(markup: Str, limit: Duration?) readonly within forever
    -> ok(Text?) | failed(glue.LibraryError)

  write(page: Str, width: Int, limit: Duration?) readonly within forever
    -> ok(Text?) | failed(glue.LibraryError)
}

pub data TooSlow {}

// Returns the page that the help viewer would show. It fails if the markup nests too deeply, for
// Python or for an article's JSON, if it takes longer than `limit`, or if Python's process dies.
pub fn parse(markup: Str, limit: Duration? = none) -> Page {
  // The page is Python's answer for this very markup.
  claim if succeeds {
    any Helpmark.parse(given, _) returned :ok(some(shown)) {
      given == markup and was_decoded(shown, result)
    }
  }

  match tasks.isolated(() => Helpmark.parse(markup, limit)) {
    :ok(shown) => Page.from_json(shown else fail TooSlow {})
    :failed(e) => fail e
    :timed_out | :canceled | :malformed => fail NoAnswer {}
  }
}

// Returns what the old, careless writer makes of a page.
pub fn write(page: Page, width: Int, limit: Duration? = none) -> Text {
  // The markup is Python's answer for this very page and width.
  claim if succeeds {
    any json.encode_deep<Page>(encoded) returned sent {
      encoded == page and Helpmark.write(sent, width) returned :ok(some(result))
    }
  }

  source = json.encode_deep(page)
  match tasks.isolated(() => Helpmark.write(source, width, limit)) {
    :ok(markup) => markup else fail TooSlow {}
    :failed(e) => fail e
    :timed_out | :canceled | :malformed => fail NoAnswer {}
  }
}

// What becomes of a page on its way through the old parser.
pub type Verdict = intact | damaged(first_block: Size) | too_slow | failed(reason: Text)

pub fn Verdict.describe(self) -> Text {
  claim (result == "intact") == (self is :intact)

  match self {
    :intact => "intact"
    :damaged(at) => "damaged at blocks[{at}]"
    :too_slow => "too slow"
    :failed(_) => "failed"
  }
}

// The old parser was given this markup, and answered with the page's own text and structure.
pub spec fn gave_back(page: Page, markup: [u8]) -> Bool {
  any parse(given) returned shown {
    given.bytes == markup and reading.of_blocks(shown.blocks) == reading.of_blocks(page.blocks)
  }
}

// Says whether the old parser reads `markup` as `page`.
pub fn read_back(page: Page, markup: Str, limit: Duration? = none) -> Verdict {
  claim (result is :intact)
    == any parse(given) returned answer { given == markup and answer == page.tidied() }
  claim if result is :intact { gave_back(page, markup) }

  shown = parse(markup, limit) catch e {
    return if e is TooSlow(_) { :too_slow } else { :failed("{e}") }
  }

  meant = page.tidied()
  if shown == meant { return :intact }

  var at: Size = 0
  while at < meant.blocks.size and shown.blocks.get(at) == meant.blocks[at] { at += 1 }
  :damaged(at)
}

pub spec fn survived_old_writer(page: Page, width: Int) -> Bool {
  any write(given, columns) returned markup {
    given == page and columns == width and gave_back(page, markup)
  }
}

// The old writer gets `limit`, and so does the parser. It can need hours for a long line of
// brackets that the old writer left unclosed.
pub fn try_old_writer(page: Page, width: Int, limit: Duration = 30s) -> Verdict {
  claim if result is :intact { survived_old_writer(page, width) }

  // A page that Python gave back is never held against the old writer.
  claim every read_back(_, _, _) returned verdict { result == verdict }

  markup = write(page, width, limit) catch e {
    return if e is TooSlow(_) { :too_slow } else { :failed("{e}") }
  }

  read_back(page, markup, limit)
}
