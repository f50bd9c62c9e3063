import glue
import sim
import system { FakeDisk }
import ./build { article, at_width, prose }

fn articles() -> FakeDisk {
  var disk = FakeDisk.new()
  disk.files["dash"] = article([prose("- a")]).into_bytes()
  disk.files["tab"] = article([prose("a\tb")]).into_bytes()
  disk
}

fn job(article: Path) -> Job { jobs.between(:ordinary, article, "out") }

with Fs, Disk, FileInfo, FileControl = articles()

test "a page that the old writer damages is saved intact" {
  expect convert(job("dash"), at_width(72)) == Conversion { old_writer: :damaged(0), problem: none }
  expect io.read_text("out") == "[=-=] a\n"
}

test "a page that's missing or can't be expressed isn't saved" {
  expect convert(job("missing"), at_width(72))
    is Conversion { old_writer: none, problem: some(:unreadable(_)) }
  expect convert(job("tab"), at_width(72)).problem is some(:inexpressible([_]))
  expect not io.exists("out")
}

test "a page isn't saved if the parser reads it as anything else" {
  page = read_article(job("dash"))
  legacy.Helpmark.parse.answer_next(each(:ok(`{"blocks": []}`), :ok("not a page"), :malformed))
  expect publish(page, job("dash"), at_width(72)) fails :not_read_back(_)
  expect not io.exists("out")
}

// Stands for a Python process that dies whenever it runs the old parser, or the old writer.
type DyingParser {}
type DyingWriter {}

DyingParser is legacy.Helpmark {
  forward write
  fn parse(self, _markup: Str, _limit: Duration?) -> legacy.Helpmark.parse {
    panic("the library's process ended")
  }
}

DyingWriter is legacy.Helpmark {
  forward parse
  fn write(self, _page: Str, _width: Int, _limit: Duration?) -> legacy.Helpmark.write {
    panic("the library's process ended")
  }
}

test "if Python dies in the parser, only that page is lost" {
  sim.allow_panics(2)
  with legacy.Helpmark = DyingParser {} {
    expect convert(job("dash"), at_width(72))
      is Conversion { old_writer: some(:failed(_)), problem: some(:not_read_back(:failed(_))) }
  }

  expect not io.exists("out")
  expect convert(job("dash"), at_width(72)).problem is none
}

test "if Python dies in the old writer, the page is still written" {
  sim.allow_panics(1)
  with legacy.Helpmark = DyingWriter {} {
    expect convert(job("dash"), at_width(72))
      is Conversion { old_writer: some(:failed(_)), problem: none }
  }

  expect io.read_text("out") == "[=-=] a\n"
}

test "if the old writer raises an exception or gives no answer, the page is still written" {
  legacy.Helpmark.write.answer_next(each(:failed(glue.LibraryError { message: "no" }), :malformed))
  expect convert(job("dash"), at_width(72))
    is Conversion { old_writer: some(:failed(_)), problem: none }
}
