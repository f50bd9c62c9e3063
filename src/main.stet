// helpwriter ARTICLE
//
// Checks that a file holds a support article.
import cli
import io
import ./page { Page }

// Checks a support article.
data Options { article: cli.File }

Options is cli.Cli { article as "ARTICLE" }

fn main() -> u8 {
  options = cli.read<Options>("helpwriter") catch e { return cli.report(e) }
  _ = Page.from_json(io.read(options.article.path())) catch e {
    return io.report(1, "helpwriter: {e}")
  }

  0
}
