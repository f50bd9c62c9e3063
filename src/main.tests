// These tests run the real main on a simulated machine, with the real Python module. They cover the
// command line, and what both kinds of run share. Each kind's own tests are beside its module.
import server/scenarios { CommandResult, read_file, run_command, write_file }
import ./build { article, literal, prose }

// The old writer damages this article at a width of 14.
pub const hours: Text = article([prose("Open from nine - five")])

// The machine starts with no articles, but with a file in ARTICLES that every run has to ignore.
pub fn with_tool(scene: fn()) {
  scenarios.run(main, autostart: false, files: [("in/notes.txt", "")], scene)
}

test "a bad command line or folder exits with 2" with scenarios {
  with_tool(() => {
    write_file("in/hours.json", hours)
    expect run_command("missing out")
      == CommandResult { exit_code: 2, stderr: "helpwriter: \"missing\": no such file or folder\n" }
    expect run_command("in in/notes.txt").exit_code == 2
    narrow = run_command("in out --width 0")
    expect narrow.exit_code == 2 and narrow.stdout == "" and narrow.stderr.contains("at least 1")
  })
}

test "--sentences leaves literal blocks, refusals and repairs as they are" with scenarios {
  with_tool(() => {
    write_file("in/make.json", article([prose("Copy it. Run make."), literal("all:\n\tcc a.c")]))
    write_file("in/sample.json", article([
      prose("Paste this. Then save."),
      literal("Done. Press Enter.\nBye! Now"),
    ]))
    expect run_command("in help --sentences") == CommandResult {
      exit_code: 1,
      stdout: """
        page    old writer            new writer
        make    damaged at blocks[1]  not written
        sample  intact                intact

        Of 2 pages, the old writer gets 1 through intact, and the new writer 1.

        """,
      stderr: "make.json: blocks[1].text, line 2, character 1: a tab would turn into spaces\n",
    }

    expect read_file("help/make.help") is none
    expect read_file("help/sample.help")
      == "Paste this.\nThen save.\n\n\{\{\{\nDone. Press Enter.\nBye! Now\n}}}\n"

    repaired = CommandResult {
      stdout: """
        make.json: blocks[1].text: tabs expanded
        Of 2 articles: 1 unchanged, 1 repaired, 0 not saved.

        """,
    }

    expect run_command("in fixed --repair --sentences") == repaired
    expect run_command("in usual --repair") == repaired
    for name in ["make", "sample"] {
      expect read_file("fixed/{name}.json") == read_file("usual/{name}.json")
    }
  })
}

test "other files, and articles in subfolders, aren't read" with scenarios {
  with_tool(() => {
    write_file("in/notes.txt", "Not an article.\n")
    write_file("in/drafts/new.json", article([prose("Soon.")]))
    expect run_command("in help") == CommandResult {
      stdout: """
        page  old writer  new writer

        Of 0 pages, the old writer gets 0 through intact, and the new writer 0.

        """,
    }
  })
}

test "._ names are skipped, and .json in capitals is an unreadable article" with scenarios {
  with_tool(() => {
    for name in ["._hours.json", "._Setup.JSON", "notes.txt"] {
      write_file("in/{name}", "Mac OS X")
    }

    write_file("in/.htaccess.json", article([prose("Deny all.")]))
    write_file("in/Setup.JSON", article([prose("Plug it in.")]))
    write_file("in/hours.json", article([prose("Open daily.")]))
    write_file("in/zoom.Json", article([prose("Pinch.")]))
    stderr = """
      Setup.JSON: can't be read: its name has to end in .json, in small letters
      zoom.Json: can't be read: its name has to end in .json, in small letters

      """

    expect run_command("in help") == CommandResult {
      exit_code: 1,
      stdout: """
        page       old writer  new writer
        .htaccess  intact      intact
        Setup      not tried   not written
        hours      intact      intact
        zoom       not tried   not written

        Of 4 pages, the old writer gets 2 through intact, and the new writer 2.

        """,
      stderr,
    }

    expect run_command("in fixed --repair") == CommandResult {
      exit_code: 1,
      stdout: "Of 4 articles: 2 unchanged, 0 repaired, 2 not saved.\n",
      stderr,
    }

    for path in ["help/Setup.help", "fixed/Setup.JSON", "fixed/Setup.json"] {
      expect read_file(path) is none
    }
  })
}

test "a Mac's ._ file doesn't fail a run, which still replaces its pages" with scenarios {
  with_tool(() => {
    write_file("in/._hours.json", "Mac OS X")
    write_file("in/hours.json", article([prose("Open daily.")]))
    write_file("help/hours.help", "Closed.\n")
    expect run_command("in help") == CommandResult {
      stdout: """
        page   old writer  new writer
        hours  intact      intact

        Of 1 page, the old writer gets 1 through intact, and the new writer 1.

        """,
    }

    expect read_file("help/hours.help") == "Open daily.\n"
  })
}

test "Setup.JSON and Setup.json each have a row, and OUT may be ARTICLES" with scenarios {
  with_tool(() => {
    write_file("in/Setup.JSON", article([prose("Capitals.")]))
    write_file("in/Setup.json", article([prose("Small.")]))
    expect run_command("in in") == CommandResult {
      exit_code: 1,
      stdout: """
        page   old writer  new writer
        Setup  not tried   not written
        Setup  intact      intact

        Of 2 pages, the old writer gets 1 through intact, and the new writer 1.

        """,
      stderr: "Setup.JSON: can't be read: its name has to end in .json, in small letters\n",
    }

    expect read_file("in/Setup.help") == "Small.\n"
  })
}

test "half a surrogate pair, or a byte that isn't UTF-8, is reported with its place"
    with scenarios {
  with_tool(() => {
    write_file(
      "in/cut.json",
      `{"blocks": [{"type": "paragraph", "content": [{"type": "text", "text": `
        + `"Café \ud83d\ude00 \\ud83d"}]}, {"type": "literal", "text": "Thanks \ud83d"}]}`,
    )
    write_file("in/latin.json", concat([
      `{"blocks": [{"type": "literal", "text": "Caf`,
      [0xe9],
      `"}]}`,
    ]))
    stderr = """
      cut.json: can't be read: has half of a surrogate pair at byte 140
      latin.json: can't be read: must be JSON in UTF-8 at byte 44

      """

    expect run_command("in help") == CommandResult {
      exit_code: 1,
      stdout: """
        page   old writer  new writer
        cut    not tried   not written
        latin  not tried   not written

        Of 2 pages, the old writer gets 0 through intact, and the new writer 0.

        """,
      stderr,
    }

    expect run_command("in fixed --repair").stderr == stderr
  })
}
