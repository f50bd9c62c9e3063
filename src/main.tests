// These tests run the real main on a simulated machine, with the real Python module.
import glue
import server/scenarios {
  CommandResult, check_all_or_nothing, check_concurrent, read_file, run_command, start_command,
  write_file,
}
import ./build {
  article, bold, bullets, code, heading, link, literal, paragraph, prose, steps, text,
}
import ./legacy
import ./obstacles

// The old writer damages this article at a width of 14.
const hours: Text = article([prose("Open from nine - five")])

// The machine starts with no articles, but with a file in ARTICLES that every run has to ignore.
fn with_tool(scene: fn()) {
  scenarios.run(main, autostart: false, files: [("in/notes.txt", "")], scene)
}

test "each page is written, and the two writers are compared" with scenarios {
  with_tool(() => {
    write_file("in/hours.json", hours)
    write_file("in/plain.json", article([prose("Hello")]))
    expect run_command("in out --width 14") == CommandResult {
      stdout: """
        page   old writer            new writer
        hours  damaged at blocks[0]  intact
        plain  intact                intact

        Of 2 pages, the old writer gets 1 through intact, and the new writer 2.

        """,
    }

    expect read_file("out/hours.help") == "Open from\nnine - five\n"
    expect read_file("out/plain.help") == "Hello\n"
  })
}

test "a later run replaces a page, at its own width" with scenarios {
  with_tool(() => {
    write_file("in/hours.json", hours)
    expect run_command("in help -w 14") == CommandResult {
      stdout: """
        page   old writer            new writer
        hours  damaged at blocks[0]  intact

        Of 1 page, the old writer gets 0 through intact, and the new writer 1.

        """,
    }

    expect read_file("help/hours.help") == "Open from\nnine - five\n"
    expect run_command("in help") == CommandResult {
      stdout: """
        page   old writer  new writer
        hours  intact      intact

        Of 1 page, the old writer gets 1 through intact, and the new writer 1.

        """,
    }

    expect read_file("help/hours.help") == "Open from nine - five\n"
  })
}

test "bad pages are reported and not written, and the others still are" with scenarios {
  with_tool(() => {
    write_file("in/hours.json", hours)
    write_file("in/a.json", article([prose("a\tb\n")]))
    write_file("in/b.json", `{"blocks": [{"type": "heading", "level": 1}]}`)
    expect run_command("in out") == CommandResult {
      exit_code: 1,
      stdout: """
        page   old writer            new writer
        a      damaged at blocks[0]  not written
        b      not tried             not written
        hours  intact                intact

        Of 3 pages, the old writer gets 1 through intact, and the new writer 1.

        """,
      stderr: """
        a.json: blocks[0].content[0].text, character 2: a tab would turn into spaces
        a.json: blocks[0].content[0].text, character 4: a line ending can't be kept here
        b.json: can't be read: "blocks[0].content": is needed

        """,
    }

    expect read_file("out/a.help") is none and read_file("out/b.help") is none
    expect read_file("out/hours.help") == "Open from nine - five\n"
  })
}

test "a refused page keeps its earlier file, and the user is told" with scenarios {
  with_tool(() => {
    write_file("in/hours.json", hours)
    expect run_command("in out").exit_code == 0
    write_file("in/hours.json", article([prose("\t")]))
    expect run_command("in out").stderr
      .ends_with("hours.json: an earlier hours.help is still there\n")
    expect read_file("out/hours.help") == "Open from nine - five\n"
  })
}

test "an earlier file is mentioned only for the refused page that has one" with scenarios {
  with_tool(() => {
    write_file("in/deep.json", article([prose("Fine."), heading(4, [text("Details")])]))
    write_file("in/table.json", `{"blocks": [{"type": "table", "rows": []}]}`)
    write_file("in/zoom.json", article([prose("Pinch.")]))
    write_file("help/deep.help", "Earlier.\n")
    result = run_command("in help")
    expect result.exit_code == 1 and result.stdout == """
      page   old writer            new writer
      deep   damaged at blocks[1]  not written
      table  not tried             not written
      zoom   intact                intact

      Of 3 pages, the old writer gets 1 through intact, and the new writer 1.

      """
    expect result.stderr.lines() is [deep, earlier, unknown]
      and deep == "deep.json: blocks[1].level: headings have only three levels"
      and earlier == "deep.json: an earlier deep.help is still there"
      and unknown.starts_with(`table.json: can't be read: "blocks[0].type": `)
    expect read_file("help/deep.help") == "Earlier.\n" and read_file("help/table.help") is none
  })
}

test "a page that can't be saved doesn't stop the next" with scenarios {
  with_tool(() => {
    write_file("in/hours.json", hours)
    write_file("out/hours.help/in-the-way", "")
    write_file("in/plain.json", article([prose("Hello")]))
    result = run_command("in out")
    expect result.exit_code == 1 and result.stderr.starts_with("hours.json: can't be saved: ")
    expect result.stdout.contains("hours  intact      not written\n")
    expect read_file("out/plain.help") == "Hello\n"
  })
}

test "a page that overwhelms the old module is still written" with scenarios {
  with_tool(() => {
    write_file("in/hours.json", article([prose("[b:".repeat(5000))]))
    result = run_command("in out")
    expect result.exit_code == 0 and result.stdout.contains("hours  failed      intact\n")
  })
}

test "a page is still written if the old writer raises an exception" with scenarios {
  with_tool(() => {
    write_file("in/hours.json", hours)
    legacy.Helpmark.write.answer_next(:failed(glue.LibraryError { message: "no" }))
    result = run_command("in out")
    expect result.exit_code == 0 and result.stdout.contains("hours  failed      intact\n")
  })
}

test "a bad command line or folder exits with 2" with scenarios {
  with_tool(() => {
    write_file("in/hours.json", hours)
    expect run_command("missing out")
      == CommandResult { exit_code: 2, stderr: "helpwriter: \"missing\": no such file or folder\n" }
    expect run_command("in in/notes.txt").exit_code == 2
    narrow = run_command("in out --width 0")
    expect narrow.exit_code == 2 and narrow.stdout == "" and narrow.stderr.contains("at least 1")
  })
}

test "whatever fails, a page's file is the old one or the new one" with scenarios {
  with_tool(() => {
    write_file("in/hours.json", hours)
    write_file("out/hours.help", "Closed\n")
    check_all_or_nothing("in out")
  })
}

test "two runs at once act as if one ran after the other" with scenarios {
  with_tool(() => {
    write_file("in/hours.json", hours)
    check_concurrent("in out", "in out --width 14")
  })
}

test "a report that can't be printed exits with 3, and the pages are still written" with scenarios {
  with_tool(() => {
    write_file("in/hours.json", hours)
    process = start_command("in out")
    process.close_output()
    expect process.wait_for_exit(1m) == 3
    expect read_file("out/hours.help") == "Open from nine - five\n"
  })
}

test "articles are repaired, an ordinary run writes them, and they need no more" with scenarios {
  with_tool(() => {
    unbroken = "\u{feff} " + article([heading(1, [text("Hours")]), prose("Open  daily.")])
    write_file("in/hours.json", unbroken)
    write_file("in/proxy.json", article([
      heading(1, [text("Set up the proxy")]),
      prose("\n  Open the settings file\n  and add these lines.\n"),
      literal("[proxy]\r\n\thost = a\r\n\tport = 80\r\n\tuser = b\r\n"),
      heading(4, [text("On Windows")]),
      prose("Restart."),
    ]))
    original = read_file("in/proxy.json")

    expect run_command("in fixed --repair" + each("", " --width 1")) == CommandResult {
      stdout: """
        proxy.json: blocks[1].content[0].text: white space joined
        proxy.json: blocks[2].text: line endings changed to LF
        proxy.json: blocks[2].text: tabs expanded
        proxy.json: blocks[3]: heading made bold
        Of 2 articles: 1 unchanged, 1 repaired, 0 not saved.

        """,
    }

    expect read_file("fixed/hours.json") == unbroken and read_file("in/proxy.json") == original
    expect read_file("fixed/notes.txt") is none and read_file("fixed/hours.help") is none
    expect run_command("fixed help") == CommandResult {
      stdout: """
        page   old writer            new writer
        hours  damaged at blocks[1]  intact
        proxy  intact                intact

        Of 2 pages, the old writer gets 1 through intact, and the new writer 2.

        """,
    }

    expect run_command("fixed again --repair")
      == CommandResult { stdout: "Of 2 articles: 2 unchanged, 0 repaired, 0 not saved.\n" }
    expect read_file("again/proxy.json") == read_file("fixed/proxy.json")
  })
}

test "every kind of repair is listed by its name" with scenarios {
  with_tool(() => {
    write_file("in/hours.json", article([
      bullets([]),
      bullets([[heading(5, [text("Step\tone")]), literal("\r\{\{\{x\r}}}\r\t\r")]]),
    ]))
    expect run_command("in fixed --repair") == CommandResult {
      stdout: """
        hours.json: blocks[0]: empty list removed
        hours.json: blocks[1].items[0][0]: heading made bold
        hours.json: blocks[1].items[0][0].content[0].text: white space joined
        hours.json: blocks[1].items[0][1].text: line endings changed to LF
        hours.json: blocks[1].items[0][1].text: tabs expanded
        hours.json: blocks[1].items[0][1].text: outer blank lines removed
        Of 1 article: 0 unchanged, 1 repaired, 0 not saved.

        """,
    }
  })
}

test "an article that would still be refused isn't saved, and the others are" with scenarios {
  with_tool(() => {
    write_file("in/hours.json", hours)
    write_file("in/broken.json", `{"blocks": [`)
    write_file("in/clash.json", article([
      literal("}}}"),
      bullets([]),
      bullets([]),
      literal("a\r}}}"),
    ]))
    write_file("in/freed.json", article([prose("Close it:"), bullets([]), literal("}}}")]))
    write_file("in/target.json", article([
      bullets([]),
      heading(6, [text("More")]),
      paragraph([link("sign\tin", [text("Sign in")])]),
    ]))
    write_file("in/zoom\n.json", article([literal("a\tb")]))

    result = run_command("in fixed --repair")
    expect result.exit_code == 1 and result.stdout == """
      freed.json: blocks[1]: empty list removed
      zoom\u{fffd}.json: blocks[0].text: tabs expanded
      Of 6 articles: 1 unchanged, 2 repaired, 3 not saved.

      """
    expect result.stderr.lines() == [
      run_command("in out").stderr.lines()[0],
      "clash.json: blocks[3].text: {obstacles.Reason.fence.message}",
      "target.json: blocks[2].content[0].target, character 5: a tab would turn into spaces",
    ]
    expect result.stderr.starts_with("broken.json: can't be read: ")
    for name in ["broken", "clash", "target"] { expect read_file("fixed/{name}.json") is none }
  })
}

test "an article that can't be repaired keeps its earlier file, and the user is told"
    with scenarios {
  with_tool(() => {
    write_file("in/hours.json", article([
      paragraph([code("`a}\t"), text("\n")]),
      paragraph([code("`b}}\n")]),
    ]))
    write_file("fixed/hours.json", `{"blocks": []}`)
    expect run_command("in fixed --repair") == CommandResult {
      exit_code: 1,
      stdout: "Of 1 article: 0 unchanged, 0 repaired, 1 not saved.\n",
      stderr: """
        hours.json: blocks[1].content[0].text: {obstacles.Reason.code.message}
        hours.json: an earlier hours.json is still there

        """,
    }

    expect read_file("fixed/hours.json") == `{"blocks": []}`
  })
}

test "repairs that can't be saved aren't listed, and don't stop the next article" with scenarios {
  with_tool(() => {
    write_file("in/hours.json", hours)
    write_file("in/a.json", article([prose("a\tb")]))
    write_file("fixed/a.json/in-the-way", "")
    result = run_command("in fixed --repair")
    expect result.exit_code == 1
    expect result.stdout == "Of 2 articles: 1 unchanged, 0 repaired, 1 not saved.\n"
    expect result.stderr.lines() is [line] and line.starts_with("a.json: can't be saved: ")
  })
}

test "OUT may be inside ARTICLES, and a folder there is in the way of one repair" with scenarios {
  with_tool(() => {
    write_file("in/a.json", article([literal("a\tb")]))
    write_file("in/b.json", article([literal("c\r\nd")]))
    write_file("in/fixed/a.json/in-the-way", "x")
    expect run_command("in in/fixed --repair") == CommandResult {
      exit_code: 1,
      stdout: """
        b.json: blocks[0].text: line endings changed to LF
        Of 2 articles: 0 unchanged, 1 repaired, 1 not saved.

        """,
      stderr: "a.json: can't be saved: in/fixed/a.json: it's a folder\n",
    }
  })
}

test "repairing into ARTICLES itself, or with a bad folder, exits with 2" with scenarios {
  with_tool(() => {
    write_file("in/hours.json", article([prose("a\tb")]))
    expect run_command("in {each("in", "./in/", "in/.", "in/../in")} --repair") == CommandResult {
      exit_code: 2,
      stderr: "helpwriter: ARTICLES and OUT are the same folder\n",
    }

    expect read_file("in/hours.json") == article([prose("a\tb")])
    expect run_command("missing out --repair") == run_command("missing out")
    expect run_command("in in/notes.txt --repair").exit_code == 2
  })
}

test "whatever fails, a repaired article's file is missing or whole" with scenarios {
  with_tool(() => {
    write_file("in/hours.json", article([prose("a\tb")]))
    check_all_or_nothing("in fixed --repair")
  })
}

test "two repairs at once act as if one ran after the other" with scenarios {
  with_tool(() => {
    write_file("in/hours.json", hours)
    write_file("other/hours.json", article([prose("a\tb")]))
    check_concurrent("in fixed --repair", "other fixed --repair")
  })
}

test "repairs that can't be printed exit with 3, and the articles are still saved" with scenarios {
  with_tool(() => {
    write_file("in/hours.json", hours)
    process = start_command("in fixed --repair")
    process.close_output()
    expect process.wait_for_exit(1m) == 3
    expect read_file("fixed/hours.json") == read_file("in/hours.json")
  })
}

test "each sentence starts a line with --sentences, and only then" with scenarios {
  with_tool(() => {
    write_file("in/reset.json", article([
      heading(1, [text("Locked out? Read this")]),
      prose(`Open Settings. Does it say "Locked?" Wait, e.g. an hour. Version 2.1 is faster!`),
    ]))
    intact = CommandResult {
      stdout: """
        page   old writer  new writer
        reset  intact      intact

        Of 1 page, the old writer gets 1 through intact, and the new writer 1.

        """,
    }

    expect run_command("in help --sentences") == intact
    expect read_file("help/reset.help") == """
      = Locked out? Read this

      Open Settings.
      Does it say "Locked?"
      Wait, e.g. an hour.
      Version 2.1 is faster!

      """

    expect run_command("in plain") == intact
    expect read_file("plain/reset.help") == """
      = Locked out? Read this

      Open Settings. Does it say "Locked?" Wait, e.g. an hour. Version 2.1 is
      faster!

      """
  })
}

test "sentences are found in lists, bold and labels but not in code, and wrapped" with scenarios {
  with_tool(() => {
    step = paragraph([
      bold([text("Careful.")]),
      text(" Run "),
      code("ls ."),
      text(" Now and keep the list. See "),
      link("faq", [text("Stuck? Ask")]),
      text("."),
    ])
    write_file("in/steps.json", article([steps([[step]])]))
    expect run_command("in help --sentences --width 24") == CommandResult {
      stdout: """
        page   old writer  new writer
        steps  intact      intact

        Of 1 page, the old writer gets 1 through intact, and the new writer 1.

        """,
    }

    expect read_file("help/steps.help") == """
      1. *Careful.*
         Run `ls .` Now and
         keep the list.
         See [[faq|Stuck?
         Ask]].

      """
  })
}

test "--sentences leaves literal blocks, refusals and repairs as they are" with scenarios {
  with_tool(() => {
    write_file("in/make.json", article([prose("Copy it. Run make."), literal("all:\n\tcc a.c")]))
    write_file("in/sample.json", article([
      prose("Paste this. Then save."),
      literal("Done. Press Enter.\nBye! Now"),
    ]))
    expect run_command("in help --sentences") == CommandResult {
      exit_code: 1,
      stdout: """
        page    old writer            new writer
        make    damaged at blocks[1]  not written
        sample  intact                intact

        Of 2 pages, the old writer gets 1 through intact, and the new writer 1.

        """,
      stderr: "make.json: blocks[1].text, line 2, character 1: a tab would turn into spaces\n",
    }

    expect read_file("help/make.help") is none
    expect read_file("help/sample.help")
      == "Paste this.\nThen save.\n\n\{\{\{\nDone. Press Enter.\nBye! Now\n}}}\n"

    repaired = CommandResult {
      stdout: """
        make.json: blocks[1].text: tabs expanded
        Of 2 articles: 1 unchanged, 1 repaired, 0 not saved.

        """,
    }

    expect run_command("in fixed --repair --sentences") == repaired
    expect run_command("in usual --repair") == repaired
    for name in ["make", "sample"] {
      expect read_file("fixed/{name}.json") == read_file("usual/{name}.json")
    }
  })
}

test "a second repair keeps a file that was edited, and saves the others" with scenarios {
  with_tool(() => {
    write_file("in/a.json", article([literal("a\tb")]))
    write_file("in/b.json", article([literal("c\td")]))
    write_file("fixed/a.json", article([prose("Open  daily.")]))
    for _ in 0..2 {
      expect run_command("in fixed --repair") == CommandResult {
        exit_code: 1,
        stdout: """
          b.json: blocks[0].text: tabs expanded
          Of 2 articles: 0 unchanged, 1 repaired, 1 not saved.

          """,
        stderr: "a.json: can't be saved: a different a.json is already in OUT\n",
      }
    }

    expect run_command("fixed help") == CommandResult {
      stdout: """
        page  old writer            new writer
        a     damaged at blocks[0]  intact
        b     intact                intact

        Of 2 pages, the old writer gets 1 through intact, and the new writer 2.

        """,
    }

    expect read_file("fixed/a.json") == article([prose("Open  daily.")])
  })
}

test "a file that's already in OUT counts as saved only if it has the very bytes" with scenarios {
  with_tool(() => {
    hello = article([prose("Hello.")])
    near = each(hello + "\n", hello.first_bytes(hello.size - 1), article([prose("Hello!")]), "")
    for path in ["in/kept.json", "fixed/kept.json", "in/near.json"] { write_file(path, hello) }
    write_file("fixed/near.json", near)
    expect run_command("in fixed --repair") == CommandResult {
      exit_code: 1,
      stdout: "Of 2 articles: 1 unchanged, 0 repaired, 1 not saved.\n",
      stderr: "near.json: can't be saved: a different near.json is already in OUT\n",
    }

    expect read_file("fixed/near.json") == near
  })
}

test "._ names are skipped, and .json in capitals is an unreadable article" with scenarios {
  with_tool(() => {
    for name in ["._hours.json", "._Setup.JSON", "notes.txt"] {
      write_file("in/{name}", "Mac OS X")
    }

    write_file("in/.htaccess.json", article([prose("Deny all.")]))
    write_file("in/Setup.JSON", article([prose("Plug it in.")]))
    write_file("in/hours.json", article([prose("Open daily.")]))
    write_file("in/zoom.Json", article([prose("Pinch.")]))
    stderr = """
      Setup.JSON: can't be read: its name has to end in .json, in small letters
      zoom.Json: can't be read: its name has to end in .json, in small letters

      """

    expect run_command("in help") == CommandResult {
      exit_code: 1,
      stdout: """
        page       old writer  new writer
        .htaccess  intact      intact
        Setup      not tried   not written
        hours      intact      intact
        zoom       not tried   not written

        Of 4 pages, the old writer gets 2 through intact, and the new writer 2.

        """,
      stderr,
    }

    expect run_command("in fixed --repair") == CommandResult {
      exit_code: 1,
      stdout: "Of 4 articles: 2 unchanged, 0 repaired, 2 not saved.\n",
      stderr,
    }

    for path in ["help/Setup.help", "fixed/Setup.JSON", "fixed/Setup.json"] {
      expect read_file(path) is none
    }
  })
}

test "Setup.JSON and Setup.json each have a row, and OUT may be ARTICLES" with scenarios {
  with_tool(() => {
    write_file("in/Setup.JSON", article([prose("Capitals.")]))
    write_file("in/Setup.json", article([prose("Small.")]))
    expect run_command("in in") == CommandResult {
      exit_code: 1,
      stdout: """
        page   old writer  new writer
        Setup  not tried   not written
        Setup  intact      intact

        Of 2 pages, the old writer gets 1 through intact, and the new writer 1.

        """,
      stderr: "Setup.JSON: can't be read: its name has to end in .json, in small letters\n",
    }

    expect read_file("in/Setup.help") == "Small.\n"
  })
}

test "other files, and articles in subfolders, aren't read" with scenarios {
  with_tool(() => {
    write_file("in/notes.txt", "Not an article.\n")
    write_file("in/drafts/new.json", article([prose("Soon.")]))
    expect run_command("in help") == CommandResult {
      stdout: """
        page  old writer  new writer

        Of 0 pages, the old writer gets 0 through intact, and the new writer 0.

        """,
    }
  })
}

test "a Mac's ._ file doesn't fail a run, which still replaces its pages" with scenarios {
  with_tool(() => {
    write_file("in/._hours.json", "Mac OS X")
    write_file("in/hours.json", article([prose("Open daily.")]))
    write_file("help/hours.help", "Closed.\n")
    expect run_command("in help") == CommandResult {
      stdout: """
        page   old writer  new writer
        hours  intact      intact

        Of 1 page, the old writer gets 1 through intact, and the new writer 1.

        """,
    }

    expect read_file("help/hours.help") == "Open daily.\n"
  })
}

test "half a surrogate pair, or a byte that isn't UTF-8, is reported with its place"
    with scenarios {
  with_tool(() => {
    write_file(
      "in/cut.json",
      `{"blocks": [{"type": "paragraph", "content": [{"type": "text", "text": `
        + `"Café \ud83d\ude00 \\ud83d"}]}, {"type": "literal", "text": "Thanks \ud83d"}]}`,
    )
    write_file("in/latin.json", concat([
      `{"blocks": [{"type": "literal", "text": "Caf`,
      [0xe9],
      `"}]}`,
    ]))
    stderr = """
      cut.json: can't be read: has half of a surrogate pair at byte 140
      latin.json: can't be read: must be JSON in UTF-8 at byte 44

      """

    expect run_command("in help") == CommandResult {
      exit_code: 1,
      stdout: """
        page   old writer  new writer
        cut    not tried   not written
        latin  not tried   not written

        Of 2 pages, the old writer gets 0 through intact, and the new writer 0.

        """,
      stderr,
    }

    expect run_command("in fixed --repair").stderr == stderr
  })
}
