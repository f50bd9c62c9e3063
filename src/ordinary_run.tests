// These tests go through the whole program, as those in main.tests do.
import glue
import server/scenarios {
  CommandResult, check_all_or_nothing, check_concurrent, read_file, run_command, start_command,
  write_file,
}
import ./build { article, bold, code, heading, link, paragraph, prose, steps, text }
import ./legacy
import ./main { hours, with_tool }

test "each page is written, and the two writers are compared" with scenarios {
  with_tool(() => {
    write_file("in/hours.json", hours)
    write_file("in/plain.json", article([prose("Hello")]))
    expect run_command("in out --width 14") == CommandResult {
      stdout: """
        page   old writer            new writer
        hours  damaged at blocks[0]  intact
        plain  intact                intact

        Of 2 pages, the old writer gets 1 through intact, and the new writer 2.

        """,
    }

    expect read_file("out/hours.help") == "Open from\nnine - five\n"
    expect read_file("out/plain.help") == "Hello\n"
  })
}

test "a later run replaces a page, at its own width" with scenarios {
  with_tool(() => {
    write_file("in/hours.json", hours)
    expect run_command("in help -w 14") == CommandResult {
      stdout: """
        page   old writer            new writer
        hours  damaged at blocks[0]  intact

        Of 1 page, the old writer gets 0 through intact, and the new writer 1.

        """,
    }

    expect read_file("help/hours.help") == "Open from\nnine - five\n"
    expect run_command("in help") == CommandResult {
      stdout: """
        page   old writer  new writer
        hours  intact      intact

        Of 1 page, the old writer gets 1 through intact, and the new writer 1.

        """,
    }

    expect read_file("help/hours.help") == "Open from nine - five\n"
  })
}

test "each sentence starts a line with --sentences, and only then" with scenarios {
  with_tool(() => {
    write_file("in/reset.json", article([
      heading(1, [text("Locked out? Read this")]),
      prose(`Open Settings. Does it say "Locked?" Wait, e.g. an hour. Version 2.1 is faster!`),
    ]))
    intact = CommandResult {
      stdout: """
        page   old writer  new writer
        reset  intact      intact

        Of 1 page, the old writer gets 1 through intact, and the new writer 1.

        """,
    }

    expect run_command("in help --sentences") == intact
    expect read_file("help/reset.help") == """
      = Locked out? Read this

      Open Settings.
      Does it say "Locked?"
      Wait, e.g. an hour.
      Version 2.1 is faster!

      """

    expect run_command("in plain") == intact
    expect read_file("plain/reset.help") == """
      = Locked out? Read this

      Open Settings. Does it say "Locked?" Wait, e.g. an hour. Version 2.1 is
      faster!

      """
  })
}

test "sentences are found in lists, bold and labels but not in code, and wrapped" with scenarios {
  with_tool(() => {
    step = paragraph([
      bold([text("Careful.")]),
      text(" Run "),
      code("ls ."),
      text(" Now and keep the list. See "),
      link("faq", [text("Stuck? Ask")]),
      text("."),
    ])
    write_file("in/steps.json", article([steps([[step]])]))
    expect run_command("in help --sentences --width 24") == CommandResult {
      stdout: """
        page   old writer  new writer
        steps  intact      intact

        Of 1 page, the old writer gets 1 through intact, and the new writer 1.

        """,
    }

    expect read_file("help/steps.help") == """
      1. *Careful.*
         Run `ls .` Now and
         keep the list.
         See [[faq|Stuck?
         Ask]].

      """
  })
}

test "bad pages are reported and not written, and the others still are" with scenarios {
  with_tool(() => {
    write_file("in/hours.json", hours)
    write_file("in/a.json", article([prose("a\tb\n")]))
    write_file("in/b.json", `{"blocks": [{"type": "heading", "level": 1}]}`)
    expect run_command("in out") == CommandResult {
      exit_code: 1,
      stdout: """
        page   old writer            new writer
        a      damaged at blocks[0]  not written
        b      not tried             not written
        hours  intact                intact

        Of 3 pages, the old writer gets 1 through intact, and the new writer 1.

        """,
      stderr: """
        a.json: blocks[0].content[0].text, character 2: a tab would turn into spaces
        a.json: blocks[0].content[0].text, character 4: a line ending can't be kept here
        b.json: can't be read: "blocks[0].content": is needed

        """,
    }

    expect read_file("out/a.help") is none and read_file("out/b.help") is none
    expect read_file("out/hours.help") == "Open from nine - five\n"
  })
}

test "a refused page keeps its earlier file, and the user is told" with scenarios {
  with_tool(() => {
    write_file("in/hours.json", hours)
    expect run_command("in out").exit_code == 0
    write_file("in/hours.json", article([prose("\t")]))
    expect run_command("in out").stderr
      .ends_with("hours.json: an earlier hours.help is still there\n")
    expect read_file("out/hours.help") == "Open from nine - five\n"
  })
}

test "an earlier file is mentioned only for the refused page that has one" with scenarios {
  with_tool(() => {
    write_file("in/deep.json", article([prose("Fine."), heading(4, [text("Details")])]))
    write_file("in/table.json", `{"blocks": [{"type": "table", "rows": []}]}`)
    write_file("in/zoom.json", article([prose("Pinch.")]))
    write_file("help/deep.help", "Earlier.\n")
    result = run_command("in help")
    expect result.exit_code == 1 and result.stdout == """
      page   old writer            new writer
      deep   damaged at blocks[1]  not written
      table  not tried             not written
      zoom   intact                intact

      Of 3 pages, the old writer gets 1 through intact, and the new writer 1.

      """
    expect result.stderr.lines() is [deep, earlier, unknown]
      and deep == "deep.json: blocks[1].level: headings have only three levels"
      and earlier == "deep.json: an earlier deep.help is still there"
      and unknown.starts_with(`table.json: can't be read: "blocks[0].type": `)
    expect read_file("help/deep.help") == "Earlier.\n" and read_file("help/table.help") is none
  })
}

test "a page that can't be saved doesn't stop the next" with scenarios {
  with_tool(() => {
    write_file("in/hours.json", hours)
    write_file("out/hours.help/in-the-way", "")
    write_file("in/plain.json", article([prose("Hello")]))
    result = run_command("in out")
    expect result.exit_code == 1 and result.stderr.starts_with("hours.json: can't be saved: ")
    expect result.stdout.contains("hours  intact      not written\n")
    expect read_file("out/plain.help") == "Hello\n"
  })
}

test "a page that overwhelms the old module is still written" with scenarios {
  with_tool(() => {
    write_file("in/hours.json", article([prose("[b:".repeat(5000))]))
    result = run_command("in out")
    expect result.exit_code == 0 and result.stdout.contains("hours  failed      intact\n")
  })
}

test "a page is still written if the old writer raises an exception" with scenarios {
  with_tool(() => {
    write_file("in/hours.json", hours)
    legacy.Helpmark.write.answer_next(:failed(glue.LibraryError { message: "no" }))
    result = run_command("in out")
    expect result.exit_code == 0 and result.stdout.contains("hours  failed      intact\n")
  })
}

test "a report that can't be printed exits with 3, and the pages are still written" with scenarios {
  with_tool(() => {
    write_file("in/hours.json", hours)
    process = start_command("in out")
    process.close_output()
    expect process.wait_for_exit(1m) == 3
    expect read_file("out/hours.help") == "Open from nine - five\n"
  })
}

test "whatever fails, a page's file is the old one or the new one" with scenarios {
  with_tool(() => {
    write_file("in/hours.json", hours)
    write_file("out/hours.help", "Closed\n")
    check_all_or_nothing("in out")
  })
}

test "two runs at once act as if one ran after the other" with scenarios {
  with_tool(() => {
    write_file("in/hours.json", hours)
    check_concurrent("in out", "in out --width 14")
  })
}
