// These tests run the real main on a simulated machine, with the real Python module.
import glue
import server/scenarios {
  CommandResult, check_all_or_nothing, check_concurrent, read_file, run_command, start_command,
  write_file,
}
import ./legacy

fn article(words: Str) -> Text {
  `{"blocks": [{"type": "paragraph", "content": [{"type": "text", "text": "` + words + `"}]}]}`
}

// The machine starts with one article, which the old writer damages at a width of 14.
fn with_tool(scene: fn()) {
  hours = article("Open from nine - five")
  scenarios.run(
    main,
    autostart: false,
    files: [("in/hours.json", hours), ("in/notes.txt", "")],
    scene,
  )
}

test "each page is written, and the two writers are compared" with scenarios {
  with_tool(() => {
    write_file("in/plain.json", article("Hello"))
    expect run_command("in out --width 14") == CommandResult {
      stdout: """
        page   old writer            new writer
        hours  damaged at blocks[0]  intact
        plain  intact                intact

        Of 2 pages, the old writer gets 1 through intact, and the new writer 2.

        """,
    }

    expect read_file("out/hours.help") == "Open from\nnine - five\n"
    expect read_file("out/plain.help") == "Hello\n"
  })
}

test "bad pages are reported and not written, and the others still are" with scenarios {
  with_tool(() => {
    write_file("in/a.json", article(`a\tb\n`))
    write_file("in/b.json", `{"blocks": [{"type": "heading", "level": 1}]}`)
    expect run_command("in out") == CommandResult {
      exit_code: 1,
      stdout: """
        page   old writer            new writer
        a      damaged at blocks[0]  not written
        b      not tried             not written
        hours  intact                intact

        Of 3 pages, the old writer gets 1 through intact, and the new writer 1.

        """,
      stderr: """
        a.json: blocks[0].content[0].text, character 2: a tab would turn into spaces
        a.json: blocks[0].content[0].text, character 4: a line ending can't be kept here
        b.json: can't be read: "blocks[0].content": is needed

        """,
    }

    expect read_file("out/a.help") is none and read_file("out/b.help") is none
    expect read_file("out/hours.help") == "Open from nine - five\n"
  })
}

test "a refused page keeps its earlier file, and the user is told" with scenarios {
  with_tool(() => {
    expect run_command("in out").exit_code == 0
    write_file("in/hours.json", article(`\t`))
    expect run_command("in out").stderr
      .ends_with("hours.json: an earlier hours.help is still there\n")
    expect read_file("out/hours.help") == "Open from nine - five\n"
  })
}

test "a page that can't be saved doesn't stop the next" with scenarios {
  with_tool(() => {
    write_file("out/hours.help/in-the-way", "")
    write_file("in/plain.json", article("Hello"))
    result = run_command("in out")
    expect result.exit_code == 1 and result.stderr.starts_with("hours.json: can't be saved: ")
    expect result.stdout.contains("hours  intact      not written\n")
    expect read_file("out/plain.help") == "Hello\n"
  })
}

test "a page that overwhelms the old module is still written" with scenarios {
  with_tool(() => {
    write_file("in/hours.json", article("[b:".repeat(5000)))
    result = run_command("in out")
    expect result.exit_code == 0 and result.stdout.contains("hours  failed      intact\n")
  })
}

test "a page is still written if the old writer raises an exception" with scenarios {
  with_tool(() => {
    legacy.Helpmark.write.answer_next(:failed(glue.LibraryError { message: "no" }))
    result = run_command("in out")
    expect result.exit_code == 0 and result.stdout.contains("hours  failed      intact\n")
  })
}

test "a bad command line or folder exits with 2" with scenarios {
  with_tool(() => {
    expect run_command("missing out")
      == CommandResult { exit_code: 2, stderr: "helpwriter: \"missing\": no such file or folder\n" }
    expect run_command("in in/notes.txt").exit_code == 2
    expect run_command("in out --width 0").exit_code == 2
  })
}

test "whatever fails, a page's file is the old one or the new one" with scenarios {
  with_tool(() => {
    write_file("out/hours.help", "Closed\n")
    check_all_or_nothing("in out")
  })
}

test "two runs at once act as if one ran after the other" with scenarios {
  with_tool(() => check_concurrent("in out", "in out --width 14"))
}

test "a report that can't be printed exits with 3, and the pages are still written" with scenarios {
  with_tool(() => {
    process = start_command("in out")
    process.close_output()
    expect process.wait_for_exit(1m) == 3
    expect read_file("out/hours.help") == "Open from nine - five\n"
  })
}
