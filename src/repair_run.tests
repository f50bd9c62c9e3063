// These tests go through the whole program, as those in main.tests do.
import server/scenarios {
  CommandResult, check_all_or_nothing, check_concurrent, read_file, run_command, start_command,
  write_file,
}
import ./build { article, bullets, code, heading, link, literal, paragraph, prose, text }
import ./main { hours, with_tool }
import ./obstacles

test "articles are repaired, an ordinary run writes them, and they need no more" with scenarios {
  with_tool(() => {
    unbroken = "\u{feff} " + article([heading(1, [text("Hours")]), prose("Open  daily.")])
    write_file("in/hours.json", unbroken)
    write_file("in/proxy.json", article([
      heading(1, [text("Set up the proxy")]),
      prose("\n  Open the settings file\n  and add these lines.\n"),
      literal("[proxy]\r\n\thost = a\r\n\tport = 80\r\n\tuser = b\r\n"),
      heading(4, [text("On Windows")]),
      prose("Restart."),
    ]))
    original = read_file("in/proxy.json")

    expect run_command("in fixed --repair" + each("", " --width 1")) == CommandResult {
      stdout: """
        proxy.json: blocks[1].content[0].text: white space joined
        proxy.json: blocks[2].text: line endings changed to LF
        proxy.json: blocks[2].text: tabs expanded
        proxy.json: blocks[3]: heading made bold
        Of 2 articles: 1 unchanged, 1 repaired, 0 not saved.

        """,
    }

    expect read_file("fixed/hours.json") == unbroken and read_file("in/proxy.json") == original
    expect read_file("fixed/notes.txt") is none and read_file("fixed/hours.help") is none
    expect run_command("fixed help") == CommandResult {
      stdout: """
        page   old writer            new writer
        hours  damaged at blocks[1]  intact
        proxy  intact                intact

        Of 2 pages, the old writer gets 1 through intact, and the new writer 2.

        """,
    }

    expect run_command("fixed again --repair")
      == CommandResult { stdout: "Of 2 articles: 2 unchanged, 0 repaired, 0 not saved.\n" }
    expect read_file("again/proxy.json") == read_file("fixed/proxy.json")
  })
}

test "every kind of repair is listed by its name" with scenarios {
  with_tool(() => {
    write_file("in/hours.json", article([
      bullets([]),
      bullets([[heading(5, [text("Step\tone")]), literal("\r\{\{\{x\r}}}\r\t\r")]]),
    ]))
    expect run_command("in fixed --repair") == CommandResult {
      stdout: """
        hours.json: blocks[0]: empty list removed
        hours.json: blocks[1].items[0][0]: heading made bold
        hours.json: blocks[1].items[0][0].content[0].text: white space joined
        hours.json: blocks[1].items[0][1].text: line endings changed to LF
        hours.json: blocks[1].items[0][1].text: tabs expanded
        hours.json: blocks[1].items[0][1].text: outer blank lines removed
        Of 1 article: 0 unchanged, 1 repaired, 0 not saved.

        """,
    }
  })
}

test "a second repair keeps a file that was edited, and saves the others" with scenarios {
  with_tool(() => {
    write_file("in/a.json", article([literal("a\tb")]))
    write_file("in/b.json", article([literal("c\td")]))
    write_file("fixed/a.json", article([prose("Open  daily.")]))
    for _ in 0..2 {
      expect run_command("in fixed --repair") == CommandResult {
        exit_code: 1,
        stdout: """
          b.json: blocks[0].text: tabs expanded
          Of 2 articles: 0 unchanged, 1 repaired, 1 not saved.

          """,
        stderr: "a.json: can't be saved: a different a.json is already in OUT\n",
      }
    }

    expect run_command("fixed help") == CommandResult {
      stdout: """
        page  old writer            new writer
        a     damaged at blocks[0]  intact
        b     intact                intact

        Of 2 pages, the old writer gets 1 through intact, and the new writer 2.

        """,
    }

    expect read_file("fixed/a.json") == article([prose("Open  daily.")])
  })
}

test "a file that's already in OUT counts as saved only if it has the very bytes" with scenarios {
  with_tool(() => {
    hello = article([prose("Hello.")])
    near = each(hello + "\n", hello.first_bytes(hello.size - 1), article([prose("Hello!")]), "")
    for path in ["in/kept.json", "fixed/kept.json", "in/near.json"] { write_file(path, hello) }
    write_file("fixed/near.json", near)
    expect run_command("in fixed --repair") == CommandResult {
      exit_code: 1,
      stdout: "Of 2 articles: 1 unchanged, 0 repaired, 1 not saved.\n",
      stderr: "near.json: can't be saved: a different near.json is already in OUT\n",
    }

    expect read_file("fixed/near.json") == near
  })
}

test "an article that would still be refused isn't saved, and the others are" with scenarios {
  with_tool(() => {
    write_file("in/hours.json", hours)
    write_file("in/broken.json", `{"blocks": [`)
    write_file("in/clash.json", article([
      literal("}}}"),
      bullets([]),
      bullets([]),
      literal("a\r}}}"),
    ]))
    write_file("in/freed.json", article([prose("Close it:"), bullets([]), literal("}}}")]))
    write_file("in/target.json", article([
      bullets([]),
      heading(6, [text("More")]),
      paragraph([link("sign\tin", [text("Sign in")])]),
    ]))
    write_file("in/zoom\n.json", article([literal("a\tb")]))

    result = run_command("in fixed --repair")
    expect result.exit_code == 1 and result.stdout == """
      freed.json: blocks[1]: empty list removed
      zoom\u{fffd}.json: blocks[0].text: tabs expanded
      Of 6 articles: 1 unchanged, 2 repaired, 3 not saved.

      """
    expect result.stderr.lines() == [
      run_command("in out").stderr.lines()[0],
      "clash.json: blocks[3].text: {obstacles.Reason.fence.message}",
      "target.json: blocks[2].content[0].target, character 5: a tab would turn into spaces",
    ]
    expect result.stderr.starts_with("broken.json: can't be read: ")
    for name in ["broken", "clash", "target"] { expect read_file("fixed/{name}.json") is none }
  })
}

test "an article that can't be repaired keeps its earlier file, and the user is told"
    with scenarios {
  with_tool(() => {
    write_file("in/hours.json", article([
      paragraph([code("`a}\t"), text("\n")]),
      paragraph([code("`b}}\n")]),
    ]))
    write_file("fixed/hours.json", `{"blocks": []}`)
    expect run_command("in fixed --repair") == CommandResult {
      exit_code: 1,
      stdout: "Of 1 article: 0 unchanged, 0 repaired, 1 not saved.\n",
      stderr: """
        hours.json: blocks[1].content[0].text: {obstacles.Reason.code.message}
        hours.json: an earlier hours.json is still there

        """,
    }

    expect read_file("fixed/hours.json") == `{"blocks": []}`
  })
}

test "repairs that can't be saved aren't listed, and don't stop the next article" with scenarios {
  with_tool(() => {
    write_file("in/hours.json", hours)
    write_file("in/a.json", article([prose("a\tb")]))
    write_file("fixed/a.json/in-the-way", "")
    result = run_command("in fixed --repair")
    expect result.exit_code == 1
    expect result.stdout == "Of 2 articles: 1 unchanged, 0 repaired, 1 not saved.\n"
    expect result.stderr.lines() is [line] and line.starts_with("a.json: can't be saved: ")
  })
}

test "OUT may be inside ARTICLES, and a folder there is in the way of one repair" with scenarios {
  with_tool(() => {
    write_file("in/a.json", article([literal("a\tb")]))
    write_file("in/b.json", article([literal("c\r\nd")]))
    write_file("in/fixed/a.json/in-the-way", "x")
    expect run_command("in in/fixed --repair") == CommandResult {
      exit_code: 1,
      stdout: """
        b.json: blocks[0].text: line endings changed to LF
        Of 2 articles: 0 unchanged, 1 repaired, 1 not saved.

        """,
      stderr: "a.json: can't be saved: in/fixed/a.json: it's a folder\n",
    }
  })
}

test "repairing into ARTICLES itself, or with a bad folder, exits with 2" with scenarios {
  with_tool(() => {
    write_file("in/hours.json", article([prose("a\tb")]))
    expect run_command("in {each("in", "./in/", "in/.", "in/../in")} --repair") == CommandResult {
      exit_code: 2,
      stderr: "helpwriter: ARTICLES and OUT are the same folder\n",
    }

    expect read_file("in/hours.json") == article([prose("a\tb")])
    expect run_command("missing out --repair") == run_command("missing out")
    expect run_command("in in/notes.txt --repair").exit_code == 2
  })
}

test "repairs that can't be printed exit with 3, and the articles are still saved" with scenarios {
  with_tool(() => {
    write_file("in/hours.json", hours)
    process = start_command("in fixed --repair")
    process.close_output()
    expect process.wait_for_exit(1m) == 3
    expect read_file("fixed/hours.json") == read_file("in/hours.json")
  })
}

test "whatever fails, a repaired article's file is missing or whole" with scenarios {
  with_tool(() => {
    write_file("in/hours.json", article([prose("a\tb")]))
    check_all_or_nothing("in fixed --repair")
  })
}

test "two repairs at once act as if one ran after the other" with scenarios {
  with_tool(() => {
    write_file("in/hours.json", hours)
    write_file("other/hours.json", article([prose("a\tb")]))
    check_concurrent("in fixed --repair", "other fixed --repair")
  })
}
