#!/usr/bin/env python3
"""Runs the built program, $PROGRAM, on a page whose old markup takes the parser many minutes."""
import sys
from pathlib import Path

sys.dont_write_bytecode = True
from harness import run, write_article

# The old writer doesn't escape brackets, and the parser looks for each one's closer to the end of
# the line.
titles = {"brackets": "[[" * 200_000, "plain": "Hello"}
for name, title in titles.items():
    heading = {"type": "heading", "level": 1, "content": [{"type": "text", "text": title}]}
    write_article(f"in/{name}.json", [heading])

result = run("in", "out", timeout=45)
assert (result.returncode, result.stderr) == (0, ""), result.stderr
assert result.stdout == """\
page      old writer  new writer
brackets  too slow    intact
plain     intact      intact

Of 2 pages, the old writer gets 1 through intact, and the new writer 2.
""", result.stdout
assert Path("out/brackets.help").read_text() == "= " + r"\[\[" * 200_000 + "\n"
assert Path("out/plain.help").read_text() == "= Hello\n"
