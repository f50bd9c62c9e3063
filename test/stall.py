#!/usr/bin/env python3
"""Runs the built program, $PROGRAM, on a page whose old markup takes the parser many minutes."""
import json
import os
import subprocess
from pathlib import Path

# The old writer doesn't escape brackets, and the parser looks for each one's closer to the end of
# the line.
titles = {"brackets": "[[" * 200_000, "plain": "Hello"}
os.mkdir("in")
for name, title in titles.items():
    heading = {"type": "heading", "level": 1, "content": [{"type": "text", "text": title}]}
    Path(f"in/{name}.json").write_text(json.dumps({"blocks": [heading]}))

command = [os.environ["PROGRAM"], "in", "out"]
run = subprocess.run(command, capture_output=True, text=True, timeout=45)
assert (run.returncode, run.stderr) == (0, ""), run.stderr
assert run.stdout == """\
page      old writer  new writer
brackets  too slow    intact
plain     intact      intact

Of 2 pages, the old writer gets 1 through intact, and the new writer 2.
""", run.stdout
assert Path("out/brackets.help").read_text() == "= " + r"\[\[" * 200_000 + "\n"
assert Path("out/plain.help").read_text() == "= Hello\n"
