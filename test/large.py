#!/usr/bin/env python3
"""Runs the built program, $PROGRAM, on long pages, on the deepest ones, and on many at once."""
import json
import os
import subprocess
from pathlib import Path

DEEPEST = 126


def paragraph(text):
    return {"type": "paragraph", "content": [{"type": "text", "text": text}]}


def nested_lists(depth):
    blocks = [paragraph("nine - five")]
    for _ in range(depth):
        blocks = [{"type": "list", "items": [blocks]}]
    return blocks


def nested_spans(depth):
    block = paragraph("nine - five")
    for _ in range(depth):
        block["content"] = [{"type": "bold", "content": block["content"]}]
    return [block]


pages = {
    "long": [paragraph("some words - and 1. more_ *x* " * 30_000)],
    "markers": [paragraph("- " * 100_000)],
    "steps": [{"type": "list", "ordered": True, "items": [[paragraph("a")]] * 20_000}],
    "deepest": nested_lists(DEEPEST),
    "deepest-spans": nested_spans(DEEPEST),
    "too-deep": nested_lists(DEEPEST + 1),
    **{f"page-{number}": [paragraph("Hello")] for number in range(1_000)},
}
os.mkdir("in")
for name, blocks in pages.items():
    Path(f"in/{name}.json").write_text(json.dumps({"blocks": blocks}))

run = subprocess.run([os.environ["PROGRAM"], "in", "out"], capture_output=True, text=True)
assert run.returncode == 1, run.stderr
assert len(run.stderr.splitlines()) == 1, run.stderr
[error] = run.stderr.splitlines()
assert error.startswith("too-deep.json: ") and error.endswith("is nested too deeply"), error
assert run.stdout.endswith("and the new writer 1,005.\n"), run.stdout[-200:]
assert "too slow" not in run.stdout
assert set(os.listdir("out")) == {f"{name}.help" for name in pages if name != "too-deep"}
for name in ["long", "markers"]:
    assert max(map(len, Path(f"out/{name}.help").read_text().splitlines())) <= 72

# Long runs of the marks around a sentence's end mustn't be searched again for each one.
wordy = {
    "closers": [paragraph("Go." + ")" * 1_000_000 + " " * 1_000_000 + "Now")],
    "deepest": nested_spans(DEEPEST),
    "many": [paragraph("Open it. " * 100_000 + "Done.")],
}
os.mkdir("wordy")
for name, blocks in wordy.items():
    Path(f"wordy/{name}.json").write_text(json.dumps({"blocks": blocks}))

command = [os.environ["PROGRAM"], "wordy", "split", "--sentences"]
assert subprocess.run(command, capture_output=True, timeout=120).returncode == 0
assert len(Path("split/closers.help").read_text().splitlines()) == 2
assert Path("split/deepest.help").read_text() == Path("out/deepest-spans.help").read_text()
assert Path("split/many.help").read_text() == "Open it.\n" * 100_000 + "Done.\n"


def deep_heading(text):
    return paragraph(text) | {"type": "heading", "level": 4}


def in_lists(depth, block):
    for _ in range(depth):
        block = {"type": "list", "items": [[block]]}
    return [block]


empty_list = {"type": "list", "items": []}
messy = {
    "deepest": in_lists(DEEPEST - 1, deep_heading("a")),
    "gaps": [paragraph("a" + " " * 1_000_000 + "\n" * 1_000_000 + "b")],
    "lists": [empty_list, deep_heading("a\tb")] * 20_000,
    "sample": [{"type": "literal", "text": "\r\n" * 200_000 + "\t}}}\r\n" * 200_000}],
    "too-deep": [empty_list, *in_lists(DEEPEST, deep_heading("a"))],
}
os.mkdir("messy")
for name, blocks in messy.items():
    Path(f"messy/{name}.json").write_text(json.dumps({"blocks": blocks}))

command = [os.environ["PROGRAM"], "messy", "fixed", "--repair"]
run = subprocess.run(command, capture_output=True, text=True, timeout=30)
assert run.returncode == 1, run.stderr
too_deep = "blocks[1]" + ".items[0][0]" * DEEPEST + ".content[0]"
assert run.stderr == f"too-deep.json: can't be read: \"{too_deep}\": is nested too deeply\n"
*repairs, totals = run.stdout.splitlines()
assert len(repairs) == 1 + 1 + 60_000 + 3
assert totals == "Of 5 articles: 0 unchanged, 4 repaired, 1 not saved."
assert subprocess.run([os.environ["PROGRAM"], "fixed", "help"], capture_output=True).returncode == 0
