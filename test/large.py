#!/usr/bin/env python3
"""Runs the built program, $PROGRAM, on long pages, on the deepest ones, and on many at once."""
import os
import sys
from pathlib import Path

sys.dont_write_bytecode = True
from harness import run, write_articles

DEEPEST = 126


def paragraph(text):
    return {"type": "paragraph", "content": [{"type": "text", "text": text}]}


def deep_heading(text):
    return paragraph(text) | {"type": "heading", "level": 4}


def in_lists(depth, block):
    for _ in range(depth):
        block = {"type": "list", "items": [[block]]}
    return block


def in_spans(depth, block):
    for _ in range(depth):
        block = block | {"content": [{"type": "bold", "content": block["content"]}]}
    return block


def test_long_deep_and_many_pages_are_written():
    pages = {
        "long": [paragraph("some words - and 1. more_ *x* " * 30_000)],
        "markers": [paragraph("- " * 100_000)],
        "steps": [{"type": "list", "ordered": True, "items": [[paragraph("a")]] * 20_000}],
        "deepest": [in_lists(DEEPEST, paragraph("nine - five"))],
        "deepest-spans": [in_spans(DEEPEST, paragraph("nine - five"))],
        "too-deep": [in_lists(DEEPEST + 1, paragraph("nine - five"))],
        **{f"page-{number}": [paragraph("Hello")] for number in range(1_000)},
    }
    write_articles("in", pages)

    result = run("in", "out")
    assert result.returncode == 1, result.stderr
    assert len(result.stderr.splitlines()) == 1, result.stderr
    [error] = result.stderr.splitlines()
    assert error.startswith("too-deep.json: ") and error.endswith("is nested too deeply"), error
    assert result.stdout.endswith("and the new writer 1,005.\n"), result.stdout[-200:]
    assert "too slow" not in result.stdout
    assert set(os.listdir("out")) == {f"{name}.help" for name in pages if name != "too-deep"}
    for name in ["long", "markers"]:
        assert max(map(len, Path(f"out/{name}.help").read_text().splitlines())) <= 72


def test_long_and_deep_pages_are_split_into_sentences():
    deepest = {"deepest": [in_spans(DEEPEST, paragraph("nine - five"))]}
    write_articles("wordy", {
        # Long runs of the marks around a sentence's end mustn't be searched again for each one.
        "closers": [paragraph("Go." + ")" * 1_000_000 + " " * 1_000_000 + "Now")],
        "many": [paragraph("Open it. " * 100_000 + "Done.")],
        **deepest,
    })
    assert run("wordy", "split", "--sentences", timeout=120).returncode == 0
    assert len(Path("split/closers.help").read_text().splitlines()) == 2
    assert Path("split/many.help").read_text() == "Open it.\n" * 100_000 + "Done.\n"

    write_articles("deep", deepest)
    assert run("deep", "unsplit").returncode == 0
    assert Path("split/deepest.help").read_text() == Path("unsplit/deepest.help").read_text()


def test_long_and_deep_articles_are_repaired():
    empty_list = {"type": "list", "items": []}
    write_articles("messy", {
        "deepest": [in_lists(DEEPEST - 1, deep_heading("a"))],
        "gaps": [paragraph("a" + " " * 1_000_000 + "\n" * 1_000_000 + "b")],
        "lists": [empty_list, deep_heading("a\tb")] * 20_000,
        "sample": [{"type": "literal", "text": "\r\n" * 200_000 + "\t}}}\r\n" * 200_000}],
        "too-deep": [empty_list, in_lists(DEEPEST, deep_heading("a"))],
    })

    result = run("messy", "fixed", "--repair", timeout=30)
    assert result.returncode == 1, result.stderr
    too_deep = "blocks[1]" + ".items[0][0]" * DEEPEST + ".content[0]"
    assert result.stderr == f"too-deep.json: can't be read: \"{too_deep}\": is nested too deeply\n"
    *repairs, totals = result.stdout.splitlines()
    assert len(repairs) == 1 + 1 + 60_000 + 3
    assert totals == "Of 5 articles: 0 unchanged, 4 repaired, 1 not saved."
    assert run("fixed", "help").returncode == 0


test_long_deep_and_many_pages_are_written()
test_long_and_deep_pages_are_split_into_sentences()
test_long_and_deep_articles_are_repaired()
