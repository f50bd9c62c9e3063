#!/usr/bin/env python3
"""Runs the built program, $PROGRAM, on random articles, and audits all that it saves and prints.

The proofs begin once an article's JSON has been read, and the program reads the parser's answers
with the same code. This compares the files themselves, and shares only the old module with it.
"""
import itertools
import re
import sys
from pathlib import Path

sys.dont_write_bytecode = True
from articles import complaints, random_blocks, rng
from harness import helpmark, run, write_article

PAGES, WIDTH = 1_500, 24


def untangled(node):
    """Replaces each text by its characters, so that it doesn't matter where texts are split."""
    if isinstance(node, dict):
        defaults = {"ordered": False} if node.get("type") == "list" else {}
        return defaults | {key: untangled(value) for key, value in node.items()}
    if not isinstance(node, list):
        return node
    parts = []
    for each in node:
        is_text = isinstance(each, dict) and each["type"] == "text"
        parts += each["text"] if is_text else [untangled(each)]
    return parts


def first_damage(page, markup):
    pairs = itertools.zip_longest(page["blocks"], helpmark.parse(markup)["blocks"])
    return next((at for at, (a, b) in enumerate(pairs) if untangled(a) != untangled(b)), None)


pages = {f"{number:04}": {"blocks": random_blocks(2)} for number in range(PAGES)}
for name, page in pages.items():
    write_article(f"in/{name}.json", page["blocks"], ensure_ascii=rng.random() < 0.5)

result = run("in", "out", "--width", WIDTH)
assert result.returncode == 1, result.stderr
_, *rows, _, totals = result.stdout.splitlines()

due, old_count, new_count = [], 0, 0
for (name, page), row in zip(pages.items(), rows, strict=True):
    found = [f"{name}.json: {start}" for start in complaints(page["blocks"], "blocks")]
    output = Path(f"out/{name}.help")
    assert output.exists() == (not found), page
    assert found or first_damage(page, output.read_bytes().decode()) is None, page

    damage = first_damage(page, helpmark.write(page, WIDTH))
    old_cell = "intact" if damage is None else f"damaged at blocks[{damage}]"
    assert re.split("  +", row) == [name, old_cell, "not written" if found else "intact"], row
    due += found
    old_count += damage is None
    new_count += not found

for message, start in zip(result.stderr.splitlines(), due, strict=True):
    assert message.startswith(start), (message, start)
assert totals == (
    f"Of {PAGES:,} pages, the old writer gets {old_count:,} through intact, "
    f"and the new writer {new_count:,}."
), totals

# The random articles reach all eight reasons for a refusal, and each verdict.
assert len({start.rpartition(": ")[2] for start in due}) == 8
assert 0 < old_count < new_count and new_count > PAGES / 2
