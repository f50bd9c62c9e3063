#!/usr/bin/env python3
"""Runs the built program, $PROGRAM, with --repair on random articles, and audits all that it does.

The model follows README.md's table of repairs, and shares no code with the program.
"""
import json
import re
import sys

sys.dont_write_bytecode = True
from articles import LOST, complaints, random_blocks, rng, several
from harness import files_in, run, write_article

ARTICLES = 3_000
ENDING = "\r\n|[\v\f\r\x1c-\x1e\x85\u2028\u2029]"
MESS = [*LOST, "\r\n", "\n", " ", " ", "\xa0", "\x1f", "\r}}}\r", "}}}"]


def nodes_in(nodes):
    for node in nodes:
        yield node
        for inner in [node.get("content", []), *node.get("items", [])]:
            yield from nodes_in(inner)


def messy_blocks():
    blocks, messiness = random_blocks(2), rng.choice([0, 0.2, 0.6])
    for node in nodes_in(blocks):
        while "text" in node and rng.random() < messiness:
            text = node["text"]
            at = rng.choice([0, len(text), rng.randint(0, len(text))])
            node["text"] = text[:at] + "".join(several(lambda: rng.choice(MESS), 3)) + text[at:]
    return blocks


def without_outer_blanks(text):
    lines = text.split("\n")
    if "}}}" not in map(str.strip, lines):
        return text
    filled = [at for at, line in enumerate(lines) if line.strip()]
    return "\n".join(lines[filled[0]:filled[-1] + 1])


def joined(text, is_first, is_last):
    def replacement(run):
        if not run[0].strip(" "):
            return run[0]
        return "" if is_first and run.start() == 0 or is_last and run.end() == len(text) else " "

    return re.sub(f"[ {LOST}]+", replacement, text)


def repaired(nodes, path, listed, is_outermost=False):
    kept = []
    for at, node in enumerate(nodes):
        here, kind = f"{path}[{at}]", node["type"]
        node = node | {"origin": here}

        def change(name, text):
            if text != node["text"]:
                listed.append(f"{here}.text: {name}")
            node["text"] = text

        if kind == "literal":
            change("line endings changed to LF", re.sub(ENDING, "\n", node["text"]))
            change("tabs expanded", node["text"].expandtabs())
            change("outer blank lines removed", without_outer_blanks(node["text"]))
        elif "text" in node:
            is_own = is_outermost and kind == "text"
            ends = is_own and at == 0, is_own and at == len(nodes) - 1
            change("white space joined", joined(node["text"], *ends))
        elif node.get("items") == []:
            listed.append(f"{here}: empty list removed")
            continue
        elif kind == "list":
            items = enumerate(node["items"])
            node["items"] = [repaired(item, f"{here}.items[{row}]", listed) for row, item in items]
        elif "content" in node:
            is_deep, is_block = node.get("level", 1) > 3, kind in ("heading", "paragraph")
            if is_deep:
                listed.append(f"{here}: heading made bold")
            node["content"] = repaired(node["content"], f"{here}.content", listed, is_block)
            if is_deep:
                bold = {"type": "bold", "content": node["content"]}
                node = {"type": "paragraph", "content": [bold]}
        kept.append(node)
    return kept


def normalized(blocks):
    for node in nodes_in(blocks):
        node.pop("origin", None)
        if node["type"] == "list":
            node.setdefault("ordered", False)
    return blocks


def substance(blocks):
    """Returns what no repair may change, without looking at the repairs."""
    text = "".join(node.get("text", "") for node in nodes_in(blocks))
    return "".join(text.split()), [node["target"] for node in nodes_in(blocks) if "target" in node]


for number in range(ARTICLES):
    layout = {"ensure_ascii": rng.random() < 0.5, "indent": rng.choice([None, 1])}
    write_article(f"in/{number:04}.json", messy_blocks(), **layout)

originals = files_in("in")
result = run("in", "fixed", "--repair")
saved = files_in("fixed")
assert result.returncode == 1 and files_in("in") == originals

lines, due, unchanged = [], [], []
for name, source in originals.items():
    blocks, listed = json.loads(source)["blocks"], []
    expected = repaired(blocks, "blocks", listed)
    found = [f"{name}: {start}" for start in complaints(expected, "blocks")]
    due += found
    assert (name in saved) == (not found), source
    if not found:
        actual = json.loads(saved[name])["blocks"]
        assert normalized(actual) == normalized(expected), source
        assert substance(actual) == substance(blocks), source
        assert (saved[name] == source) == (not listed), source
        lines += [f"{name}: {line}" for line in listed]
        unchanged += [name] * (not listed)

totals = (
    f"Of {ARTICLES:,} articles: {len(unchanged):,} unchanged, "
    f"{len(saved) - len(unchanged):,} repaired, {ARTICLES - len(saved):,} not saved."
)
assert result.stdout.splitlines() == lines + [totals], totals
for message, start in zip(result.stderr.splitlines(), due, strict=True):
    assert message.startswith(start), (message, start)

# An ordinary run writes just the originals that were unchanged, and everything that was saved.
run("in", "before")
assert [name.replace(".help", ".json") for name in files_in("before")] == unchanged
assert run("fixed", "after", "--width", "24").returncode == 0
assert run("fixed", "again", "--repair").returncode == 0 and files_in("again") == saved

# The random articles reach all six repairs, and all six reasons for a refusal that can remain.
assert len({line.rpartition(": ")[2] for line in lines}) == 6
assert len({start.rpartition(": ")[2] for start in due}) == 6
assert ARTICLES / 4 < len(unchanged) < len(saved) - ARTICLES / 4, totals
