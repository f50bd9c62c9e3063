#!/usr/bin/env python3
"""Runs the built program, $PROGRAM, on random articles that are full of sentences.

It audits the saved files against README.md's rule for where a sentence ends, and shares only the old
module with the program.
"""
import hashlib
import json
import re
import sys

sys.dont_write_bytecode = True
from articles import rng, several
from harness import files_in, helpmark, run, write_articles

PAGES, UNWRAPPED = 1_500, 1_000_000
SCRAPS = r""". . ? ! " ' ) ( ” a z word A Z Word é 7 1. - = * _ ` { [ ] \ """.split()
SCRAPS += [" "] * 8 + [". ", ". ", "? ", "! ", "\xa0"]

# The digest of the pages that the program wrote for these articles before it had --sentences.
BEFORE = "e83f5f8fb5392a60f4b1aa7bf984bd2589d2f5f6020c227058bc63898cec63bd"


def random_text():
    return "".join(several(lambda: rng.choice(SCRAPS), 6))


def random_inline(depth, in_link=False):
    spans = ["bold", "italic"] + ["link"] * (not in_link)
    kind = rng.choice(["text"] * 6 + ["code", "code", "break"] + spans * (depth > 0))
    if kind == "break":
        return {"type": kind}
    if kind in ("text", "code"):
        return {"type": kind, "text": random_text()}

    content = several(lambda: random_inline(depth - 1, in_link or kind == "link"), 3)
    if kind != "link":
        return {"type": kind, "content": content}

    target = random_text().replace('"', "")
    label = rng.choice([content, [{"type": "text", "text": target}]])
    return {"type": kind, "target": target, "content": label}


def random_block(depth):
    kind = rng.choice(["paragraph"] * 3 + ["heading", "literal"] + ["list"] * (depth > 0))
    if kind == "literal":
        return {"type": kind, "text": "\n".join(several(random_text, 3))}
    if kind == "list":
        items = several(lambda: several(lambda: random_block(depth - 1), 2), 2, 1)
        return {"type": kind, "ordered": rng.random() < 0.5, "items": items}
    level = {"level": 1} if kind == "heading" else {}
    return {"type": kind, **level, "content": several(lambda: random_inline(2), 6)}


# The parser shows the end of a line as a space. Here it keeps the LF, to show where lines start.
helpmark.TOKEN = re.compile(
    helpmark.TOKEN.pattern.replace(r"(?P<space>\s+)", r"(?P<space>[^\S\n]+) | (?P<end>\n)"), re.VERBOSE
)

# In what `shown` returns, a space in code is ␣ and a line break is ¶.
SENTENCE_END = re.compile(r"""[.?!]["')]*([ ␣]+)(?=[^ ␣¶a-z])""")


def shown(node):
    if node["type"] == "code":
        return re.sub("[.?!\"')]", "#", node["text"]).replace(" ", "␣")
    if node["type"] == "break":
        return "¶"
    return node.get("text", "") + "".join(map(shown, node.get("content", [])))


def paragraphs_in(blocks):
    for block in blocks:
        if block["type"] == "paragraph":
            yield shown(block)
        for item in block.get("items", []):
            yield from paragraphs_in(item)


def audit(blocks, markup, width):
    """Checks that each sentence starts a line, and returns how many follow another."""
    count, written = 0, paragraphs_in(helpmark.parse(markup)["blocks"])
    for text, lines in zip(paragraphs_in(blocks), written, strict=True):
        assert lines.replace("\n", " ") == text, markup
        gaps = [end.span(1) for end in SENTENCE_END.finditer(text) if " " in end[1]]
        assert all("\n" in lines[start:end] for start, end in gaps), markup
        assert width != UNWRAPPED or lines.count("\n") == len(gaps), markup
        count += len(gaps)
    return count


def report_and_pages(out, width, *options):
    """Returns the report, and the markup of each page."""
    result = run("in", out, "--width", width, *options)
    assert result.returncode == 0 and not result.stderr, result.stderr
    return result.stdout, [markup.decode() for markup in files_in(out).values()]


pages = [several(lambda: random_block(2), 3, 1) for _ in range(PAGES)]
write_articles("in", {f"{number:04}": blocks for number, blocks in enumerate(pages)})

digest = hashlib.sha256()
for width in [1, 24, UNWRAPPED]:
    report, plain = report_and_pages(f"plain-{width}", width)
    digest.update(json.dumps(plain).encode())

    same_report, split = report_and_pages(f"split-{width}", width, "--sentences")
    assert same_report == report
    counts = [audit(blocks, markup, width) for blocks, markup in zip(pages, split, strict=True)]
    assert all(count or old == new for count, old, new in zip(counts, plain, split))

    # Plenty of the random articles have a sentence to split off, and plenty have none.
    assert PAGES / 3 < counts.count(0) < PAGES * 2 / 3

assert digest.hexdigest() == BEFORE, digest.hexdigest()
