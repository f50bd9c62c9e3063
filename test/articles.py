"""Random articles for the audits, and the messages that they're due."""
import random
import re

SCRAPS = r'a word é 😀 * _ - = 1. 2) ` { } {{{ }}} [ ] [[ ]] | " \ [= =]'.split() + [" "] * 8 + ["\xa0"]
LOST = "\t\t\t\n\v\f\r\x1c\x1d\x1e\x85\u2028\u2029"
rng = random.Random(1)


def several(make, most, least=0):
    return [make() for _ in range(rng.randint(least, most))]


def random_text(most=5):
    return "".join(several(lambda: rng.choice(LOST if rng.random() < 0.01 else SCRAPS), most))


def random_inline(depth):
    kind = rng.choice(["text"] * 4 + ["code", "break"] + ["bold", "italic", "link"] * (depth > 0))
    node = {"type": kind}
    if kind in ("text", "code"):
        node["text"] = random_text()
    elif kind != "break":
        node["content"] = several(lambda: random_inline(depth - 1), 3)
    if kind == "link":
        node["target"] = random_text(3)
    return node


def random_block(depth):
    kind = rng.choice(["heading", "paragraph", "literal"] + ["list"] * (depth > 0))
    node = {"type": kind}
    if kind == "literal":
        node["text"] = "\n".join(several(lambda: rng.choice([random_text()] * 5 + [" }}}"]), 3))
    elif kind == "list":
        node["items"] = several(lambda: random_blocks(depth - 1), 2, rng.random() < 0.8)
        node.update(rng.choice([{}, {"ordered": False}, {"ordered": True}]))
    else:
        node["content"] = several(lambda: random_inline(2), 4)
    if kind == "heading":
        node["level"] = rng.choice([1, 2, 3] * 8 + [4, 6])
    return node


def random_blocks(depth):
    return several(lambda: random_block(depth), 3)


def lost_characters(text, path):
    for number, c in enumerate(text, 1):
        if c in LOST:
            yield f"{path}, character {number}: " + ("a tab" if c == "\t" else "a line ending")


def has_fence(node):
    return node["type"] == "literal" and "}}}" in map(str.strip, node["text"].split("\n"))


def complaints(nodes, path, in_link=False):
    """Yields the start of each message that's due, by the list in README.md.

    A node that a repair may have moved has its path in the original as its "origin".
    """
    for at, node in enumerate(nodes):
        here, kind = node.get("origin", f"{path}[{at}]"), node["type"]
        text, target = node.get("text", ""), node.get("target", "")
        if node.get("level", 1) > 3:
            yield f"{here}.level: headings"
        if node.get("items") == []:
            yield f"{here}.items: a list"
        if kind == "link" and in_link:
            yield f"{here}: a link"
        if '"' in target and re.search(r'^"|[\s|\]]', target):
            yield f"{here}.target: a target"
        if kind == "code" and "`" in text and "}}" in text + "}":
            yield f"{here}.text: code"
        if kind == "literal":
            lines = text.split("\n")
            is_absorbed = at > 0 and (nodes[at - 1]["type"] == "list" or has_fence(nodes[at - 1]))
            if has_fence(node) and (is_absorbed or not lines[0].strip() or not lines[-1].strip()):
                yield f"{here}.text: a block"
            for number, line in enumerate(lines, 1):
                yield from lost_characters(line, f"{here}.text, line {number}")
        else:
            yield from lost_characters(text, f"{here}.text")
        yield from lost_characters(target, f"{here}.target")
        yield from complaints(node.get("content", []), f"{here}.content", in_link or kind == "link")
        for number, item in enumerate(node.get("items", [])):
            yield from complaints(item, f"{here}.items[{number}]")
