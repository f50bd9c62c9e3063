"""The help viewer's markup, as the older Python module reads and writes it.

The viewer depends on this parser's quirks, so they aren't bugs to mend. It never reports an error:
whatever it's given means something. A page is the dicts and lists of an article's JSON.
"""
import re
import string
import textwrap

HEADING = re.compile(r"(={1,3})(?:\s|$)")
MARKER = re.compile(r"([*-]|[0-9]+[.)])(?:\s|$)")
FENCE_OPEN, FENCE_CLOSE = "{{{", "}}}"
LITERAL_INDENT = 4


def parse(markup):
    return {"blocks": _blocks(markup.expandtabs().splitlines())}


def _indent(line):
    return len(line) - len(line.lstrip(" "))


def _dedent(line, columns):
    return line[min(columns, _indent(line)):]


def _opens_block(line):
    line = line.strip()
    return line == FENCE_OPEN or HEADING.match(line) or MARKER.match(line)


def _run_end(lines, at, belongs):
    while at < len(lines) and belongs(lines[at]):
        at += 1
    return at


def _indented_end(lines, at, columns):
    return _run_end(lines, at, lambda line: not line.strip() or _indent(line) >= columns)


def _blocks(lines):
    blocks, at, list_mark = [], 0, None
    while at < len(lines):
        line, mark = lines[at].strip(), None
        if not line:
            at += 1
            continue

        if _indent(lines[at]) >= LITERAL_INDENT:
            end = _indented_end(lines, at, LITERAL_INDENT)
            while not lines[end - 1].strip():
                end -= 1
            text = "\n".join(_dedent(each, LITERAL_INDENT) for each in lines[at:end])
            blocks.append({"type": "literal", "text": text})
        elif line == FENCE_OPEN:
            close = _run_end(lines, at + 1, lambda each: each.strip() != FENCE_CLOSE)
            blocks.append({"type": "literal", "text": "\n".join(lines[at + 1:close])})
            end = close + 1
        elif heading := HEADING.match(line):
            blocks.append(_heading(len(heading[1]), line[heading.end():].strip()))
            end = at + 1
        elif marker := MARKER.match(line):
            # An item takes everything that's indented further than its marker.
            indent, mark = _indent(lines[at]), marker[1][-1]
            end = _indented_end(lines, at + 1, indent + 1)
            width = len(marker[1]) + 1
            body = [lines[at].lstrip()[width:]]
            body += [_dedent(each, indent + width) for each in lines[at + 1:end]]
            # Blank lines don't end a list. Only another block or another kind of marker does.
            if mark != list_mark:
                blocks.append({"type": "list", "ordered": mark in ".)", "items": []})
            blocks[-1]["items"].append(_blocks(body))
        else:
            end = _run_end(lines, at + 1, lambda each: each.strip() and not _opens_block(each))
            source = "\n".join(each.strip() for each in lines[at:end])
            blocks.append({"type": "paragraph", "content": _inlines(source)})
        at, list_mark = end, mark
    return blocks


def _heading(level, title):
    # Closing marks, as in "== Title ==", are optional.
    parts = title.rsplit(None, 1)
    if len(parts) == 2 and not parts[1].strip("="):
        title = parts[0]
    return {"type": "heading", "level": level, "content": _inlines(title)}


TOKEN = re.compile(
    r"""
      \\(?P<escaped>[*\[\\])
    | (?P<line_break>\\\n|\[br\])
    | \[=(?P<verbatim>.*?)=\]
    | `(?P<ticked>.*?)`
    | \{\{(?P<braced>.*?)\}\}
    | \[(?P<tag>[bi]):
    | \[\[(?:"(?P<quoted>[^"\n]*)"|(?P<bare>[^\s|\]"][^\s|\]]*))(?P<link>\||\]\])
    | (?P<space>\s+)
    | (?P<plain>[A-Za-z0-9]+|.)
    """,
    re.VERBOSE,
)
STYLES = {"*": "bold", "b": "bold", "_": "italic", "i": "italic"}
WORD_CHARS = frozenset(string.ascii_letters + string.digits)


class _Span:
    """Inline content that's still being read. `closer` is the markup that ends it."""

    def __init__(self, closer, in_link):
        self.closer, self.in_link = closer, in_link
        self.content, self.pending = [], []

    def flush(self):
        if text := "".join(self.pending):
            self.content.append({"type": "text", "text": text})
        self.pending = []

    def add(self, node):
        self.flush()
        self.content.append(node)

    def open(self, node, closer):
        inner = _Span(closer, self.in_link or node["type"] == "link")
        self.add({**node, "content": inner.content})
        return inner

    def closes_at(self, source, at):
        if not self.closer or not source.startswith(self.closer, at):
            return False
        if self.closer in STYLES:
            return not source[at - 1].isspace() and source[at + 1:at + 2] not in WORD_CHARS
        return True


def _opens_style(source, at):
    return (
        source[at] in "*_"
        and source[at - 1:at] not in WORD_CHARS
        and source[at + 1:at + 2].strip()
    )


def _inlines(source):
    spans, at = [_Span(None, False)], 0
    while at < len(source):
        span = spans[-1]
        if span.closes_at(source, at):
            spans.pop().flush()
            at += len(span.closer)
            continue

        token = TOKEN.match(source, at)
        kind, found = token.lastgroup, token[token.lastgroup]
        if _opens_style(source, at):
            spans.append(span.open({"type": STYLES[found]}, found))
        elif kind == "tag":
            spans.append(span.open({"type": STYLES[found]}, "]"))
        elif kind == "link" and span.in_link:
            span.pending.append(token[0])
        elif kind == "link":
            target = token["bare"] or token["quoted"]
            label = span.open({"type": "link", "target": target}, "]]")
            if found == "|":
                spans.append(label)
            else:
                label.pending.append(target)
                label.flush()
        elif kind in ("ticked", "braced"):
            span.add({"type": "code", "text": found})
        elif kind == "line_break":
            span.add({"type": "break"})
        else:
            span.pending.append(" " if kind == "space" else found)
        at = token.end()

    # Whatever is still open runs to the end of the paragraph.
    for span in spans:
        span.flush()
    return spans[0].content


def write(page, width):
    """The old writer. It has one spelling for everything, escapes only stars, and wraps anywhere."""
    return "".join(line + "\n" for line in _write_blocks(page["blocks"], width))


def _write_blocks(blocks, width):
    lines = []
    for block in blocks:
        if lines:
            lines.append("")
        if block["type"] == "heading":
            lines.append("=" * block["level"] + " " + _write_inlines(block["content"]))
        elif block["type"] == "literal":
            lines += [FENCE_OPEN, *block["text"].split("\n"), FENCE_CLOSE]
        elif block["type"] == "paragraph":
            for part in _write_inlines(block["content"]).split("\n"):
                lines += textwrap.wrap(part, max(width, 1))
        else:
            for number, item in enumerate(block["items"], 1):
                marker = f"{number}. " if block.get("ordered") else "* "
                first, *rest = _write_blocks(item, width - len(marker)) or [""]
                lines += [marker + first, *("  " + line if line else "" for line in rest)]
    return lines


def _write_inlines(content):
    return "".join(map(_write_inline, content))


def _write_inline(node):
    if node["type"] == "text":
        return node["text"].replace("*", "\\*")
    if node["type"] == "code":
        return f"`{node['text']}`"
    if node["type"] == "break":
        return "\\\n"
    inner = _write_inlines(node["content"])
    if node["type"] == "link":
        return f"[[{node['target']}|{inner}]]"
    return f"*{inner}*" if node["type"] == "bold" else f"_{inner}_"
