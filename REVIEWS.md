# Reviews
## 2027-01-07, at f807942
One bug was found, and it loses data.

### Bug: `--repair` saves over an original if the article's link passes outside ARTICLES
    mkdir in fixed
    printf '%s' '{"blocks":[{"type":"literal","text":"new\tarticle"}]}' > in/a.json
    printf '%s' '{"blocks":[{"type":"literal","text":"only copy"}]}' > fixed/a.json
    ln -s ../fixed/a.json in/b.json
    tmp/main in fixed --repair
    cat in/b.json

**The right answer.** in/b.json still says "only copy", and a.json is reported as not saved.
TICKET.md says that `--repair` "never saves over a file that an article is a link to", and NOTES.md
says so too, and in rule 8 that it never touches the originals. Refusing to read b.json is right.

**What it did.** It replaced fixed/a.json with the repaired a.json, so in/b.json now says
"new     article", and "only copy" is gone. Nothing says so. It prints `b.json: can't be read:
in/b.json: access is denied`, a note that a link was denied, and a.json's repair. The totals are
`0 unchanged, 1 repaired, 1 not saved`, and the exit code is 1.

The original was lost in the same way with each of these links at in/b.json:
- `../a.json`, with OUT as the folder above ARTICLES.
- `../in/fixed/a.json`, with OUT as in/fixed. That file is inside ARTICLES, and it's kept if the link
  is spelled `fixed/a.json`.
- The absolute path of docs/fixed/a.json, where docs is a link to in, and OUT is in/fixed.

### For the owner to decide
Each of these was seen, and none breaks a rule as it's written.
- A second `--repair` into the same OUT replaces any edits that you made there while looking the
  articles over, with no warning.
- If an article is deleted or renamed, its old page stays in OUT, and no message mentions it.
- Only `--repair` looks for originals in OUT. If in/b.json is a link to in/a.help, an ordinary run
  with in as its OUT saves a.json's page over that article.
- With `--sentences`, a curly quote doesn't close a sentence, so `“Locked?” Wait.` stays on one line.
  So does `Done.` with the code ` X` after it, whose only space is in the code.
- A link such as `../in/a.json`, which leaves ARTICLES and comes back, is refused as unreadable.

### What else was tried, and held
- 12,000 random articles of markup-like text, odd white space, nested spans, lists and `}}}` blocks,
  each at three widths, two of them with `--sentences`. The parser gave every page back, every
  sentence that can start a line did, and the old writer's column agreed with the old module.
- Odd JSON: a byte-order mark, repeated and unknown fields, null, NUL, half a surrogate pair, an
  empty file and two documents in one. Odd names: control characters, bad UTF-8 and 255 bytes.
- Links, pipes and folders in place of files, OUT as ARTICLES by another name, two runs at once, a
  full standard output or error, and killing Python during a page.
- Pages of 100,000 links, breaks, paragraphs or tabs, which took 6 s at most, and literal blocks of
  1,060 MB, which took 68 s at most. A 210 KB paragraph inside 120 lists took 61 s and was written,
  with "too slow" for the old writer.
