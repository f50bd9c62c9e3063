# Reviews
The bug below has since been fixed, and the owner has settled every question. README.md and NOTES.md
say what holds today.

## 2027-01-07, at f807942
One bug was found, and it loses data.

### Bug: `--repair` saves over an original if the article's link passes outside ARTICLES
    mkdir in fixed
    printf '%s' '{"blocks":[{"type":"literal","text":"new\tarticle"}]}' > in/a.json
    printf '%s' '{"blocks":[{"type":"literal","text":"only copy"}]}' > fixed/a.json
    ln -s ../fixed/a.json in/b.json
    tmp/main in fixed --repair
    cat in/b.json

**The right answer.** in/b.json still says "only copy", and a.json is reported as not saved.
TICKET.md says that `--repair` "never saves over a file that an article is a link to", and NOTES.md
says so too, and in rule 8 that it never touches the originals. Refusing to read b.json is right.

**What it did.** It replaced fixed/a.json with the repaired a.json, so in/b.json now says
"new     article", and "only copy" is gone. Nothing says so. It prints `b.json: can't be read:
in/b.json: access is denied`, a note that a link was denied, and a.json's repair. The totals are
`0 unchanged, 1 repaired, 1 not saved`, and the exit code is 1.

The original was lost in the same way with each of these links at in/b.json:
- `../a.json`, with OUT as the folder above ARTICLES.
- `../in/fixed/a.json`, with OUT as in/fixed. That file is inside ARTICLES, and it's kept if the link
  is spelled `fixed/a.json`.
- The absolute path of docs/fixed/a.json, where docs is a link to in, and OUT is in/fixed.

### For the owner to decide
Each of these was seen, and none breaks a rule as it's written.
- A second `--repair` into the same OUT replaces any edits that you made there while looking the
  articles over, with no warning.
- If an article is deleted or renamed, its old page stays in OUT, and no message mentions it.
- Only `--repair` looks for originals in OUT. If in/b.json is a link to in/a.help, an ordinary run
  with in as its OUT saves a.json's page over that article.
- With `--sentences`, a curly quote doesn't close a sentence, so `“Locked?” Wait.` stays on one line.
  So does `Done.` with the code ` X` after it, whose only space is in the code.
- A link such as `../in/a.json`, which leaves ARTICLES and comes back, is refused as unreadable.

### What else was tried, and held
- 12,000 random articles of markup-like text, odd white space, nested spans, lists and `}}}` blocks,
  each at three widths, two of them with `--sentences`. The parser gave every page back, every
  sentence that can start a line did, and the old writer's column agreed with the old module.
- Odd JSON: a byte-order mark, repeated and unknown fields, null, NUL, half a surrogate pair, an
  empty file and two documents in one. Odd names: control characters, bad UTF-8 and 255 bytes.
- Links, pipes and folders in place of files, OUT as ARTICLES by another name, two runs at once, a
  full standard output or error, and killing Python during a page.
- Pages of 100,000 links, breaks, paragraphs or tabs, which took 6 s at most, and literal blocks of
  1,060 MB, which took 68 s at most. A 210 KB paragraph inside 120 lists took 61 s and was written,
  with "too slow" for the old writer.

## 2027-01-07, a second review, at 1b23c0a
No new bug was found. The one above is still open, and its last case lost the original again.

### For the owner to decide
Each of these was seen, and none clearly breaks a rule as it's written.
- `--repair` can fill in a broken link. If in/b.json is a link to out/a.json, which doesn't exist yet,
  `tmp/main in in/out --repair` creates that file, and then reads it as b.json. So in/out/b.json is a
  copy of the repaired a.json, counted as "unchanged". A second run then refuses to save a.json.
- A private article (mode 600) gets a page and a repaired copy that anyone can read (644, by the
  usual umask).
- An article named a.JSON, or one in a subfolder, is skipped with no message. With only those, the
  run says "Of 0 pages" and exits with 0. But a Mac's hidden ._a.json is read, and makes it exit with 1.
- With `--sentences`, steps that are numbered within a paragraph are parted from their numbers.
  "Do this: 1. Open it. 2. Save it." becomes `Do this: 1.`, `Open it.`, `[=2.=]` and `Save it.`
- A run of spaces is never wrapped, though NOTES.md doesn't list it among the things that may be
  wider. At width 24, "Name", 40 spaces and "Value" give a line of 48 characters.
- Messages can take far more memory than the article. A 14 MB literal block of tabs and CRLFs gave
  4 million messages, and took 1.7 GB. Running out would end the run for the later pages too.

### What else was tried, and held
- Small cases in full, where the first review drew at random: 381,903 paragraphs and headings, made of
  up to four markup characters or four inlines, and 40,685 arrangements of up to five blocks and list
  items. All were written at widths 1 and 72, byte for byte as by the build from before `--sentences`
  (545ca03), and at width 5 with that option.
- `--repair` on 160,870 blocks with short mixes of white space, against a new model of its ticket. The
  articles and the list of repairs matched exactly. A second repair changed nothing, and an ordinary
  run wrote them all.
- Missing fields, fields on a break, escaped names, numbers of the wrong kind, UTF-16 and Latin-1.
  Each was read rightly or refused with a message. So were articles with `type` as the last field,
  and with lists and spans mixed to the depth limit and one past it.
- Options in any order, the largest width, odd folder names, an empty environment, a json.py in the
  current folder, and six more spellings of a link to a file in OUT, with the two folders named in
  seven ways.
- An article cut short or deleted during a run, OUT removed, four kinds of signal, and a kill or a
  file size limit during a save. No file was left half saved, and no process was left running.
- 20,000 articles with 64 open files allowed (12 s), 20 MB of prose with `--sentences` (35 s), and
  1,060 MB of Cyrillic (58 s and about 11 GB of memory), which is three times that in Python's answer.
