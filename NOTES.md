# Notes
## Open questions
None.

## Rules that must always hold
1. Every page that is written parses back, by the old parser, to the same text and structure.
2. Wrapping never turns a word into a list marker or a heading, and never loses or moves a word.
3. Anything that the markup can't express is reported with its location, and that page isn't written.
4. A page that the markup can express is never refused. The only exceptions are README.md's limits on
   an article's size and depth.
5. The report calls a page intact only if the old parser really gave that page back.
6. One bad page never keeps the others from being written, or repaired.
7. An ordinary run writes every article that `--repair` saved.
8. A repair never adds, loses or reorders a character other than white space, and never changes a
   link's target.
9. `--repair` lists every change, and makes none to an article that an ordinary run would write. So
   repairing an article again changes nothing.
10. `--repair` never changes an original, or any other file that was there before it ran.
11. With `--sentences`, every sentence of a paragraph starts its own line, unless that would break a
    code span (rule 1).
12. No run saves a file that an article links to within ARTICLES, whether or not it exists yet.
13. Apart from names that begin with `._`, every file directly in ARTICLES that ends in .json, in any
    capitals, is counted in the report.

## Other rules
### Files
- Articles are taken in order of name, byte by byte, so capitals come first.
- A name such as Setup.JSON is like any other unreadable article: rule 12 covers its link, its earlier
  file is mentioned, and it has its own row even if there's a Setup.json too.
- OUT is created if it's missing, and no file is ever removed. An ordinary run replaces a page's file
  whole. An article that's refused keeps its earlier file in OUT, and a message says that it's there.
- No file is saved through a link in OUT, and such a link never counts as the article that `--repair`
  would save, whatever it leads to.
- An article whose file in OUT is linked to (rule 12) is still read, so its own problems are reported
  first, and the old writer is tried. But `--repair` reports only the link if that file exists.

### Pages and the report
- The width is 72 unless it's given, counts characters, and includes the indent. Headings, literal
  blocks, code spans, link targets and single words are never broken, so they may be wider.
- The old writer's markup is judged but never saved, and its column has no effect on the exit code. It
  says "failed" if the old module raised an exception or crashed, or the result nested too deeply, and
  "not tried" for an unreadable article.
- If Python crashes while it reads the new markup, that page isn't written, and the run goes on with
  a new Python process. A crash also leaves a trace on standard error. But if the runtime's helper
  that starts Python is killed, the run ends with exit code 101.

### Sentences
- Only an ordinary space separates sentences. A no-break space is part of a word.
- Where several spaces separate two sentences, one becomes the end of the line, and the others are
  still written, as in `[= =]Next`. A sentence that begins like a marker has it quoted: `[=-=] Next`.
- A code span can begin a sentence, and its first letter counts like any other.
- A link whose label is its target is written as `[[target|label]]` if a line has to end in that label.

### Repairs
- In a repair, a character is a code point, and white space is what the old parser takes for it, such
  as a no-break space. A text that a repair empties stays, and an empty text counts as an inline.
- A heading of level 4 to 6 has its white space joined as a heading, before it's made bold.
- Making a heading bold nests its content one deeper, and repairs can make a file larger. An article
  that would then be over the limit on depth or size isn't saved, and is reported as unreadable.
- An article whose file can't be saved counts as not saved, and its repairs aren't listed.
- `--repair` only mentions a different file in OUT if nothing else keeps the article from being saved.
