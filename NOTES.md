# Notes
## Open questions
None.

## Rules that must always hold
1. Every page that is written parses back, by the old parser, to the same text and structure.
2. Wrapping never turns a word into a list marker or a heading, and never loses or moves a word.
3. Anything that the markup can't express is reported with its location, and that page isn't written.
4. A page that the markup can express is never refused.
5. The report calls a page intact only if the old parser really gave that page back.
6. One bad page never keeps the others from being written, or repaired.
7. An ordinary run writes every article that `--repair` saved, and repairing it again changes nothing.
8. A repair never adds, loses or reorders a character other than white space, never changes a link's
   target, and never touches the originals.
9. Every change is listed, and an article that an ordinary run would write isn't changed.
10. With `--sentences`, every sentence of a paragraph starts its own line.
11. Without `--sentences`, every page is written byte for byte as it was before that option.
12. `--repair` never changes a file that was there before it ran.
13. No run saves a file that an article links to within ARTICLES, whether or not it exists yet.
14. Apart from names that begin with `._`, every file directly in ARTICLES that ends in .json, in any
    capitals, is counted in the report.

## Other rules
- Articles are taken in order of name, byte by byte, so capitals come first.
- A name such as Setup.JSON is like any other unreadable article: rule 13 covers its link, its earlier
  file is mentioned, and it has its own row even if there's a Setup.json too.
- A link that leads out of ARTICLES is reported as unreadable, and no page is saved through a link.
- An article with an unknown field or type is refused, since skipping it could lose content.
- An article can nest lists and spans 126 deep in all, and has to be smaller than 1 GiB. Those are
  the JSON reader's limits, and the only exceptions to rule 4. An article that's over one is
  reported as unreadable.
- There's no other limit on an article's size, or on its messages. Running out of memory ends the run.
- OUT is created if it's missing. A page's file is replaced whole, and no file is ever removed. So a
  refused page keeps its earlier file, and a message says that it's there.
- The width is 72 unless it's given, counts characters, and includes the indent. Headings, literal
  blocks, code spans, link targets, single words and runs of spaces are never broken, so they may be
  wider.
- The old writer's markup is judged but never saved. Its column says "failed" if the old module
  raised an exception or crashed, or the result nested too deeply, and "not tried" for an unreadable
  article. It says "too slow" if the old writer, or the parser on its markup, was stopped after 30
  seconds, and that page doesn't count as intact. It has no effect on the exit code.
- Reading the new markup back has no time limit, so no page is refused for being slow.
- If Python crashes while it reads the new markup, that page isn't written, and the run goes on with
  a new Python process. A crash also leaves a trace on standard error. But if the runtime's helper
  that starts Python is killed, the run ends with exit code 101.
- `--repair` makes only the six repairs in README.md, and an ordinary run makes none. It follows the
  rules above for reading and saving files, except that it replaces none.
- In a repair, a character is a code point, and white space is what the old parser takes for it, such
  as a no-break space. A text that a repair empties stays, and an empty text counts as an inline.
- A heading of level 4 to 6 has its white space joined as a heading, before it's made bold.
- Making a heading bold nests its content one deeper, and repairs can make a file larger. An article
  that would then be over one of the JSON reader's limits isn't saved, and is reported as unreadable.
- An article whose file can't be saved counts as not saved, and its repairs aren't listed.
- `--repair` only mentions a different file in OUT if nothing else keeps the article from being saved.
  A link in OUT never counts as the saved article, whatever it leads to.
- An article whose file in OUT is linked to (rule 13) is still read, so its own problems are reported
  first, and the old writer is tried. But `--repair` reports only the link if that file exists.
- Only an ordinary space separates sentences. A no-break space is part of a word.
- Where several spaces separate two sentences, one becomes the end of the line, and the others are
  still written, as in `[= =]Next`. A sentence that begins like a marker has it quoted: `[=-=] Next`.
- A code span can begin a sentence, and its first letter counts like any other. But it's never broken
  (rule 1), so a sentence doesn't end if the only spaces after it are in code.
- A link whose label is its target is written as `[[target|label]]` if a line has to end in that label
  for `--sentences`.
