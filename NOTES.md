# Notes
## Open questions
- SPEC.md gives neither the markup nor the articles' format, and there is no real old module to
  copy. Both are invented here. If a real parser turns up, the writer's spellings have to be checked
  against it.
- When a page is refused, should its file from an earlier run be removed? It is kept for now, since
  old help seems better than none, and the report says that it's there.

## Rules that must always hold
1. Every page that is written parses back, by the old parser, to the same text and structure.
2. Wrapping never turns a word into a list marker or a heading, and never loses or moves a word.
3. Anything that the markup can't express is reported with its location, and that page isn't written.
4. A page that the markup can express is never refused.
5. The report calls a page intact only if the old parser really gave that page back.
6. One bad page never keeps the others from being written.

## Other rules
- Only the files directly in ARTICLES whose names end in .json are read, in order of name.
- An article with an unknown field or type is refused, since skipping it could lose content.
- An article can nest lists and spans 126 deep in all, and has to be smaller than 1 GiB. Those are
  the JSON reader's limits, and the only exceptions to rule 4. An article that's over one is
  reported as unreadable.
- OUT is created if it's missing. A page's file is replaced whole, and no file is ever removed.
- The width is 72 unless it's given, counts characters, and includes the indent. Headings, literal
  blocks, code spans and single words are never broken, so they may be wider.
- The old writer's markup is judged but never saved. Its column says "failed" if the old module
  raised an exception or crashed, or the result nested too deeply, and "not tried" for an unreadable
  article. It says "too slow" if the old writer, or the parser on its markup, was stopped after 30
  seconds, and that page doesn't count as intact. It has no effect on the exit code.
- Reading the new markup back has no time limit, so no page is refused for being slow.
- If Python crashes while it reads the new markup, that page isn't written, and the run goes on with
  a new Python process. A crash also leaves a trace on standard error.
