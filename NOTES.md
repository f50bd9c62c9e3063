# Notes
## Open questions
- SPEC.md gives neither the markup nor the articles' format, and there is no real old module to
  copy. Both are invented here. If a real parser turns up, the writer's spellings have to be checked
  against it.
- When a page is refused, should its file from an earlier run be removed? It is kept for now, since
  old help seems better than none, and a message says that it's there.
- Is 30 seconds the right time to give the old writer on a page? SPEC.md sets no limit. A 10 MB page
  of prose fits, but near the limit the report depends on the machine's speed.
- Should there be a limit on an article's size, or on the messages for one page? There's none below
  the JSON reader's, so as not to refuse a real page. But two million tabs take 900 MB to report, and
  running out of memory ends the run. And 40 KB of text inside 120 lists takes over 20 seconds.
- Does any real article nest more than 126 deep? The markup could express it, but it's refused.
  Lifting that limit would take a JSON reader of our own.
- Should an article that's a link to somewhere outside ARTICLES be read? It's refused for now, so
  that a planted link can't get another file published.

## Rules that must always hold
1. Every page that is written parses back, by the old parser, to the same text and structure.
2. Wrapping never turns a word into a list marker or a heading, and never loses or moves a word.
3. Anything that the markup can't express is reported with its location, and that page isn't written.
4. A page that the markup can express is never refused.
5. The report calls a page intact only if the old parser really gave that page back.
6. One bad page never keeps the others from being written.

## Other rules
- Only the files directly in ARTICLES whose names end in .json are read, in order of name.
- A link that leads out of ARTICLES is reported as unreadable, and no page is saved through a link.
- An article with an unknown field or type is refused, since skipping it could lose content.
- An article can nest lists and spans 126 deep in all, and has to be smaller than 1 GiB. Those are
  the JSON reader's limits, and the only exceptions to rule 4. An article that's over one is
  reported as unreadable.
- OUT is created if it's missing. A page's file is replaced whole, and no file is ever removed.
- The width is 72 unless it's given, counts characters, and includes the indent. Headings, literal
  blocks, code spans, link targets and single words are never broken, so they may be wider.
- The old writer's markup is judged but never saved. Its column says "failed" if the old module
  raised an exception or crashed, or the result nested too deeply, and "not tried" for an unreadable
  article. It says "too slow" if the old writer, or the parser on its markup, was stopped after 30
  seconds, and that page doesn't count as intact. It has no effect on the exit code.
- Reading the new markup back has no time limit, so no page is refused for being slow.
- If Python crashes while it reads the new markup, that page isn't written, and the run goes on with
  a new Python process. A crash also leaves a trace on standard error. But if the runtime's helper
  that starts Python is killed, the run ends with exit code 101.
