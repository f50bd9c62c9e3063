# Notes
## Open questions
- SPEC.md gives neither the markup nor the articles' format, and there is no real old module to
  copy. Both are invented here. If a real parser turns up, the writer's spellings have to be checked
  against it.
- When a page is refused, should its file from an earlier run be removed? It is kept for now, since
  old help seems better than none, and the report says that it's there.

## Rules that must always hold
1. Every page that is written parses back, by the old parser, to the same text and structure.
2. Wrapping never turns a word into a list marker or a heading, and never loses or moves a word.
3. Anything that the markup can't express is reported with its location, and that page isn't written.
4. A page that the markup can express is never refused.
5. The report calls a page intact only if the old parser really gave that page back.
6. One bad page never keeps the others from being written.
