#!/bin/sh
# Gives the built program, $PROGRAM, ways to reach the originals from OUT. --repair may touch none.
set -eu
tabbed='{"blocks": [{"type": "literal", "text": "a\tb"}]}'
mkdir -p in/fixed
for file in in/fixed/own in/fixed/absolute in/fixed/shared in/shared in/soft in/hard; do
  printf '%s' "$tabbed" > "$file.json"
done
ln -s fixed/own.json in/own.json
ln -s "$PWD/in/fixed/absolute.json" in/absolute.json
ln -s fixed/shared.json in/uses-shared.json
ln -s ../soft.json in/fixed/soft.json
ln in/hard.json in/fixed/hard.json
ln -s in alias
ln -s in/fixed fixed

repair() {
  code=0
  "$PROGRAM" "$1" "$2" --repair > report 2> errors || code=$?
  test "$code" = "$3"
  for file in in/*.json; do test "$(cat "$file")" = "$tabbed"; done
}

for out in alias alias/ "$PWD/in" in/fixed/.. fixed/..; do
  repair in "$out" 2
  test ! -s report
  grep -q "are the same folder" errors
done

for out in in/fixed fixed; do
  repair alias "$out" 1
  test "$(grep -c "json: can't be saved: " errors)" = 4
  diff - report <<'END'
hard.json: blocks[0].text: tabs expanded
uses-shared.json: blocks[0].text: tabs expanded
Of 6 articles: 0 unchanged, 2 repaired, 4 not saved.
END
done

repair in elsewhere 0
