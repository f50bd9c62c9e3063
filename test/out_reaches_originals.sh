#!/bin/sh
# Gives the built program, $PROGRAM, ways to reach the originals from OUT. --repair may touch none.
set -eu
tabbed='{"blocks": [{"type": "literal", "text": "a\tb"}]}'
mkdir -p in/fixed
for file in in/fixed/own in/fixed/absolute in/fixed/shared in/shared in/soft in/hard; do
  printf '%s' "$tabbed" > "$file.json"
done
ln -s fixed/own.json in/own.json
ln -s "$PWD/in/fixed/absolute.json" in/absolute.json
ln -s fixed/shared.json in/uses-shared.json
ln -s ../soft.json in/fixed/soft.json
ln in/hard.json in/fixed/hard.json
ln -s in alias
ln -s in/fixed fixed

repair() {
  code=0
  "$PROGRAM" "$1" "$2" --repair > report 2> errors || code=$?
  test "$code" = "$3"
  for file in in/*.json; do test "$(cat "$file")" = "$tabbed"; done
}

for out in alias alias/ "$PWD/in" in/fixed/.. fixed/..; do
  repair in "$out" 2
  test ! -s report
  grep -q "are the same folder" errors
done

for out in in/fixed fixed; do
  repair alias "$out" 1
  test "$(grep -c "json: can't be saved: " errors)" = 5
  grep -qx "hard.json: can't be saved: a different hard.json is already in OUT" errors
  diff - report <<'END'
uses-shared.json: blocks[0].text: tabs expanded
Of 6 articles: 0 unchanged, 1 repaired, 5 not saved.
END
done

repair in elsewhere 0

# Only a plain file can count as already saved, even if a link leads to the right bytes.
mv elsewhere/own.json elsewhere/copy
ln -s copy elsewhere/own.json
rm elsewhere/shared.json elsewhere/soft.json
mkdir elsewhere/shared.json
mkfifo elsewhere/soft.json
repair in elsewhere 1
diff - errors <<'END'
own.json: can't be saved: elsewhere/own.json: access is denied
shared.json: can't be saved: elsewhere/shared.json: it's a folder
soft.json: can't be saved: elsewhere/soft.json: it's a pipe, a socket or a device that can't be used here
END
