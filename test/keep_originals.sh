#!/bin/sh
# Gives the built program, $PROGRAM, an article that's a link to a file that it would save.
set -eu
tabbed='{"blocks": [{"type": "literal", "text": "a\tb"}]}'
only='{"blocks": [{"type": "literal", "text": "only copy"}]}'

# Starts afresh, with in/b.json as a link to $1.
link_to() {
  rm -rf in fixed alias
  mkdir in
  ln -s in alias
  printf '%s' "$tabbed" > in/a.json
  ln -s "$1" in/b.json
}

run() {
  code=0
  "$PROGRAM" "$@" > report 2> errors || code=$?
  test "$code" = 1
}

# --repair keeps an original in OUT, $2, even if the link to it, $1, leaves ARTICLES.
keeps() {
  link_to "$1"
  mkdir "$2"
  printf '%s' "$only" > "$2/a.json"
  run in "$2" --repair
  test "$(cat in/b.json)" = "$only"
  test "$(cat report)" = "Of 2 articles: 0 unchanged, 0 repaired, 2 not saved."
  grep -qx "a.json: can't be saved: a different a.json is already in OUT" errors
  grep -q "^b.json: can't be read: " errors
}

keeps ../fixed/a.json fixed
keeps ../in/fixed/a.json in/fixed
keeps "$PWD/alias/fixed/a.json" in/fixed
