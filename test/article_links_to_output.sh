#!/bin/sh
# Gives the built program, $PROGRAM, an article that's a link to a file that it would save.
set -eu
tabbed='{"blocks": [{"type": "literal", "text": "a\tb"}]}'
only='{"blocks": [{"type": "literal", "text": "only copy"}]}'

# Starts afresh, with in/b.json as a link to $1.
link_to() {
  rm -rf in fixed alias
  mkdir in
  ln -s in alias
  printf '%s' "$tabbed" > in/a.json
  ln -s "$1" in/b.json
}

run() {
  code=0
  "$PROGRAM" "$@" > report 2> errors || code=$?
  test "$code" = 1
}

# --repair keeps an original in OUT, $2, even if the link to it, $1, leaves ARTICLES.
keeps() {
  link_to "$1"
  mkdir "$2"
  printf '%s' "$only" > "$2/a.json"
  run in "$2" --repair
  test "$(cat in/b.json)" = "$only"
  test "$(cat report)" = "Of 2 articles: 0 unchanged, 0 repaired, 2 not saved."
  grep -qx "a.json: can't be saved: a different a.json is already in OUT" errors
  grep -q "^b.json: can't be read: " errors
}

keeps ../fixed/a.json fixed
keeps ../in/fixed/a.json in/fixed
keeps "$PWD/alias/fixed/a.json" in/fixed

is_linked="a.json: can't be saved: an article is a link to that file in OUT"

# An ordinary run doesn't save a page over an article.
link_to a.help
printf '%s' '{"blocks": [{"type": "literal", "text": "a"}]}' > in/a.json
printf '%s' "$only" > in/a.help
run in in
test "$(cat in/b.json)" = "$only"
test "$(cat errors)" = "$is_linked"
grep -q "only copy" in/b.help
diff - report <<'END'
page  old writer  new writer
a     intact      not written
b     intact      intact

Of 2 pages, the old writer gets 2 through intact, and the new writer 1.
END

# --repair doesn't fill in a broken link.
link_to out/a.json
run in in/out --repair
test -z "$(ls -A in/out)"
test "$(cat report)" = "Of 2 articles: 0 unchanged, 0 repaired, 2 not saved."
diff - errors <<END
$is_linked
b.json: can't be read: in/b.json: no such file or folder
END

# An article's own problems are still reported, in either kind of run.
link_to a.help
run in in
grep -q "^a.json: blocks.0..text, line 1, character 2: " errors
link_to out/b.json
run in in/out --repair
test "$(cat errors)" = "b.json: can't be read: in/b.json: no such file or folder"

# An article's link is guarded even if its name makes it unreadable.
link_to a.help
printf '%s' "$only" | tee in/a.json > in/a.help
mv in/b.json in/b.JSON
run in in
test "$(cat in/b.JSON)" = "$only"
