#!/bin/sh
# Gives the built program, $PROGRAM, things that are only named like articles. None of them may keep
# the last page from being written.
set -eu
mkdir in in/folder.json
mkfifo in/pipe.json
ln -s nowhere in/dangling.json
ln -s loop.json in/loop.json
: > in/empty.json
python3 -c 'open("in/huge.json", "w").truncate(1 << 40)'  # It's sparse, so it takes no disk.
printf '\377\376' > in/binary.json
echo '{"blocks": [{"type": "literal", "text": "\ud800"}]}' > in/surrogate.json
echo '{"blocks": [{"type": "literal", "text": "z"}]}' > in/z.json

code=0
timeout 60 "$PROGRAM" in out > report 2> errors || code=$?
test "$code" = 1
test "$(grep -c "json: can't be read: " errors)" = 8
test "$(ls out)" = z.help
test "$(tail -n 1 report)" = "Of 9 pages, the old writer gets 1 through intact, and the new writer 1."
