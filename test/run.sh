#!/bin/sh
# Tests the built program, $PROGRAM. It runs in an empty folder.
set -eu

echo '{"blocks": []}' > empty.json
"$PROGRAM" empty.json
