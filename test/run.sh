#!/bin/sh
# Runs the built program, $PROGRAM, on the example articles, as README.md shows.
# It starts in an empty folder.
set -eu
project=$(dirname "$0")/..

code=0
"$PROGRAM" "$project/examples" help > report 2> errors || code=$?
test "$code" = 1

diff - report <<'END'
page       old writer            new writer
hours      damaged at blocks[1]  intact
makefile   damaged at blocks[1]  not written
sign-in    intact                intact
templates  damaged at blocks[1]  intact

Of 4 pages, the old writer gets 1 through intact, and the new writer 3.
END

diff - errors <<'END'
makefile.json: blocks[1].text, line 2, character 1: a tab would turn into spaces
END

test ! -e help/makefile.help
diff - help/hours.help <<'END'
= Opening hours

You can reach the support desk by phone on every working day, from
09:00 - 17:00, or write to us at any time.
END

diff - help/templates.help <<'END'
= Templates

1. Create [b:sub]folders, each with an [=__init__.py.=]
   * Stamp them with {{echo `date`}}.
2. Add a raw field:

       {{{
         name
       }}}
END
