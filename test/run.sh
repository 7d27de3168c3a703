#!/bin/sh
set -e
# Runs the built program, $PROGRAM, in an empty folder.

"$PROGRAM" --town 7 < /dev/null > first
"$PROGRAM" --town 7 < /dev/null > second
cmp first second
grep -qF '$$' first
