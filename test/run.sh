#!/bin/sh
set -e
# Plays the built program, $PROGRAM, in an empty folder.
. "$(dirname "$0")/helpers.sh"

# Every reel can be played to its finale by typing what the prompter says.
for reel in 1 2 3 4 5 6; do
  echo hint > typed
  for turn in $(seq 100); do
    "$PROGRAM" --town 1927 --reel "$reel" < typed > shown
    if grep -q 'is home' shown; then break; fi
    tail -n 1 shown | sed 's/.*: //' >> typed
    echo hint >> typed
  done
  grep -q 'AT DOUBLE SPEED' shown || { echo "reel $reel wasn't finished in $turn hints"; exit 1; }

  # The same town and the same typing give the same film.
  "$PROGRAM" --town 1927 --reel "$reel" < typed | cmp - shown
done

# A film of 99,000 moves cranks all the way back.
"$PROGRAM" --town 1 --reel 6 < /dev/null | tail -n 14 > opening
{ long_line m; long_line u; } > typed
"$PROGRAM" --town 1 --reel 6 < typed > shown
grep -q '^Move 99000\.' shown
tail -n 14 shown | cmp - opening

# Marking time for 99,000 moves in a lost town costs no more undos than those moves.
{ echo '6e n f 5w 2s 4e 4s 6e f 4w 4n 8w 2s 2e'; long_line m; echo hint; } > typed
"$PROGRAM" --town 1007 < typed | tail -n 1 | sed 's/.*: //' > undos
cat typed undos | "$PROGRAM" --town 1007 | tail -n 1 | grep -q '^Move 42\.'
