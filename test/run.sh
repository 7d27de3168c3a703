#!/bin/sh
set -e
# Plays the built program, $PROGRAM, in an empty folder.

# Every reel can be played to its finale by typing what the prompter says.
for reel in 1 2 3 4 5 6; do
  echo hint > typed
  for turn in $(seq 100); do
    "$PROGRAM" --town 1927 --reel "$reel" < typed > shown
    if grep -q 'is home' shown; then break; fi
    tail -n 1 shown | sed 's/.*: //' >> typed
    echo hint >> typed
  done
  grep -q 'AT DOUBLE SPEED' shown || { echo "reel $reel wasn't finished in $turn hints"; exit 1; }

  # The same town and the same typing give the same film.
  "$PROGRAM" --town 1927 --reel "$reel" < typed | cmp - shown
done

# A film of 99,000 moves cranks all the way back.
"$PROGRAM" --town 1 --reel 6 < /dev/null | tail -n 14 > opening
{ seq 1000 | sed 's/.*/99m/' | tr '\n' ' '; echo; seq 1000 | sed 's/.*/99u/' | tr '\n' ' '; } > typed
"$PROGRAM" --town 1 --reel 6 < typed > shown
grep -q '^Move 99000\.' shown
tail -n 14 shown | cmp - opening
