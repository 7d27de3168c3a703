#!/bin/sh
set -e
# Tries the built program's saves, $PROGRAM --save, on a real disk.
. "$(dirname "$0")/helpers.sh"

# Waits until the sitting that's writing to `shown` has printed a line that starts with $1.
await() {
  for _ in $(seq 600); do
    if grep -qs "^$1" shown; then return; fi
    sleep 0.1
  done
  exit 1
}

# A film of 99,000 moves cranks all the way back in a later sitting, by a line with no newline.
"$PROGRAM" --town 1 --reel 6 < /dev/null | tail -n 14 > opening
long_line m | "$PROGRAM" --save long --town 1 --reel 6 > /dev/null
long_line u | tr -d '\n' | "$PROGRAM" --save long > shown
grep -q '^Move 99000\.' shown
tail -n 14 shown | cmp - opening

# Sittings race for a new file. Each is either refused at once, or has all its moves saved.
seq 20 | sed 's/.*/m/' > typed
for round in $(seq 10); do
  for town in 1 2 3 4; do
    { echo town 0; cat typed; } | "$PROGRAM" --save "race$round" --town $town > shown$town 2> /dev/null &
  done
  wait
  played=$(grep -l REEL shown? | wc -l)
  [ "$played" -gt 0 ]
  "$PROGRAM" --save "race$round" < /dev/null | tail -n 1 | grep -q "^Move $((20 * played))\."
done

# What isn't a file is refused, without waiting or reading it all.
mkfifo pipe
for file in pipe . /dev/zero; do
  code=0
  "$PROGRAM" --save $file < /dev/null > shown 2> error || code=$?
  [ $code = 2 ]
  [ ! -s shown ]
  grep -qF "parade: $file: " error
done

# The same film is saved halfway through a sitting, and then replaced by one that goes further.
for moves in 99000 99001; do
  { long_line m; [ $moves = 99000 ] || echo m; echo save; } \
    | "$PROGRAM" --town 1 --reel 6 | tail -n 1 | grep -q '^Saved\.'
  "$PROGRAM" --save parade.sav < /dev/null | tail -n 1 | grep -q "^Move $moves\."
done
rm parade.sav

# A parade.sav that isn't a file doesn't hold up the sitting, or end it.
for make in mkfifo mkdir 'ln -s /dev/zero' 'ln -s parade.sav'; do
  $make parade.sav
  printf 'save\nm\n' | "$PROGRAM" --town 1 > shown
  grep -q '^Not saved in parade.sav: ' shown
  grep -q '^Move 1\.' shown
  rm -d parade.sav
done

# A parade.sav that starts like a save, but won't fit in memory, doesn't end the sitting.
"$PROGRAM" --save parade.sav < /dev/null > /dev/null
truncate -s 1G parade.sav
printf 'save\nm\n' | STET_MEMORY=200M "$PROGRAM" --town 1 > shown
grep -qx "Not saved in parade.sav: it's too large" shown
grep -q '^Move 1\.' shown
rm parade.sav

# A save may be touched and read during a sitting, but one that's copied over it is left alone.
echo w | "$PROGRAM" --town 182 --save old.sav > /dev/null
rm shown
code=0
{
  echo save; await Saved; touch parade.sav; cat parade.sav > /dev/null
  echo m; await 'Move 1\.'; cp old.sav parade.sav
  echo m
} | "$PROGRAM" --town 5 > shown 2> error || code=$?
[ $code = 2 ]
grep -qx 'parade: parade.sav: it has changed since it was read' error
cmp old.sav parade.sav
rm parade.sav

# Once its file has been removed, a sitting can be saved again.
rm shown
{ printf '4e\nsave\n'; await Saved; rm parade.sav; echo save; } | "$PROGRAM" --town 1927 > shown
[ "$(grep -c '^Saved\.' shown)" = 2 ]
"$PROGRAM" --save parade.sav < /dev/null | tail -n 1 | grep -q '^Move 4\.'
rm parade.sav

# Once save has moved a sitting to parade.sav, a write that's too large names parade.sav.
rm shown
code=0
{
  echo 4e; await 'Move 4\.'; rm other.sav
  echo save; long_line m
} | (ulimit -f 64; "$PROGRAM" --town 1927 --save other.sav) > shown 2> error || code=$?
[ $code = 2 ]
echo "parade: parade.sav: it's too large" | diff - error
"$PROGRAM" --save parade.sav < /dev/null | tail -n 1 | grep -q '^Move 4\.'
rm parade.sav
