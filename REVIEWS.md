# Reviews

## 2027-01-06, after `save` was added (6a7d653)

### What I tried, on the built program
- About 55,000 random lines in all six reels, against a separate model of the rules: moves, strides,
  undos, hints followed home, travel, `scores`, `replay` and `save`, with 960 finishes and 1,900
  kills and resumes. Every map, finale picture and best agreed. The slowest hint took 6 s.
- Towns 0 to 2,999 in every reel: no crash, no two alike, and none took over 0.6 s to make.
- Saves cut short at every byte, or with any one byte changed. Links, odd and 255-byte names, a
  deleted folder, a file size limit, failed syncs, 200 kills at random times, and four sittings that
  type `save` at once. A save removed, moved over and copied over while in use.
- The largest town numbers, odd counts and text, a line of 3,000,000 moves, closed standard
  streams, and the game piped into itself.
- Not tried: a read-only save, since I ran as root, and the finale's pauses on a terminal.

### Bugs
**1. A file that's copied over the save during a sitting is destroyed, with no warning.**

    echo 'w 2s 10e 2n 2e 2n f 4s f 2w 2s 2w 2n 3w' | tmp/main --town 182 --save old.sav
    { echo save; sleep 1; cp old.sav parade.sav; echo m; } | tmp/main --town 5
    echo scores | tmp/main --save parade.sav --town 182

- Right answer: `m` ends the second sitting with 2, and the third says
  `Reel 1: best 36 moves; home`. NOTES.md says that if FILE is "replaced during a sitting, the next
  write fails, and leaves whatever is there alone". With `mv` in place of `cp`, that's what happens.
- What it did: it played `m`, wrote over the restored save, and exited with 0. The third sitting says
  `Reel 1: no finish; at move 0`. It's the same with `--save`, and with a file that isn't a save, as
  after `echo 'my notes' > parade.sav`. Whatever has no other copy is lost.

**2. Minor: `--save` hangs on the game's own output pipe.**

    echo e | tmp/main --town 1927 --save /dev/stdout | cat

- Right answer: name the file and exit with 2, as README.md says for what isn't a save, and as it
  does for a named pipe or `/dev/stdin`.
- What it did: it printed nothing, and was still waiting when I killed it after ten minutes.

### For the owner to decide
- **`save` usually won't replace an earlier save that has been played in,** though the ticket says
  "in place of any earlier save". Type `4e 4n` and `save` in town 1927, and quit. Start town 5, and
  `save` says "it has films or bests that would be lost, so move it aside first". So a returning
  player who forgets `--save` needs a second terminal. This is the open question in NOTES.md.
- **Once the save has been removed, the sitting can't be saved.** Type `4e` and `save`, remove
  parade.sav, and type `save` again. It says "This sitting is already being saved.", and `quit` exits
  with 0 and no save. A move instead ends the sitting with 2. Either way, all its films and bests
  are gone. The ticket and NOTES.md allow this, but `save` could warn, or write the file again.
- **The prompter can say "no way out" when there is one,** as README.md warns, and in the same words
  as when there's really none. In town 1878, reel 6, `2w 6s 2e 2s 4w f` and `hint` gets "Crank back
  with: 11u". Yet `2e 2n 2w 2n 14e` and then his own hints get home. It was rare: I found one such
  place in twelve minutes of random play in reels 5 and 6.

## 2027-01-06, a second look, where the first didn't (d14b9d7)

### What I tried, on the built program
- About 2,300 lost positions in all six reels, each from a sound route that then wanders off. I asked
  for two hints, and looked for the fewest undos after which a fresh sitting's hint shows a way on.
- A real terminal: the finale's and `replay`'s pauses, typing ahead, arrow keys, Ctrl-C, Ctrl-D, a
  hangup, and stopping and continuing. No move or best was lost from the save.
- File modes, with root's override dropped: a read-only or unreadable save, one made read-only during
  a sitting, and a read-only or unlistable folder. Also a hard link, a renamed current folder, 3,000
  writes with only 40 open files allowed, and a full standard output.
- 37,150 more towns: 3,000 to about 8,700, -200 to 199, and some near large powers of two, in every
  reel. No crash, no two alike, and each showed its pieces, site and policeman within 80 columns.
- Odd options, CRLF, tabs, NUL and non-ASCII spaces. The owner's 16 cases match exactly.

The first review's bugs and questions still stand, since no code has changed.

### Bugs
**1. `hint` can tell me to undo nearly the whole film, when a few moves would do.**

    R='6e n f 5w 2s 4e 4s 6e f 4w 4n 8w 2s 2e'
    printf '%s\n' "$R" hint | tmp/main --town 1007
    printf '%s\n' "$R" 8u hint | tmp/main --town 1007

- Right answer: about `8u`. README.md says that `hint` tells "how far to undo". After `8u`, the
  prompter himself finds a way on, and his hints get home in 83 moves.
- What it did: at move 50, it said "Crank back with: 44u", which gives up both pieces. Nothing warns
  that less would do, there's no redo, and the save is rewritten at once, so those moves are lost.
- In 74 of the 2,300 positions, he asked for at least 50 undos too many. It isn't README.md's warning
  about giving up after a second in a big town, since this is reel 1 and he answers at once.
- The worst was in town 24, reel 6, after the 350 moves below. He asks for 348 undos and all four
  pieces, though `8u 2e` gets home.

      8w 2n 2w 2n 2w f s 2e 2s 15e f 4w 2s 10w f 6e 2n 5w f 3e f 2n 6e 2n 2e 2n 6e 4s 2e f 2n 6w
      2s 2w 2s 6w 2s 6w 2n 2w 2s 4w 2n f 2e 2n 2e 2s 8e 2s 2w f n 2w 2n 2e 4n 4w 2n w f 2e 4s 6e
      2s 8w 2n 2e 4n 4w 4s 2w f 2n 4w 2s 2e f n 4e 2n 4w f e 2s 4w 2s 2e f n 4e 4s 2w f 3n 4e 4s
      2e 4n 2e 2n f w 4s 2w 4n 4w 2n 4w f e 6s 2w f 3n 4e 4s 2w 2s 4e 2s 6e

**2. Minor: asking for the same hint twice gives two different counts to undo.**

    printf '%s\n' '2e f w 2s 3e f 2n 4e 2n 6e f 4w 2s 2e 2s 8w 2n' hint hint | tmp/main --town 4627

- Right answer: `2u` both times, since nothing has moved, and the hints get home from there.
- What it did: it said "Crank back with: 14u", and then "Crank back with: 2u". A player who obeys the
  first takes back 12 good moves. The two counts differed in 386 of the 2,300 positions, by up to 67.

### For the owner to decide
- **A failed `save` can print a second line.** With a writable parade.sav that it may replace, in a
  read-only folder, it prints `Not saved in parade.sav: access is denied`. Standard error also gets
  "A save was denied, because the file's folder isn't writable. … (said once an hour)". The ticket
  asks for one line on standard output, so it's allowed, but a player on a terminal sees both.
