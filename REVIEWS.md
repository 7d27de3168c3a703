# Reviews

## 2027-01-06, after `save` was added (6a7d653)

### What I tried, on the built program
- About 55,000 random lines in all six reels, against a separate model of the rules: moves, strides,
  undos, hints followed home, travel, `scores`, `replay` and `save`, with 960 finishes and 1,900
  kills and resumes. Every map, finale picture and best agreed. The slowest hint took 6 s.
- Towns 0 to 2,999 in every reel: no crash, no two alike, and none took over 0.6 s to make.
- Saves cut short at every byte, or with any one byte changed. Links, odd and 255-byte names, a
  deleted folder, a file size limit, failed syncs, 200 kills at random times, and four sittings that
  type `save` at once. A save removed, moved over and copied over while in use.
- The largest town numbers, odd counts and text, a line of 3,000,000 moves, closed standard
  streams, and the game piped into itself.
- Not tried: a read-only save, since I ran as root, and the finale's pauses on a terminal.

### Bugs
**1. A file that's copied over the save during a sitting is destroyed, with no warning.**

    echo 'w 2s 10e 2n 2e 2n f 4s f 2w 2s 2w 2n 3w' | tmp/main --town 182 --save old.sav
    { echo save; sleep 1; cp old.sav parade.sav; echo m; } | tmp/main --town 5
    echo scores | tmp/main --save parade.sav --town 182

- Right answer: `m` ends the second sitting with 2, and the third says
  `Reel 1: best 36 moves; home`. NOTES.md says that if FILE is "replaced during a sitting, the next
  write fails, and leaves whatever is there alone". With `mv` in place of `cp`, that's what happens.
- What it did: it played `m`, wrote over the restored save, and exited with 0. The third sitting says
  `Reel 1: no finish; at move 0`. It's the same with `--save`, and with a file that isn't a save, as
  after `echo 'my notes' > parade.sav`. Whatever has no other copy is lost.

**2. Minor: `--save` hangs on the game's own output pipe.**

    echo e | tmp/main --town 1927 --save /dev/stdout | cat

- Right answer: name the file and exit with 2, as README.md says for what isn't a save, and as it
  does for a named pipe or `/dev/stdin`.
- What it did: it printed nothing, and was still waiting when I killed it after ten minutes.

### For the owner to decide
- **`save` usually won't replace an earlier save that has been played in,** though the ticket says
  "in place of any earlier save". Type `4e 4n` and `save` in town 1927, and quit. Start town 5, and
  `save` says "it has films or bests that would be lost, so move it aside first". So a returning
  player who forgets `--save` needs a second terminal. This is the open question in NOTES.md.
- **Once the save has been removed, the sitting can't be saved.** Type `4e` and `save`, remove
  parade.sav, and type `save` again. It says "This sitting is already being saved.", and `quit` exits
  with 0 and no save. A move instead ends the sitting with 2. Either way, all its films and bests
  are gone. The ticket and NOTES.md allow this, but `save` could warn, or write the file again.
- **The prompter can say "no way out" when there is one,** as README.md warns, and in the same words
  as when there's really none. In town 1878, reel 6, `2w 6s 2e 2s 4w f` and `hint` gets "Crank back
  with: 11u". Yet `2e 2n 2w 2n 14e` and then his own hints get home. It was rare: I found one such
  place in twelve minutes of random play in reels 5 and 6.
