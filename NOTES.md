# Notes

## Rules that must always hold
1. I can about-face exactly when my letters read the same both ways, real word or not, and there
   is no other way to back up.
2. Every seeded town can be finished, and a seed always gives the same town. I set out as NOON,
   and each piece is up a different dead end.
3. Nothing moves until I do. A refused move, a typing mistake or a look at the map changes nothing.
4. Undo puts everything back exactly as it was.
5. Each accident does just what it says to my letters, and the parade stays in one piece.
6. The finale replays the route that I really took, all of it, two moves to a frame.
7. Leaving a reel or the game and coming back gives me exactly the film that I left, with undo back
   to its first frame. Nothing that I do in one reel changes another.
8. A best is a route that really got me home. It's never lost, and never gets worse.
9. My save is never left half written, and a file that's refused is never changed.
10. Once `save` has said that I'm saved, or already being saved, I can quit or kill the game at any
    moment, and resume where I was.
11. Typing `save` never moves the parade, and never ends my sitting.
12. The game never writes over what something else put in my save during the sitting, unless I type
    `save` and its usual rules allow that.
13. A hint never takes back a move that I could keep, unless the prompter gave up searching. After I
    undo what he asks, his hints get me home.
14. When trouble with my save ends the sitting, the message names the file that the sitting was last
    saved in, or the one that it couldn't start with.

## Other rules that a player would notice
- A town is finished when the leader is back on the site with every piece.
- A gag is set off by the marcher that it acts on. It spares one who is already standing on it, and
  becomes the middle or the last by an about-face or a newcomer. An even parade has no middle.
- Two manholes side by side take two marchers on one step. A row of three also takes two.
- The parade marches over a policeman whom it meets head on.
- A town isn't dealt if making for the nearest piece finishes it. Only one side of a tie is tried.
- A word that's made of keys is moves, so `new` marches north, east and west.
- A bystander takes the lead from where they stand, so nobody else moves on that step.
- Gags go off only on a marching step, and all of them spare a lone marcher.
- A step sets off the leader's gag first, then the plank, and then the manhole.
- After a plank strikes, those behind close ranks. If a plank or a manhole has shortened the parade,
  and whoever is now last is on a manhole, they fall in too. That happens once in a step, after both
  have struck.
- The policeman starts three steps behind, and waits behind a bystander or a marcher. Once the
  parade has marched over him and passed, he sits out three moves. If he joins and is then lost to
  a gag, he doesn't come back.
- A line with a typing mistake is refused whole. A refused move drops the rest of its line, and so
  does finishing the town.
- A stride stops at a junction or a dead end, before a bystander or a gag, and after an accident.
- Each reel of each town has its own film, which starts as NOON. `next`, `reel` and `town` work at
  any time, except for `next` in the last reel, and show that film as it was left, with no finale.
  The prompter's route is kept with it.
- Each arrival home is a finish. The best has the fewest moves, then is unprompted, then is the
  earliest. A `hint` anywhere but at home marks the film as prompted until its next `restart`.
- A count of moves has commas, as in `1,200 moves`. A position has none, as in `at move 1200`.
- Only `--save FILE` and `save` read or write anything, and FILE is up to date before anything is
  printed. If it's unreadable, read-only, empty, damaged, not a save or in use, or a write fails,
  the game exits with 2. `save` gives the same reason instead, and play goes on unsaved. Once it has
  said `Saved`, `parade.sav` is FILE, so a later write that fails does end the sitting.
- `save` replaces an earlier save only if nothing is lost: in each of its reels, this sitting's film
  starts with all of its moves, and this sitting has the same best or one that beats it. A tie by
  another route doesn't count. A prompted mark and the prompter's route are no loss, as in `restart`.
  Otherwise it refuses. It never merges the two.
- A `save` that fails at the last step may leave its whole file in place. Until one works, that
  sitting's `save` may replace it, whatever has been undone since.
- When `save` fails in a read-only folder, standard error may get an extra line.
- To `save`, a sitting's file that has become read-only or unreadable has changed, since it couldn't
  be resumed.
- A save that won't fit in memory is refused as too large.
- A saved reel is checked against the rules when it's visited, or listed by `scores`. Until then,
  a bad one is carried along as it is, and the other reels can be played.
- If FILE is a link, the file that it leads to is the save. One that leads to or into a missing
  folder is refused with `no such file or folder`.
- Once a detour is undone, the prompter forgets the route that he worked out for it.
- The finale leaves out moves that were undone. It pauses between pictures only on a terminal.
  A caption names every accident, even if that takes it past the edge of the film.
