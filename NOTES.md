# Notes

## Rules that must always hold
1. I can about-face exactly when my letters read the same both ways, real word or not, and there
   is no other way to back up.
2. Every seeded town can be finished, and a seed always gives the same town. I set out as NOON,
   and each piece is up a different dead end.
3. Nothing moves until I do. A refused move, a typing mistake or a look at the map changes nothing.
4. Undo puts everything back exactly as it was.
5. Each accident does just what it says to my letters, and the parade stays in one piece.
6. The finale replays the route that I really took, all of it, two moves to a frame.
7. Leaving a reel or the game and coming back gives me exactly the film that I left, with undo back
   to its first frame. Nothing that I do in one reel changes another.
8. A best is a route that really got me home. It's never lost, and never gets worse.
9. The game never harms a file. It never leaves my save half written, or changes a file that it
   refuses. Nor does it write over what something else put in my save during the sitting, unless I
   type `save` and its usual rules allow that.
10. Typing `save` never moves the parade, and never ends my sitting. Once it has said that I'm
    saved, or already being saved, I can quit or kill the game at any moment, and resume where I was.
11. When trouble with my save ends the sitting, the message names the file that the sitting was last
    saved in, or the one that it couldn't start with.
12. A hint never takes back a move that I could keep, unless the prompter gave up searching. After I
    undo what he asks, his hints get me home.

## Other rules that a player would notice

### The town
- A town isn't dealt if making for the nearest piece finishes it. Only one side of a tie is tried.
- A bystander takes the lead from where they stand, so nobody else moves on that step.
- A gag goes off only on a marching step, when the marcher that it acts on steps onto it. So it
  spares one who is already standing on it, and becomes the middle or the last by an about-face or
  a newcomer. Every gag spares a lone marcher.
- A step sets off the leader's gag first, then the plank, and then the manhole. After a plank
  strikes, those behind close ranks.
- If a plank or a manhole has shortened the parade, and whoever is now last is on a manhole, they
  fall in too. That happens once in a step, after both have struck. So two manholes side by side
  take two marchers on one step, and a row of three also takes two.
- The policeman starts three steps behind. On each move he walks one step toward the last marcher,
  by a shortest way, and waits behind a bystander or a marcher. The parade marches over him if it
  meets him head on, and once it has passed, he sits out three moves. If he joins and is then lost
  to a gag, he doesn't come back.

### Typing, and what's shown
- A word that's made of keys is moves, so `new` marches north, east and west.
- A stride stops at a junction or a dead end, before a bystander or a gag, and after an accident.
- `next`, `reel` and `town` work whether or not the parade is home, and never show a finale.
- The route that the prompter has worked out is kept with its film. Once the detour that it was for
  is undone, he forgets it.
- A count of moves has commas, as in `1,200 moves`. A position has none, as in `at move 1200`.
- The finale leaves out moves that were undone. It pauses between pictures only on a terminal.
  A caption names every accident, even if that takes it past the edge of the film.

### Saves
- When `save` asks whether an earlier save would lose anything, a best that only ties it by another
  route is a loss. A prompted mark and the prompter's route are no loss, as in `restart`. It never
  merges the two saves.
- For a file that `--save` would refuse, `save` gives the same reason. When it fails in a read-only
  folder, standard error may get an extra line.
- A `save` that fails at the last step may leave its whole file in place. Until one works, that
  sitting's `save` may replace it, whatever has been undone since.
- To `save`, a sitting's file that has become read-only or unreadable has changed, since it couldn't
  be resumed.
- A save that won't fit in memory is refused as too large.
- Until a saved reel that breaks the rules is visited or listed, it's carried along as it is, and
  the other reels can be played.
- If FILE is a link, the file that it leads to is the save. One that leads to or into a missing
  folder is refused with `no such file or folder`.
