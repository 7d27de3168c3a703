# Notes

## Open questions
SPEC.md leaves these open. Each has the answer that the game takes for now.

- **What does a row of manholes do?** Two side by side take two marchers on one step. A row of three
  also takes two: the marcher who is then last stands on the third, which stays open, and marches off
  unharmed. One to a step, or all three, would be tidier, but towns are rehearsed under these rules.
  Those would change 425 and 72 of the 600 towns of seeds 0 to 99. None of the 6,000 towns of seeds
  0 to 999 has a row of three.
- **Is a town too easy if making for the nearest piece can finish it?** The director tries that once,
  and deals another town if it works. But where two pieces or two ways are equally near, he tries
  only one. So 55 of those 6,000 towns can be finished by choosing the other, such as reel 1 of town
  142. Refusing them would change what those seeds give.
- **Does a gag take somebody who is already standing on it?** Not if they come to be the middle or
  the last marcher because of an about-face or a newcomer. So NOON can bump into an S while it's
  crossing a plank, and march on as SNOON with nobody struck.
- **Is a word that's made of keys a mistake?** No: `new` marches north, east and west, and `menu`
  ends with an undo. Refusing them would mean refusing `nne`, or keeping a list of words.
- **When is a town finished?** When the leader is back on the bandstand's site with every piece, so
  that the last dead end has to be backed out of too.
- **Which marcher sets off a gag?** The one that it acts on: the first at a door, the middle one at
  a plank, the last at a manhole.
- **What is the middle of an even parade?** It has none, so the plank misses.
- **What happens when the parade meets the policeman head on?** It marches over him. If he blocked
  the way, he would cork every dead end.

## Rules that must always hold
1. I can about-face exactly when my letters read the same both ways, real word or not, and there
   is no other way to back up.
2. Every seeded town can be finished, and a seed always gives the same town. I set out as NOON,
   and each piece is up a different dead end.
3. Nothing moves until I do. A refused move, a typing mistake or a look at the map changes nothing.
4. Undo puts everything back exactly as it was.
5. Each accident does just what it says to my letters, and the parade stays in one piece.
6. The finale replays the route that I really took, all of it, two moves to a frame.

## Other rules that a player would notice
- A bystander takes the lead from where they stand, so nobody else moves on that step.
- Gags go off only on a marching step, and all of them spare a lone marcher.
- A step sets off the leader's gag first, then the plank, and then the manhole.
- After a plank strikes, those behind close ranks. If a plank or a manhole has shortened the parade,
  and whoever is now last is on a manhole, they fall in too. That happens once in a step, after both
  have struck.
- The policeman starts three steps behind, and waits behind a bystander or a marcher. Once the
  parade has marched over him and passed, he sits out three moves. If he joins and is then lost to
  a gag, he doesn't come back.
- A line with a typing mistake is refused whole. A refused move drops the rest of its line, and so
  does finishing the town.
- A stride stops at a junction or a dead end, before a bystander or a gag, and after an accident.
- Each reel starts again as NOON. `next`, `reel` and `town` work at any time and discard the film,
  except for `next` in the last reel. Nothing is saved between sittings.
- Once a detour is undone, the prompter forgets the route that he worked out for it.
- The finale leaves out moves that were undone. It pauses between pictures only on a terminal.
  A caption names every accident, even if that takes it past the edge of the film.
