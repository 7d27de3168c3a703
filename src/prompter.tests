import ./sketch { moves_of, sketch }

fn play_those_allowed(edit film: Film, moves: [Move]) {
  for move in moves {
    _ = film.play(move) catch _ { continue }
  }
}

test "hints that were asked during a detour are forgotten once it's undone" (
  kept: List<Move>,
  detour: List<List<Move>>,
) {
  town = sketch(
    "NOON",
    """
      ############
      #.&4321..$##
      #.#####.####
      #!......o%_#
      ############
      """,
  )

  solution = moves_of("eeefwwww")
  expect finishes(town.streets, town.scene, solution)
  var film = Film(town.streets, town.scene)
  var asked = Prompter(solution)
  var unasked = Prompter(solution)
  play_those_allowed(edit film, kept)
  if film.is_finished() { return }

  start = film.frames.size
  for moves in detour {
    play_those_allowed(edit film, moves)
    if film.is_finished() { break }

    // A hint to undo more than the detour is about the moves that are kept, so it isn't asked.
    var trial = copy asked
    if trial.hint(film) is :undo(count) and count > film.frames.size - start { continue }
    asked = trial
  }

  while film.frames.size > start { _ = film.undo() }
  expect asked.hint(film) == unasked.hint(film)
}
