import ./sketch { moves_of, sketch }

fn busy_town() -> Film {
  town = sketch(
    "NOON",
    """
      #############
      #!4321o%_=.$#
      ###.##.####.#
      #&..ps......#
      #############
      """,
  )

  Film(town.streets, town.scene)
}

test "undo brings back a bystander, a manhole, a piece and the policeman" {
  var film = busy_town()
  for move in moves_of("eeeeeesswww") { _ = film.play(move) }
  expect film.now.props.size == 4 and film.now.policeman is none

  while film.undo() is not none {}
  expect film == busy_town()
}

type Step = play(Move) | undo

test "after any moves and undos, it's as if only the moves that stand were played" (
  steps: List<Step>,
) {
  var film = busy_town(), standing = List<Move>()
  for step in steps {
    match step {
      :play(move) => {
        _ = film.play(move) catch _ { continue }
        standing.push(move)
      }
      :undo => expect film.undo()?.move == standing.pop()
    }
  }

  var fresh = busy_town()
  for move in standing { _ = fresh.play(move) }
  expect film == fresh and film.route() == standing
}
