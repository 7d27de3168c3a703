import ./sketch { moves_of, sketch }

fn play_those_allowed(edit film: Film, moves: [Move]) {
  for move in moves {
    _ = film.play(move) catch _ { continue }
  }
}

test "hints that were asked during a detour are forgotten once it's undone" (
  kept: List<Move>,
  detour: List<List<Move>>,
) {
  town = sketch(
    "NOON",
    """
      ############
      #.&4321..$##
      #.#####.####
      #!......o%_#
      ############
      """,
  )

  solution = moves_of("eeefwwww")
  expect finishes(town.streets, town.scene, solution)
  var film = Film(town.streets, town.scene)
  var asked = Prompter(solution)
  var unasked = Prompter(solution)
  play_those_allowed(edit film, kept)
  if film.is_finished() { return }

  start = film.frames.size
  for moves in detour {
    play_those_allowed(edit film, moves)
    if film.is_finished() { break }

    // A hint to undo more than the detour is about the moves that are kept, so it isn't asked.
    var trial = copy asked
    if trial.hint(film) is :undo(count) and count > film.frames.size - start { continue }
    asked = trial
  }

  while film.frames.size > start { _ = film.undo() }
  expect asked.hint(film) == unasked.hint(film)
}

// The slow model: it tries every move from every scene, and takes no two scenes to be alike.
fn can_be_finished(streets: Streets, from: Scene) -> Bool {
  var waiting: List<Scene> = [from], seen = Set<(Text, List<Spot>, List<Spot>, Policeman?)>()
  while waiting.pop() is some(scene) {
    if scene.is_finished(streets) { return true }
    for move in moves_of("neswfm") {
      var next = copy scene
      _ = next.play(streets, move) catch _ { continue }
      whole = (next.parade.word(), copy next.parade.spots, next.props.keys(), next.policeman)
      if not seen.has(whole) { waiting.push(next) }
      seen.add(whole)
    }
  }

  false
}

table Stretch | mark: Str {
  empty       | "."
  manhole     | "_"
  door        | "%"
  plank       | "="
  peel        | "~"
  pie         | "@"
  an_n        | "n"
  a_p         | "p"
}

type Lag = Int where 0 <= it <= 6

test "in a town that's too small to try his patience, he finds a way out if there is one" (
  lag: Lag,
  alley: [Stretch; 3],
  moves: List<Move>,
) {
  props = alley.map(stretch => stretch.mark).join("")
  town = sketch("NOON", "#&!{".".repeat(lag)}4321{props}...$#")
  var film = Film(town.streets, town.scene)
  play_those_allowed(edit film, moves)
  expect (find_route(film.streets, film.now) is not none) == can_be_finished(film.streets, film.now)
}
