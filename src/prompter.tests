import random
import ./director
import ./grid { Spot }
import ./scene { Policeman }
import ./search { way_out_between }
import ./sketch { moves_of, sketch }
import ./town { finishes }

fn play_those_allowed(edit film: Film, moves: [Move]) {
  for move in moves {
    _ = film.play(move) catch _ { continue }
  }
}

// A way to finish from the film's present scene, if a search of `usual_patience` scenes finds one.
fn way_on(film: Film) -> List<Move>? {
  way_out_between(film, film.frames.size, film.frames.size, 2 * usual_patience)?.rest
}

test "hints that were asked during a detour are forgotten once it's undone" (
  kept: List<Move>,
  detour: List<List<Move>>,
) {
  town = sketch(
    "NOON",
    """
      ############
      #.&4321..$##
      #.#####.####
      #!......o%_#
      ############
      """,
  )

  solution = moves_of("eeefwwww")
  expect finishes(town.streets, town.scene, solution)
  var film = Film(town.streets, town.scene)
  var asked = Prompter(solution)
  var unasked = Prompter(solution)
  play_those_allowed(edit film, kept)
  if film.is_finished() { return }

  start = film.frames.size
  for moves in detour {
    play_those_allowed(edit film, moves)
    if film.is_finished() { break }

    // A hint to undo more than the detour is about the moves that are kept, so it isn't asked.
    var trial = copy asked
    if trial.hint(film) is :undo(count) and count > film.frames.size - start { continue }
    asked = trial
  }

  while film.frames.size > start { _ = film.undo() }
  expect asked.hint(film) == unasked.hint(film)
}

// The slow model: it tries every move from every scene, and takes no two scenes to be alike.
fn can_be_finished(streets: Streets, from: Scene) -> Bool {
  var waiting: List<Scene> = [from], seen = Set<(Text, List<Spot>, List<Spot>, Policeman?)>()
  while waiting.pop() is some(scene) {
    if scene.is_finished(streets) { return true }
    for move in moves_of("neswfm") {
      var next = copy scene
      _ = next.play(streets, move) catch _ { continue }
      whole = (next.parade.word(), copy next.parade.spots, next.props.keys(), next.policeman)
      if not seen.has(whole) { waiting.push(next) }
      seen.add(whole)
    }
  }

  false
}

table Stretch | mark: Str {
  empty       | "."
  manhole     | "_"
  door        | "%"
  plank       | "="
  peel        | "~"
  pie         | "@"
  an_n        | "n"
  a_p         | "p"
}

type Lag = Int where 0 <= it <= 6

test "in a town that's too small to try his patience, he finds a way out if there is one" (
  lag: Lag,
  alley: [Stretch; 3],
  moves: List<Move>,
) {
  props = alley.map(stretch => stretch.mark).join("")
  town = sketch("NOON", "#&!{".".repeat(lag)}4321{props}...$#")
  var film = Film(town.streets, town.scene)
  play_those_allowed(edit film, moves)
  has_way_out = can_be_finished(film.streets, film.now)
  expect (way_on(film) is not none) == has_way_out
  if film.frames.is_empty() { return }
  expect (last_way_out(film, 0, usual_patience)?.moment == film.frames.size) == has_way_out
}

// Does as he says until the parade is home, and returns how many moves he had it undo first. He
// must say the same when he's asked again, and never ask for a second undo.
fn follow_home(take prompter: Prompter, take film: Film, patience: Size = usual_patience) -> Size {
  first = prompter.hint(film, patience)
  expect prompter.hint(film, patience) == first
  undone = if first is :undo(count) { count } else { 0 }
  for _ in 0..undone { expect film.undo() is not none }
  while not film.is_finished() {
    :play(moves) = prompter.hint(film, patience) else panic("he knows a way on from here")
    expect not moves.is_empty()
    for move in moves { _ = film.play(move) }
  }

  undone
}

// Every scene of a film leads to the later ones, so if one undo fewer won't do, nor will any less.
fn expect_fewest_undos(solution: [Move], film: Film) {
  undone = follow_home(Prompter(solution), film)
  if undone == 0 { return }
  expect not can_be_finished(film.streets, film.scene_after(film.frames.size - undone + 1))
}

// Mostly marches, and stops early if it's stuck or home.
fn wander(edit film: Film, seed: Int, moves: Size) {
  var rng = random.new(seed)
  for _ in 0..moves {
    if film.now.is_stuck(film.streets) { return }
    marches = film.now.ways_on(film.streets).map(way => Move.march(way))
    choices = if marches.is_empty() or rng.below(10) == 0 { moves_of("ffm") } else { marches }
    play_those_allowed(edit film, [choices[rng.below(choices.size)]])
  }
}

type Ramble = Int where 0 <= it <= 40

test "in a small town, he asks for the fewest undos that get the parade home" (
  stretches: [Stretch; 3],
  seed: Int,
  moves: Ramble,
) {
  [a, b, c] = stretches.map(stretch => stretch.mark) else panic("there are three")
  town = sketch(
    "NOON",
    """
      ##############
      #!.&4321..{a}.$#
      #.######.#####
      #...{b}.....{c}.s#
      ##############
      """,
  )

  var film = Film(town.streets, town.scene)
  solution = way_on(film) else return
  wander(edit film, seed, moves)
  expect_fewest_undos(solution, film)
}

test "in a real town, he asks for the fewest undos that get the parade home" {
  set_time_limit(120s)
  seed = each(0..30)
  town = director.make_town(seed, :mews)
  var film = Film(town.streets, town.opening)
  play_those_allowed(edit film, town.solution.first_items(seed))
  wander(edit film, seed, 60)
  expect_fewest_undos(town.solution, film)
}

test "however soon he gives up, he stands by his answer, and it gets the parade home" {
  set_time_limit(120s)
  seed = each(0..30)
  town = director.make_town(seed, :mews)
  var film = Film(town.streets, town.opening)
  wander(edit film, seed, 60)
  for patience in [0, 1, 30, 100, 300, 1000, 3000] {
    _ = follow_home(Prompter(town.solution), film, patience)
  }
}
