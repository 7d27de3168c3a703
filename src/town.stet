// A town that's ready to play, and what it takes for one to be fair.
import ./scene { Move, Scene }
import ./streets { Streets }

// `solution` is one way to finish. There are usually others, and shorter ones.
pub data Town { streets: Streets, opening: Scene, solution: List<Move> }

// Whether the rules allow every move of the route, and it ends with the town finished.
pub fn finishes(streets: Streets, from: Scene, route: [Move]) -> Bool {
  var scene = copy from
  for move in route {
    _ = scene.play(streets, move) catch _ { return false }
  }

  scene.is_finished(streets)
}

// A spot holds one prop, so pieces that are each in a dead end are in different ones.
pub fn Town.is_fair(self, pieces: Size) -> Bool {
  @opening.parade.word() == "NOON"
    and @opening.pieces_left() == pieces
    and @opening.props.all((spot, prop) => prop is not :piece(_) or @streets.is_dead_end(spot))
    and finishes(@streets, @opening, @solution)
}

// Whether a player could finish without reading the letters, by making for the nearest piece each
// time, and turning round whenever that's behind.
pub fn Town.is_a_walkover(self) -> Bool {
  var scene = copy @opening, has_just_turned = false
  for _ in 0..2 * @solution.size {
    front = scene.parade.front()
    goal = scene.goals(@streets).min_by(spot => @streets.distance(front, spot) else Int.max_value())
      else panic("there's always a goal")

    ways = scene.ways_on(@streets)
    nearer = ways.first_where(way => @streets.is_nearer(front.step(way), front, goal))
    turns = nearer is none and not has_just_turned and scene.parade.is_palindrome()
    move = if turns {
      Move.about_face
    } else {
      Move.march(nearer else ways.first() else return false)
    }

    _ = scene.play(@streets, move) catch _ { return false }
    if scene.is_finished(@streets) { return true }
    has_just_turned = turns
  }

  false
}
