// A town that's ready to play, and what it takes for one to be fair.
import ./scene { Move, Scene }
import ./streets { Streets }

// `solution` is one way to finish. There are usually others, and shorter ones.
pub data Town { streets: Streets, opening: Scene, solution: List<Move> }

// Whether the rules allow every move of the route, and it ends with the town finished.
pub fn finishes(streets: Streets, from: Scene, route: [Move]) -> Bool {
  var scene = copy from
  for move in route {
    _ = scene.play(streets, move) catch _ { return false }
  }

  scene.is_finished(streets)
}

// A spot holds one prop, so pieces that are each in a dead end are in different ones.
pub fn Town.is_fair(self, pieces: Size) -> Bool {
  @opening.parade.word() == "NOON"
    and @opening.pieces_left() == pieces
    and @opening.props.all((spot, prop) => prop is not :piece(_) or @streets.is_dead_end(spot))
    and finishes(@streets, @opening, @solution)
}
