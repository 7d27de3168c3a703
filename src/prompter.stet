// Gives hints. The prompter always holds a script, which is a whole route that finishes the town,
// and rewrites it when the player goes another way. If they undo the moves that a rewrite was made
// for, he goes back to the town's own solution.
import ./film { Film }
import ./scene { Move, Scene }
import ./search { WayOut, last_way_out, usual_patience }
import ./streets { Streets }

pub type Hint = play(List<Move>) | undo(Size)

pub type Prompter { solution: List<Move>, pub readonly rewrite: Rewrite? }

// A script that isn't the town's own. Its first `borrowed` moves are the player's, which he doesn't
// recommend. It's kept with its film, since a new search on each return might choose another way
// each time, and lead the player in circles.
pub data Rewrite { script: List<Move>, borrowed: Size }

pub fn Prompter.new(take solution: List<Move>, take rewrite: Rewrite? = none) -> Prompter {
  Prompter { solution, rewrite }
}

fn Prompter.script(self) -> [Move] {
  if @rewrite is some(rewrite) { rewrite.script } else { @solution }
}

// The next few moves or, if he finds no way on, how many to undo to reach the last scene with one.
pub fn Prompter.hint(edit self, film: Film, patience: Size = usual_patience) -> Hint {
  route = film.route()
  if @rewrite is some(Rewrite { script, borrowed }) and not route.starts_with(script[..borrowed]) {
    @rewrite = none
  }

  if last_way_out(film, moves_agreed(route, @script()), patience) is some(WayOut { moment, rest }) {
    @rewrite = Rewrite { script: route[..moment] + rest, borrowed: moment }
  }

  agreed = moves_agreed(route, @script())
  if agreed < route.size { return :undo(route.size - agreed) }
  :play(next_bit(film.streets, film.now, @script()[agreed..]))
}

// How many moves the route makes before it leaves the script.
fn moves_agreed(route: [Move], script: [Move]) -> Size {
  var agreed = 0
  while agreed < route.size and script.get(agreed) == route[agreed] { agreed += 1 }
  agreed
}

// The moves as far as the next accident or about-face, so as not to give everything away.
fn next_bit(streets: Streets, from: Scene, route: [Move]) -> List<Move> {
  var scene = copy from
  for i, move in route {
    events = scene.play(streets, move) catch _ { panic("the script is a legal route") }
    if move is :about_face or events.any(event => event.is_accident()) { return copy route[..=i] }
  }

  copy route
}
