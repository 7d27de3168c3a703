// An arrival home, and which of two is the better.
import ./scene { Move }

pub data Finish { route: List<Move>, is_prompted: Bool }

// A tie goes to the finish that came first.
pub fn Finish.beats(self, earlier: Finish) -> Bool {
  (@route.size, @is_prompted) < (earlier.route.size, earlier.is_prompted)
}
