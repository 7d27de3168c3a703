// An arrival home, and which of two is the better.
import ./scene { Move }

pub data Finish { route: List<Move>, is_prompted: Bool }

// A tie goes to the finish that came first.
pub fn Finish.beats(self, earlier: Finish) -> Bool {
  (@route.size, @is_prompted) < (earlier.route.size, earlier.is_prompted)
}

// A best is never lost, and only gives way to one that's shorter, or as short and newly unprompted.
pub spec fn is_same_or_better(now: Finish?, was: Finish?) -> Bool {
  earlier = was else return true
  later = now else return false
  later == earlier
    or later.route.size < earlier.route.size
    or (later.route.size == earlier.route.size and earlier.is_prompted and not later.is_prompted)
}
