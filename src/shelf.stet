// Where films wait while another is showing. A seed always gives the same town, so a film is put
// away as just its moves, and is made again by playing them.
import ./district { District }
import ./film { Film, film_of }
import ./finish { Finish, is_same_or_better }
import ./prompter { Rewrite }
import ./scene { Move }
import ./town { Town, finishes }

// One reel of one town.
pub data Place { seed: Int, district: District }

// All that's kept of one reel. A reel that has never been played has an empty can.
pub data Can {
  route: List<Move> = [],
  rewrite: Rewrite? = none,
  is_prompted: Bool = false,
  best: Finish? = none,
}

pub data Shelf { cans: Map<Place, Can> = Map() }

pub fn Shelf.can_at(self, place: Place) -> Can { @cans.get(place) else Can {} }

// The part of a can that's the player's own.
pub spec data Kept { route: [Move], is_prompted: Bool, best: Finish? }

pub spec fn Shelf.kept_at(self, place: Place) -> Kept {
  can = @cans.get(place) else return Kept { route: [], is_prompted: false, best: none }
  Kept { route: can.route, is_prompted: can.is_prompted, best: can.best }
}

// Whether this shelf can take the earlier one's place, with no film or best lost.
pub fn Shelf.covers(self, earlier: Shelf) -> Bool {
  claim result == every place: Place { @kept_at(place).loses_nothing_of(earlier.kept_at(place)) }

  earlier.cans.all((place, can) => @can_at(place).covers(can))
}

fn Can.covers(self, earlier: Can) -> Bool {
  if @route.first_items(earlier.route.size) != earlier.route { return false }
  old_best = earlier.best else return true
  @best is some(best) and (best == old_best or best.beats(old_best))
}

// Undo can still reach the film that there was, and the best is no worse.
pub spec fn Kept.loses_nothing_of(self, was: Kept) -> Bool {
  was.route.size <= @route.size
    and (every i in 0..was.route.size { @route[i] == was.route[i] })
    and is_same_or_better(@best, was.best)
}

// The can at this place holds something that couldn't have been played there.
pub data Unsound { place: Place }

// Returns none if the rules refuse the can's route, or if its best or its script doesn't get home.
pub fn Can.develop(self, town: Town) -> Film? {
  claim if result is some(film) { film.is_of(town.streets, town.opening, @route) }
  claim if result is not none and @best is some(best) {
    finishes(town.streets, town.opening, best.route)
  }

  Town { streets, opening, .. } = town
  if @best is some(best) and not finishes(streets, opening, best.route) { return none }
  if @rewrite is some(Rewrite { script, borrowed }) {
    if borrowed > script.size or not finishes(streets, opening, script) { return none }
  }

  film_of(streets, opening, @route)
}
