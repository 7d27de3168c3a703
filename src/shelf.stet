// Where films wait while another is showing. A seed always gives the same town, so a film is put
// away as just its moves, and is made again by playing them.
import ./district { District }
import ./film { Film, film_of }
import ./finish { Finish }
import ./prompter { Rewrite }
import ./scene { Move }
import ./town { Town }

// One reel of one town.
pub data Place { seed: Int, district: District }

// All that's kept of one reel. A reel that has never been played has an empty can.
pub data Can {
  route: List<Move> = [],
  rewrite: Rewrite? = none,
  is_prompted: Bool = false,
  best: Finish? = none,
}

pub data Shelf { cans: Map<Place, Can> = Map() }

pub fn Shelf.can_at(self, place: Place) -> Can { @cans.get(place) else Can {} }

// Returns none if the rules refuse what's in the can.
pub fn Can.develop(self, town: Town) -> Film? { film_of(town.streets, town.opening, @route) }
