// The reels of one town that have been made so far. `scores` needs all six, and would take a third
// of a second to make them again each time.
import ./director
import ./district { District }
import ./shelf { Place }
import ./town { Town }

pub type Backlot { seed: Int, towns: Map<District, Town> }
  claim every district, town in @towns { identical(town, director.make_town(@seed, district)) }

pub fn Backlot.new() -> Backlot { Backlot { seed: 0, towns: Map() } }

pub fn Backlot.town_at(edit self, place: Place) -> Town {
  claim identical(result, director.make_town(place.seed, place.district))

  if place.seed != @seed { self = Backlot { seed: place.seed, towns: Map() } }
  if @towns.get(place.district) is some(town) { return town }
  town = director.make_town(place.seed, place.district)
  @towns[place.district] = town
  town
}

test "a town is the same whatever was asked for before it" {
  var backlot = Backlot()
  for (seed, district) in [(0, District.mews), (0, :hotel_row), (0, :mews), (1, :mews)] {
    expect backlot.town_at(Place { seed, district }) == director.make_town(seed, district)
  }
}
