// The film has a reel for each district.
import ./layout { Corners }
import ./props { Gag }
import ./scene { Incident }

// An errand is a trip up an empty dead end, just to come out spelling something else.
pub table District | title: Str           | columns: Corners | rows: Corners | pieces: Size | errands: Size {
  mews             | "Manhole Mews"       | 9                | 5             | 2            | 0
  hotel_row        | "Hotel Row"          | 11               | 5             | 3            | 0
  wharf            | "Carpenters' Wharf"  | 12               | 6             | 3            | 0
  precinct         | "The Ninth Precinct" | 13               | 6             | 3            | 1
  market           | "Banana Market"      | 14               | 6             | 4            | 0
  bakery           | "Custard Heights"    | 16               | 6             | 4            | 1
}

pub type Reel = Int where 1 <= it <= District.all.size

pub fn District.reel(self) -> Reel { Int(self) + 1 }

// Returns none for the last reel.
pub fn District.next(self) -> District? { District.all.get(Int(self) + 1) }

pub fn District.is_last(self) -> Bool { @next() is none }

pub fn District.gags(self) -> List<Gag> {
  match self {
    :mews | :hotel_row => [:manhole, :door]
    :wharf | :precinct => [:manhole, :door, :plank]
    :market => [:manhole, :door, :plank, :peel]
    :bakery => [:manhole, :door, :plank, :peel, :pie]
  }
}

// The accident that the district is known for. Its towns are all rehearsed with one.
pub fn District.star_turn(self) -> Incident {
  match self {
    :mews => :struck(:manhole)
    :hotel_row => :struck(:door)
    :wharf => :struck(:plank)
    :precinct => :policeman_joined
    :market => :struck(:peel)
    :bakery => :struck(:pie)
  }
}

pub fn District.motto(self) -> Str {
  match self {
    :mews => "Where the rents are low, and some tenants lower."
    :hotel_row => "Where one good turn undoes another."
    :wharf => "Where it pays to keep your head down."
    :precinct => "Where the Law is always right behind you."
    :market => "Where the first shall be last."
    :bakery => "Where everybody gets their just desserts."
  }
}
