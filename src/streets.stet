// The part of a town that never changes: where its alleys run, and where the bandstand stood.
import ./grid { Direction, Spot }

pub data Streets { width: Size, height: Size, open: Set<Spot>, site: Spot }

pub fn Streets.is_open(self, spot: Spot) -> Bool { @open.has(spot) }

pub fn Streets.exits(self, spot: Spot) -> List<Direction> {
  Direction.all.filter(direction => @is_open(spot.step(direction)))
}

pub fn Streets.is_dead_end(self, spot: Spot) -> Bool { @is_open(spot) and @exits(spot).size == 1 }
pub fn Streets.is_junction(self, spot: Spot) -> Bool { @is_open(spot) and @exits(spot).size > 2 }
