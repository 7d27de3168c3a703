// Lays out a town's streets: a ring road, with dead ends winding off it and off each other.
//
// Streets join the corners of a lattice, whose x and y are both odd. That leaves a wall between
// any two alleys, so that none is ever wide enough to turn in.
import random { Rng }
import ./grid { Direction, Spot }
import ./streets { Streets }

// `ring` runs round the ring road in order, starting from the bandstand's site.
pub data Layout { streets: Streets, ring: List<Spot>, dead_ends: List<Spot> }

// A town's size, counted in corners.
pub type Corners = Int where 5 <= it <= 20

type Plot { width: Size, height: Size, open: Set<Spot> }

pub fn lay_out(edit rng: Rng, columns: Corners, rows: Corners) -> Layout {
  var ring = ring_road(edit rng, columns, rows)
  if rng.below(2) == 0 { ring.reverse() }
  start = rng.below(ring.size)
  ring = ring[start..] + ring[..start]

  var plot = Plot { width: 2 * columns + 1, height: 2 * rows + 1, open: Set.of(ring) }

  // Long alleys come first, since they have room for gags. Short ones then fork off anywhere.
  for _ in 0..40 { plot.dig(edit rng, ring, 4, 7) }
  for _ in 0..30 { plot.dig(edit rng, plot.open.keys(), 3, 5) }
  for _ in 0..6 { plot.dig(edit rng, plot.open.keys(), 1, 2) }

  open = plot.open.keys()
  streets = Streets(plot.width, plot.height, open, ring[0])
  Layout { dead_ends: open.filter(spot => streets.is_dead_end(spot)), streets, ring }
}

// A rectangle near the middle, with at least 12 spots.
fn ring_road(edit rng: Rng, columns: Corners, rows: Corners) -> List<Spot> {
  across = rng.between(2, columns / 2)
  down = rng.between(1, 2)
  var at = Spot { x: (columns - across) / 2 * 2 + 1, y: rng.between(1, rows - down - 2) * 2 + 1 }
  var ring = List<Spot>()
  for (direction, length) in [
    (Direction.east, across),
    (Direction.south, down),
    (Direction.west, across),
    (Direction.north, down),
  ] {
    for _ in 0..2 * length {
      ring.push(at)
      at = at.step(direction)
    }
  }

  ring
}

// Tries to dig an alley from one of `starts`. Its length is counted in corners.
fn Plot.dig(edit self, edit rng: Rng, starts: [Spot], shortest: Int, longest: Int) {
  var at = rng.choice(starts.filter(spot => spot.x % 2 == 1 and spot.y % 2 == 1)) else return
  var alley = List<Spot>()
  for _ in 0..rng.between(shortest, longest) {
    ways = Direction.all.filter(way => {
      corner = at.step(way).step(way)
      @is_solid(corner) and not alley.has(corner)
    })

    way = rng.choice(ways) else break
    alley.push(at.step(way))
    at = at.step(way).step(way)
    alley.push(at)
  }

  if alley.size >= 2 * shortest { @open.extend(alley) }
}

fn Plot.is_solid(self, spot: Spot) -> Bool {
  0 < spot.x < @width and 0 < spot.y < @height and not @open.has(spot)
}
