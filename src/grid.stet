// Places and directions on the map. North is up, so y grows toward the south.

pub data Spot { x: Int, y: Int }

pub table Direction | dx: Int | dy: Int {
  north             | 0       | -1
  east              | 1       | 0
  south             | 0       | 1
  west              | -1      | 0
}

pub fn Spot.step(self, direction: Direction) -> Spot {
  claim touches(self, result) and is_one_step(self, direction, result)

  Spot { x: @x + direction.dx, y: @y + direction.dy }
}

pub spec fn is_one_step(from: Spot, direction: Direction, to: Spot) -> Bool {
  match direction {
    :north => to.x == from.x and to.y == from.y - 1
    :east => to.x == from.x + 1 and to.y == from.y
    :south => to.x == from.x and to.y == from.y + 1
    :west => to.x == from.x - 1 and to.y == from.y
  }
}

// Two spots touch if they share a side.
pub spec fn touches(a: Spot, b: Spot) -> Bool { (a.x - b.x).abs() + (a.y - b.y).abs() == 1 }

// Returns none unless one step leads there.
pub fn Spot.direction_to(self, other: Spot) -> Direction? {
  claim (result is not none) == touches(self, other)
  claim if result is some(direction) { @step(direction) == other }

  for direction in Direction.all {
    if @step(direction) == other { return direction }
  }

  none
}

expect Spot { x: 1, y: 1 }.step(:north) == Spot { x: 1, y: 0 }
expect Spot { x: 1, y: 1 }.direction_to(Spot { x: 0, y: 1 }) == :west
expect Spot { x: 1, y: 1 }.direction_to(Spot { x: 2, y: 2 }) is none
