// The part of a town that never changes: where its alleys run, and where the bandstand stood.
import ./grid { Direction, Spot }

pub type Streets {
  pub readonly width: Size,
  pub readonly height: Size,
  pub readonly site: Spot,
  // Each open spot has a number. The policeman needs distances on every move of every search, so
  // they're worked out once, and looked up by those numbers.
  open: List<Spot>,
  numbers: List<List<Size?>>,  // by row, and then by column
  distances: List<List<Int?>>,
}

pub fn Streets.new(width: Size, height: Size, open: [Spot], site: Spot) -> Streets {
  var numbers = List.filled(height, List<Size?>.filled(width, none))
  for number, spot in open { numbers[spot.y][spot.x] = number }
  neighbors = open.map(spot => Direction.all.filter_map(way => number_at(numbers, spot.step(way))))
  distances = List.filled_by(open.size, number => distances_from(number, neighbors))
  Streets { width, height, site, open: copy open, numbers, distances }
}

fn number_at(numbers: [List<Size?>], spot: Spot) -> Size? {
  try (try numbers.get(spot.y)).get(spot.x)
}

fn distances_from(start: Size, neighbors: [List<Size>]) -> List<Int?> {
  var distances: List<Int?> = List.filled(neighbors.size, none)
  var queue = Deque<(Size, Int)>()
  queue.push_back((start, 0))
  while queue.pop_front() is some((number, distance)) {
    if distances[number] is not none { continue }
    distances[number] = distance
    for next in neighbors[number] { queue.push_back((next, distance + 1)) }
  }

  distances
}

pub fn Streets.is_open(self, spot: Spot) -> Bool { number_at(@numbers, spot) is not none }

pub fn Streets.open_spots(self) -> List<Spot> { @open }

pub fn Streets.exits(self, spot: Spot) -> List<Direction> {
  Direction.all.filter(direction => @is_open(spot.step(direction)))
}

pub fn Streets.is_dead_end(self, spot: Spot) -> Bool { @is_open(spot) and @exits(spot).size == 1 }
pub fn Streets.is_junction(self, spot: Spot) -> Bool { @is_open(spot) and @exits(spot).size > 2 }

// The fewest steps between two spots, or none if no alley joins them.
pub fn Streets.distance(self, from: Spot, to: Spot) -> Int? {
  @distances[try number_at(@numbers, from)][try number_at(@numbers, to)]
}

// Whether a step to `next` is a step along a shortest way from `from` to `goal`.
pub fn Streets.is_nearer(self, next: Spot, from: Spot, goal: Spot) -> Bool {
  @distance(next, goal) is some(after) and @distance(from, goal) is some(before) and after < before
}

test "distances go round walls" {
  open = [(0, 0), (0, 1), (1, 1), (2, 1), (2, 0), (4, 0)].map(((x, y)) => Spot { x, y })
  streets = Streets(5, 2, open, open[0])
  expect streets.distance(open[0], open[4]) == 4
  expect streets.distance(open[0], open[5]) is none
  expect streets.distance(open[0], Spot { x: 1, y: 0 }) is none
}
