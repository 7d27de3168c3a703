test "streets are walled in, joined up and too narrow to turn in" (
  seed: Int,
  columns: Corners,
  rows: Corners,
) {
  var rng = random.new(seed)
  Layout { streets, ring, .. } = lay_out(edit rng, columns, rows)
  for x in 0..streets.width {
    for y in 0..streets.height {
      spot = Spot { x, y }
      if not streets.is_open(spot) { continue }
      expect 0 < x < streets.width - 1 and 0 < y < streets.height - 1
      expect streets.distance(spot, streets.site) is not none

      // Only the true distances are each one more than the nearest neighbor's.
      nearest =
        Direction.all.filter_map(way => streets.distance(spot.step(way), streets.site)).min()
      expect streets.distance(spot, streets.site)
        == if spot == streets.site { 0 } else { nearest.map(steps => steps + 1) }

      square = [spot.step(:east), spot.step(:south), spot.step(:east).step(:south)]
      expect not square.all(other => streets.is_open(other))
    }
  }

  expect ring.size >= 12 and ring[0] == streets.site
  for i, spot in ring {
    expect spot.direction_to(ring[(i + 1) % ring.size]) is not none
  }
}
