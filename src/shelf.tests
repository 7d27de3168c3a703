import ./sketch { moves_of }

fn shelf_with(can: Can, place: Place = Place { seed: 182, district: :mews }) -> Shelf {
  Shelf { cans: Map.of_pairs([(place, can)]) }
}

fn film(keys: Str) -> Shelf { shelf_with(Can { route: moves_of(keys) }) }

fn best(keys: Str, is_prompted: Bool = false) -> Shelf {
  shelf_with(Can { best: Finish { route: moves_of(keys), is_prompted } })
}

test "a film is covered only by one that starts with all its moves" {
  expect film(each("ws", "wse")).covers(film("ws"))
  expect not film(each("", "w", "wn", "mws")).covers(film("ws"))
}

test "a best is covered only by itself, or by one that beats it" {
  expect best(each("efw", "ew")).covers(best("efw"))
  expect best("emw").covers(best("efw", is_prompted: true))
  expect not each(film("efw"), best("efmw"), best("emw"), best("efw", is_prompted: true))
    .covers(best("efw"))
}

test "what's in one reel covers nothing in another" {
  can = Can { route: moves_of("w") }
  elsewhere = each(Place { seed: 7, district: :mews }, Place { seed: 182, district: :wharf })
  expect not shelf_with(can).covers(shelf_with(can, elsewhere))
  expect shelf_with(can).covers(shelf_with(Can { is_prompted: each(false, true) }, elsewhere))
}
