import ./sketch { moves_of, sketch }

fn town(word: Str, drawing: Str, solution: Str) -> Town {
  drawn = sketch(word, drawing)
  Town { streets: drawn.streets, opening: drawn.scene, solution: moves_of(solution) }
}

test "the check accepts a fair town, and rejects each kind of unfair one" {
  expect town("NOON", "#&4321$#", "efww").is_fair(1)

  expect not town("NOON", "#&4321$#", "efw").is_fair(1)     // It stops short.
  expect not town("NOON", "#&4321$#", "eefww").is_fair(1)   // It walks into a wall.
  expect not town("NOON", "#&4321s$#", "eefww").is_fair(1)  // It turns as SNOON.
  expect not town("TOOT", "#&4321$#", "efww").is_fair(1)
  expect not town("NOON", "#&4321$#", "efww").is_fair(2)
  expect not town("NOON", "#&4321$.#", "efww").is_fair(1)  // The piece isn't at the end.
}
