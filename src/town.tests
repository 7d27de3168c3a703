import ./sketch { moves_of, sketch }

fn town(word: Str, drawing: Str, solution: Str) -> Town {
  drawn = sketch(word, drawing)
  Town { streets: drawn.streets, opening: drawn.scene, solution: moves_of(solution) }
}

test "the check accepts a fair town, and rejects each kind of unfair one" {
  expect town("NOON", "#&4321$#", "efww").is_fair(1)

  expect not town("NOON", "#&4321$#", "efw").is_fair(1)     // It stops short.
  expect not town("NOON", "#&4321$#", "eefww").is_fair(1)   // It walks into a wall.
  expect not town("NOON", "#&4321s$#", "eefww").is_fair(1)  // It turns as SNOON.
  expect not town("TOOT", "#&4321$#", "efww").is_fair(1)
  expect not town("NOON", "#&4321$#", "efww").is_fair(2)
  expect not town("NOON", "#&4321$.#", "efww").is_fair(1)  // The piece isn't at the end.
}

test "a town is a walkover if the nearest piece can always come first" {
  expect town("NOON", "#$....&4321.$#", "eefwwwwwwwwfee").is_a_walkover()

  // Here the nearer piece costs the parade its palindrome, so it has to be fetched second.
  route = "f{"w".repeat(10)}f{"e".repeat(17)}f{"w".repeat(10)}"
  puzzle = town("NOON", "#$......%o&4321__.....$#", route)
  expect finishes(puzzle.streets, puzzle.opening, puzzle.solution)
  expect not puzzle.is_a_walkover()
}
