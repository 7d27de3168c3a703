import ./sketch { play, sketch }

test "the map shows the leader's heading, and what a marcher stands on" {
  var town = sketch("NOON", "#4321&.s$#")
  expect draw(town.streets, town.scene) == ["██N O O N>[]  s $$██"]
  _ = play(edit town, "eef")
  expect draw(town.streets, town.scene) == ["██    <NO O]N s $$██"]
}

test "a lone marcher faces no way" {
  town = sketch("N", "#1#")
  expect draw(town.streets, town.scene) == ["██N'██"]
}
