import ./sketch { play, sketch }

test "the map shows the leader's heading, and what a marcher stands on" {
  var town = sketch("NOON", "#4321&.s$#")
  expect draw(town.streets, town.scene) == ["██N O O N>[]  s $$██"]
  _ = play(edit town, "eef")
  expect draw(town.streets, town.scene) == ["██    <NO O]N s $$██"]
}

test "a lone marcher faces no way" {
  town = sketch("N", "#1#")
  expect draw(town.streets, town.scene) == ["██N'██"]
}

test "the policeman sees stars after he's been marched over" {
  var town = sketch("OO", "#21!...#")
  expect draw(town.streets, town.scene) == ["██O O>P!      ██"]
  _ = play(edit town, "eee")
  expect draw(town.streets, town.scene) == ["██    P*O O>  ██"]
}
