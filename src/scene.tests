import ./sketch { play, sketch }

test "one careless step makes SNOON, with a wall ahead and no way back" {
  var town = sketch("NOON", "#4321s#")
  expect play(edit town, "e") == [Event { incident: :joined('S'), before: "NOON", after: "SNOON" }]
  expect town.scene.props.is_empty()

  stuck = copy town.scene
  expect play(edit town, "e") fails :wall
  expect play(edit town, "w") fails :own_parade
  expect play(edit town, "f") fails :not_a_palindrome
  expect town.scene == stuck
}

test "the leader can't take the spot that the last marcher is leaving" {
  var town = sketch("NO", "#.21.#")
  expect play(edit town, "w") fails :own_parade
}

test "a town is finished by bringing every piece back to the site" {
  var town = sketch("NOON", "#4321&...$#")
  _ = play(edit town, "e")
  expect not town.scene.is_finished(town.streets)

  expect play(edit town, "eeee").map(event => event.incident) == [:found(:roof)]
  expect not town.scene.is_finished(town.streets)

  _ = play(edit town, "fw")
  expect town.scene.is_finished(town.streets)
  expect play(edit town, each("w", "f", "m")) fails :finished
}

fn words(events: [Event]) -> List<Text> { events.map(event => event.after) }

test "a manhole waits for the last marcher, and holds only one" {
  var town = sketch("NOON", "#4321_......#")
  expect play(edit town, "eee").is_empty()
  expect play(edit town, "e")
    == [Event { incident: :struck(:manhole), before: "NOON", after: "NOO" }]
  expect town.scene.props.is_empty()
  expect play(edit town, "ee").is_empty()
}

test "two manholes side by side take two marchers on one step" {
  var town = sketch("ABCD", "#4321__.....#")
  expect play(edit town, "eee").is_empty()
  expect words(play(edit town, "e")) == ["ABC", "AB"]
  expect town.scene.props.is_empty()
}

test "a step loses at most two to manholes, so the third in a row stays open" {
  var town = sketch("ABCDE", "#54321___.......#")
  expect play(edit town, "eeee").is_empty()
  expect words(play(edit town, "e")) == ["ABCD", "ABC"]

  // C is left standing on it, and marches off unharmed.
  third = Spot { x: 8, y: 0 }
  expect town.scene.parade.back() == third
  expect play(edit town, "meee").is_empty()
  expect town.scene.props.keys() == [third]
}

test "the second of two manholes spares the only marcher left, and stays open" {
  var town = sketch("AB", "#21__..#")
  expect play(edit town, "eeee").map(event => event.incident)
    == [:struck(:manhole), :missed(:manhole)]
  expect town.scene.parade.word() == "A" and town.scene.props.keys() == [Spot { x: 4, y: 0 }]
}

test "a revolving door swaps the first two, each time that the leader goes through" {
  var town = sketch("NOON", "#4321o%......#")
  expect words(play(edit town, "ee")) == ["ONOON", "NOOON"]
  expect words(play(edit town, "eeeeefw")) == ["NOOON", "ONOON"]
}

test "a plank takes the middle marcher, and the rest close ranks" {
  var town = sketch("NOSON", "#54321=....#")
  expect play(edit town, "ee").is_empty()
  expect words(play(edit town, "e")) == ["NOON"]
  expect town.scene.parade.spots.map(spot => spot.x) == [8, 7, 6, 5]
}

test "a plank is still there after it has struck, and strikes again" {
  var town = sketch("ABCBA", "#.54321=....#")
  expect words(play(edit town, "eee")) == ["ABBA"]
  expect town.scene.props.values() == [:gag(:plank)]

  // It misses an even parade, so the way back needs one more marcher.
  town.scene.props[Spot { x: 6, y: 0 }] = :bystander('S')
  expect words(play(edit town, "eefwww")) == ["ABBA", "SABBA", "SABA"]
  expect town.scene.props.values() == [:gag(:plank)]
}

test "a plank swings through the gap in an even parade" {
  var town = sketch("NOON", "#4321=......#")
  expect play(edit town, "eeeeee")
    == [Event { incident: :missed(:plank), before: "NOON", after: "NOON" }]
}

test "a plank and a manhole can strike on the same step" {
  var town = sketch("ABCDE", "#54321_.=....#")
  expect words(play(edit town, "eeeee")) == ["ABDE", "ABD"]
}

test "closing ranks onto a manhole is no escape" {
  var town = sketch("ABCDE", "#54321_=....#")
  expect words(play(edit town, "eeee")) == ["ABDE", "ABD"]
}

test "when a plank and a manhole strike together, a manhole just ahead of that one stays open" {
  var town = sketch("ABCDE", "#54321__=....#")
  expect words(play(edit town, "eeeee")) == ["ABDE", "ABD"]
  expect town.scene.props.keys() == [Spot { x: 7, y: 0 }, Spot { x: 8, y: 0 }]
}

test "no gag harms a lone marcher" {
  var town = sketch("N", "#1_%=~@.#")
  expect words(play(edit town, "eeeeee")) == ["N", "N", "N", "N", "N"]
  expect town.scene.props.size == 5
}

test "no gag goes off under a parade that halts" {
  halt = each("m", "f", "e")
  gag = each(Gag.all)
  var town = sketch("ABCBA", "#54321s#")
  for x in 1..=5 { town.scene.props[Spot { x, y: 0 }] = :gag(gag) }
  _ = play(edit town, halt)
  expect town.scene.parade.word() == if halt == "e" { "SABCBA" } else { "ABCBA" }
}

test "the policeman never catches a parade that keeps marching" {
  var town = sketch("NOON", "#!4321......#")
  expect play(edit town, "eeeeee").is_empty()
  expect town.scene.policeman == Policeman { at: Spot { x: 7, y: 0 } }
}

test "the policeman gains a step at each halt, and joins the back" {
  var town = sketch("NOON", "#!..4321p.#")
  expect words(play(edit town, "em")) == ["PNOON"]
  expect play(edit town, "m")
    == [Event { incident: :policeman_joined, before: "PNOON", after: "PNOONP" }]
  expect town.scene.policeman is none
  expect words(play(edit town, "f")) == ["PNOONP"]
}

test "a parade that meets the policeman marches over him, and he follows again" {
  var town = sketch("NOON", "#............!.4321#")
  expect play(edit town, "fw").map(event => event.incident) == [:turned, :policeman_flattened]
  expect play(edit town, "wwwwwwwwww").is_empty()
  expect town.scene.policeman == Policeman { at: Spot { x: town.scene.parade.back().x + 3, y: 0 } }
}

test "the policeman waits behind a bystander" {
  var town = sketch("NOON", "#!s4321#")
  expect play(edit town, "mmm").is_empty()
  expect town.scene.policeman == Policeman { at: Spot { x: 1, y: 0 } }
}

test "a manhole is rid of the policeman for good" {
  var town = sketch("NOON", "#!4321_......#")
  expect words(play(edit town, "meeeeemmm")) == ["NOONP", "NOON"]
}

test "a banana peel sends the leader to the back, and a pie makes the leader an O" {
  var town = sketch("SNOON", "#54321~@.#")
  expect words(play(edit town, "eee")) == ["NOONS", "OOONS"]
  expect town.scene.props.is_empty()
}
