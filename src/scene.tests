import ./sketch { play, sketch }

test "one careless step makes SNOON, with a wall ahead and no way back" {
  var town = sketch("NOON", "#4321s#")
  expect play(edit town, "e") == [Event { incident: :joined('S'), before: "NOON", after: "SNOON" }]
  expect town.scene.props.is_empty()

  stuck = copy town.scene
  expect play(edit town, "e") fails :wall
  expect play(edit town, "w") fails :own_parade
  expect play(edit town, "f") fails :not_a_palindrome
  expect town.scene == stuck
}

test "the leader can't take the spot that the last marcher is leaving" {
  var town = sketch("NO", "#.21.#")
  expect play(edit town, "w") fails :own_parade
}

test "a town is finished by bringing every piece back to the site" {
  var town = sketch("NOON", "#4321&...$#")
  _ = play(edit town, "e")
  expect not town.scene.is_finished(town.streets)

  expect play(edit town, "eeee").map(event => event.incident) == [:found(:roof)]
  expect not town.scene.is_finished(town.streets)

  _ = play(edit town, "fw")
  expect town.scene.is_finished(town.streets)
  expect play(edit town, each("w", "f", "m")) fails :finished
}
