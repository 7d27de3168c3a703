import ./command
import ./film { Film }
import ./picture

test "the understudy's seed has a town in every district" {
  expect first_fair_town(understudy_seed, each(District.all)) is not none
}

test "a seed has a town of its own, the same each time" {
  seed = each(1, 1927, -1, Int.max_value(), Int.min_value())
  district = each(District.all)
  town = first_fair_town(seed, district) else panic("this seed needed the understudy")
  expect town == make_town(seed, district)
  expect town != make_town(understudy_seed, district)
}

fn checksum(town: Town) -> u32 {
  lines = picture.draw(town.streets, town.opening) + [command.spell(town.solution)]
  var sum: u32 = 0
  for byte in lines.join("\n").bytes { sum = sum *% 31 +% u32(byte) }
  sum
}

// Players pass town numbers on. Towns are rehearsed under the real rules, so a change to a rule can
// change them, as well as a change to the director.
test "a seed gives the town that it always has" {
  expect District.all.map(district => checksum(make_town(1927, district)))
    == [3188965968, 3758046480, 2393110647, 1608131793, 2245679535, 3548037218]
}

test "a town opens with the policeman three steps behind, and all of its district's pieces" {
  district = each(District.all)
  Town { streets, opening, .. } = make_town(1, district)
  policeman = opening.policeman else panic("there's no policeman")
  expect streets.distance(policeman.at, opening.parade.back()) == 3

  pieces = opening.props.filter_map((spot, prop) => if prop is :piece(piece) {
    (piece, spot)
  } else {
    none
  })

  expect Set.of(pieces.map(((piece, _)) => piece)) == Set.of(Piece.all[..district.pieces])
  for (_, spot) in pieces {
    expect Direction.all.count(way => streets.is_open(spot.step(way))) == 1
  }
}

test "a town is a puzzle, with a careless corner" {
  town = make_town(each(1..4), each(District.all))
  expect not town.is_a_walkover()
  expect town.opening.props.values().has(:bystander('S'))
}

// These are the rules as a player sees them, with nothing borrowed from the code that plays a move.
fn expect_a_sound_move(streets: Streets, before: Scene, after: Scene, events: [scene.Event]) {
  var word = before.parade.word()
  for event in events {
    expect event.before == word
    word = event.after
  }

  expect word == after.parade.word()  // No letter changes unannounced.
  var occupied = copy after.parade.spots
  if after.policeman is some(policeman) { occupied.push(policeman.at) }
  for spot in occupied {
    expect streets.is_open(spot) and after.props.get(spot) is not some(:bystander(_))
  }

  expect after.props.all((spot, prop) => before.props.get(spot) == prop)
  found = events.count(event => event.incident is :found(_))
  expect after.pieces_left() == before.pieces_left() - found
}

// How the policeman walks, from NOTES.md. When he joins is proved.
fn expect_a_sound_pursuit(streets: Streets, before: Scene, after: Scene) {
  was = before.policeman else return
  now = after.policeman else return
  if after.parade.spots.has(was.at) {
    expect now == Policeman { at: was.at, dazed: 3 }
  } else if was.dazed > 0 {
    expect now == Policeman { at: was.at, dazed: was.dazed - 1 }
  } else {
    gap = streets.distance(was.at, after.parade.back()) else panic("streets join up")
    ways = Direction.all.map(way => was.at.step(way)).filter(next => {
      streets.distance(next, after.parade.back()) == gap - 1
        and not after.parade.spots.has(next)
        and after.props.get(next) is not some(:bystander(_))
    })

    expect now.dazed == 0 and if ways.is_empty() { now.at == was.at } else { ways.has(now.at) }
  }
}

test "a long ramble through real towns never breaks a rule" {
  set_time_limit(120s)
  district = each(District.all)
  town = make_town(each(5, 6), district)
  var rng = random.new(Int(district)), film = Film(town.streets, town.opening)
  moves = Direction.all.map(way => Move.march(way)) + [:about_face, :mark_time]
  for _ in 0..10_000 {
    before = copy film.now
    if before.is_stuck(town.streets) or film.is_finished() {
      for _ in 0..rng.between(1, 40) { _ = film.undo() }
      continue
    }

    move = moves[rng.below(if rng.below(10) == 0 { 6 } else { 4 })]
    is_palindrome = before.parade.letters == before.parade.letters.reversed()
    events = film.play(move) catch _ {
      expect film.now == before and not (move is :about_face and is_palindrome)
      continue
    }

    expect move is not :about_face or is_palindrome
    expect_a_sound_move(town.streets, before, film.now, events)
    expect_a_sound_pursuit(town.streets, before, film.now)
  }

  expect town.opening == film.scene_after(0)
}
