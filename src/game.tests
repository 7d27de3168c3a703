import random
import ./routes { way_home_in_182 }
import ./sketch { moves_of, sketch }
import ./director

fn game_in(word: Str, drawing: Str) -> Game {
  town = sketch(word, drawing)
  place = Place { seed: 0, district: :mews }
  Game { place, film: Film(town.streets, town.scene), prompter: Prompter([]) }
}

fn crooked_town() -> Game {
  game_in(
    "NOON",
    """
      #############
      #&4321.##..s#
      ######....###
      ########.####
      ########.$###
      #############
      """,
  )
}

fn route(game: Game) -> Text { command.spell(game.film.route()) }

fn present_reel(game: Game) -> Game { Game { ..game, shelf: Shelf {}, backlot: Backlot() } }

// Types lines that have commas between them, and returns the reply to the last.
fn type_in(edit game: Game, lines: Str) -> Reply {
  var reply = Reply { lines: [] }
  for line in lines.split(',') { reply = game.respond(line) }
  reply
}

// Types what the prompter says, which comes after his colon.
fn take_hint(edit game: Game) {
  before = copy game.film
  hint = game.respond("hint").lines[0]
  expect game.film == before
  _ = game.respond(hint.cut(':').1 else panic("a hint ends with what to type"))
}

test "a stride follows bends, and stops at a junction and before a bystander" {
  var game = crooked_town()
  _ = game.respond("E")
  expect route(game) == "e s 2e"
  _ = game.respond("E")
  expect route(game) == "e s 3e n e" and game.film.now.parade.word() == "NOON"
}

test "a stride stops before a gag, after an accident, at a dead end and at the finish" {
  (drawing, steps) = each(
    ("#4321..%....#", "2e"),
    ("#4321..=....#", "2e"),
    ("#4321_......#", "4e"),  // The last marcher falls on the fourth step.
    ("#4321=..$...#", "7e"),  // Neither a miss nor a piece is an accident.
    ("#4321..&....#", "3e"),
  )

  var game = game_in("NOON", drawing)
  expect not game.respond("E").lines.any(line => line.contains("wall") or line.contains("won't"))
  expect route(game) == steps
}

test "strides share a line with moves and undos" {
  var game = crooked_town()
  _ = game.respond("E 2u e E E e U u N e")  // N meets a wall, so the last e is dropped.
  expect route(game) == "e s 3e n"
}

test "a disaster gets its cards, and the orders after a refusal are dropped" {
  var game = crooked_town()
  lines = game.respond("EE e f u").lines
  expect lines.any(line => line.contains("~ NOON becomes SNOON ~"))
  expect lines.any(line => line.contains("~ SNOON is not NOONS ~"))
  expect lines.has("No about-face: SNOON backward is NOONS.")
  expect lines.last() == "Move 8. SNOON can't about-face. 1 piece to find. No way on."
}

test "U cranks back to just before the last accident, or else to the start" {
  var game = crooked_town()
  _ = game.respond("EE e mm")
  expect game.respond("U").lines[0] == "Cranking back: SNOON is NOON again."
  expect route(game) == "e s 3e n e"
  expect game.respond("Uuu").lines.count(line => line.contains("first frame")) == 1
  expect game == crooked_town()
}

test "each U cranks back one accident, and a count repeats an undo" {
  var game = game_in("NOON", "#4321.a..b..#")
  _ = game.respond("7e")
  expect game.respond("U").lines[0] == "Cranking back: BANOON is ANOON again."
  expect route(game) == "4e"
  _ = game.respond("3e 2U")
  expect route(game) == "e"
  _ = game.respond("6e 3u undo")
  expect route(game) == "3e"
}

test "finishing drops the rest of the line, and can then be undone" {
  var game = game_in("NOON", "#&4321$#")
  _ = game.respond("e f 2w u")
  expect game.film.is_finished()
  _ = game.respond("u")
  expect route(game) == "e f w"
  expect not game.respond("w").finale.is_empty()
  expect not game.respond("u w").finale.is_empty()
}

test "a move that's undone and played again shows the same cards" {
  var game = crooked_town()
  _ = game.respond("EE")
  first = game.respond("e")
  _ = game.respond("u")
  expect game.respond("e") == first
}

test "nothing moves for a line that isn't a move" {
  var game = crooked_town()
  _ = game.respond("e")
  before = copy game
  _ = game.respond(each("", "look", "help", "quit", "ssx", "s 0s", "n", "w", "n s", "reel 0"))
  expect game == before
}

test "save changes nothing, and is left to the caller" {
  var game = game_in("NOON", "#&4321$#")
  _ = game.respond(each("e", "e f 2w"))
  before = copy game
  expect game.respond("save") == Reply { lines: [], wants_save: true }
  expect game == before
}

test "restart cranks the whole reel back" {
  var game = crooked_town()
  _ = game.respond("EE e")
  _ = game.respond("restart")
  expect game == crooked_town()
}

test "a reel starts afresh on its first visit, but there's nothing after the last reel" {
  var game = Game(7, :mews)
  _ = game.respond("m")
  _ = game.respond("town 8")
  expect present_reel(game) == present_reel(Game(8, :mews))
  _ = game.respond("next")
  expect present_reel(game) == present_reel(Game(8, :hotel_row))
  _ = game.respond("reel 6")
  _ = game.respond("m")
  expect game.respond("next").lines[0].starts_with("That was the last reel.")
  expect game.place.district == :bakery and route(game) == "m"
}

test "any line at all gets an answer" (lines: List<Text>) {
  var game = crooked_town()
  for line in lines {
    reply = game.respond(line)
    expect not reply.lines.is_empty() or reply == Reply { lines: [], wants_save: true }
  }
}

test "the finale replays the route that stands, two moves to a picture" {
  var game = game_in("NOON", "#&4321o%$#")
  expect game.respond("fw 2u 3e f 2w").finale.is_empty()
  slides = game.respond("w").finale
  expect slides[1..slides.size - 1].map(slide => slide.lines) == [
    ["│o│██[]N O O N>o %%$$██│o│", "│ │ Move 0             │ │"],
    ["│o│██[]  N O O O N>$$██│o│", "│ │ Move 2: 2e   ONOON!   NOOON!│ │"],
    ["│o│██[]    <NO O O%N ██│o│", "│ │ Move 4: e f        │ │"],
    ["│o│██[]<NO O O N %%  ██│o│", "│ │ Move 6: 2w         │ │"],
    ["│o│██<NO O O N   %%  ██│o│", "│ │ Move 7: w          │ │"],
  ]
  expect slides[slides.size - 1].lines.any(line => line.contains("~ 7 moves and 2 accidents ~"))

  // It plays when the parade arrives, and not for each later line.
  expect game.respond(each("w", "look", "u")).finale.is_empty()
}

test "the prompter gets a stuck parade out, by undoing its accident" {
  var game = crooked_town()
  _ = game.respond("EE e m")
  expect game.respond("hint").lines == ["The prompter can find no way out. Crank back with: 2u"]
  take_hint(edit game)
  expect game.respond("hint").lines == ["The prompter whispers: f"]
}

test "the prompter finds a way out that depends on just where the policeman is" {
  var game = Game(111, :mews)
  _ = game.respond("5e 4n 8w 4s 4w 2n 2e f 2s 6e m e")

  var winner = copy game
  _ = winner.respond("5e 4n 8w 4s 4w 2n 2e f 2s 12e 2n 2e 2n 2e 4s 2w f 2n 2w 2s 2w 2s 8w n")
  expect winner.film.is_finished()
  expect game.respond("hint").lines[0].starts_with("The prompter whispers: ")
}

test "the prompter doesn't whisper back a detour that the player has taken back" {
  var game = Game(1927, :mews)
  first = game.respond("hint")
  _ = game.respond("m")
  _ = game.respond("hint")
  _ = game.respond(each("restart", "u"))
  expect game.respond("hint") == first
}

test "after any wandering, following the hints finishes the town" {
  district = each(District.all)
  var game = Game(3, district), rng = random.new(Int(district))
  for _ in 0..30 {
    _ = game.respond(["N", "E", "S", "W", "f", "m"][rng.below(6)])
  }

  for _ in 0..100 {
    if game.film.is_finished() { break }
    take_hint(edit game)
  }

  expect game.respond("hint").lines == ["The prompter has gone home."]
}

test "the README's example" {
  var game = Game(1927, :mews)
  lines = game.respond("4e 4n 12w 2s 2e f").lines
  expect lines.any(line => line.contains("~ found: the roof ~"))
  expect lines.last() == "Move 25. NON can about-face. 1 piece to find. Ways on: n"
}

test "in a real town, the cards tell of every accident and the finale of every move" {
  district = each(District.all)
  solution = director.make_town(2, district).solution
  var game = Game(2, district), reply = Reply { lines: [] }, captions: List<Text> = ["Move 0"]
  for i, move in solution {
    was = game.film.now.parade.word()
    reply = game.respond(command.spell([move]))
    word = game.film.now.parade.word()
    if word != was {
      expect reply.lines.any(line => line.contains("~ {was} becomes "))
      expect reply.lines.any(line => line.contains(" becomes {word} ~"))
    }

    if i % 2 == 1 or i == solution.size - 1 {
      captions.push("Move {i + 1}: {command.spell(solution[i - i % 2..=i])}")
    }
  }

  expect reply.finale.size == captions.size + 2
  for i, caption in captions {
    expect reply.finale[i + 1].lines.last() is some(line) and line.starts_with("│ │ {caption} ")
  }
}

test "a film is as it was left, whatever is done in other reels" {
  var game = Game(1927, :mews)
  _ = type_in(edit game, "m,hint,4e 4n 5w")
  left = copy game
  (away, back) = each(
    ("look", "reel 1"),
    ("look", "town 1927"),
    ("next,m,hint,restart", "reel 1"),
    ("town 182,w 2s,U", "town 1927"),
  )

  _ = type_in(edit game, away)
  expect game.respond(back) == Reply { lines: left.opening_titles() }
  expect present_reel(game) == present_reel(left)
  _ = game.respond("99u")
  expect game.film == Game(1927, :mews).film
}

test "the best finish has the fewest moves, and then is unprompted" {
  (lines, verdict) = each(
    ("3m 3u e f 2w", "A new best: 4 moves."),
    ("e f m 2w,3u 2w", "A new best: 4 moves."),
    ("e f 2w,u m w", "Your best is still 4 moves."),
    ("e f 2w,u w", "Your best is still 4 moves."),
    ("e f m 2w,3u,hint,2w", "A new best: 4 moves (prompted)."),
    ("e f 2w,u,hint,w", "Your best is still 4 moves."),
    ("e,hint,f 2w,restart,e f 2w", "A new best: 4 moves."),
    ("e,hint,f 2w,restart,m e f 2w", "Your best is still 4 moves (prompted)."),
    ("e,hint,f 2w,9u e f 2w", "Your best is still 4 moves (prompted)."),  // Undo isn't a restart.
    ("e f m 2w,hint,3u 2w", "A new best: 4 moves."),  // A hint at home doesn't count.
  )

  var game = game_in("NOON", "#&4321$#")
  expect type_in(edit game, lines).epilogue.last() == verdict
}

test "of two finishes that tie, the earlier is kept" {
  var game = game_in("NOON", "#&4321$#")
  _ = type_in(edit game, "m e f 2w,restart,e m f 2w")
  expect game.best is some(best) and command.spell(best.route) == "m e f 2w"
}

test "a best and a hint each belong to their own reel" {
  var game = Game(182, :mews)
  _ = type_in(edit game, "hint,next,restart,reel 1")
  expect type_in(edit game, way_home_in_182).epilogue.last() == "A new best: 36 moves (prompted)."
  expect type_in(edit game, "town 1,town 182,u w").epilogue.last()
    == "Your best is still 36 moves (prompted)."
  _ = type_in(edit game, "restart,next,hint,reel 1")
  expect type_in(edit game, way_home_in_182).epilogue.last() == "A new best: 36 moves."
}

test "replay shows the best's finale and route, and then the present" {
  var game = game_in("NOON", "#&4321$#")
  expect game.respond("replay") == Reply { lines: ["This reel has no finish to replay yet."] }
  arrival = game.respond("e f 2w")
  expect arrival.epilogue == ["Type next for the next reel.", "A new best: 4 moves."]

  _ = game.respond(each("look", "u m w", "2u", "restart"))
  before = copy game
  epilogue = ["Route: e f 2w"] + screen.view(game.film)
  expect game.respond("replay") == Reply { lines: [], finale: arrival.finale, epilogue }
  expect game == before
}

test "scores lists the present town's reels, and changes nothing" {
  var game = Game(182, :mews)
  _ = type_in(edit game, "hint,{way_home_in_182},next")
  _ = game.respond("s 4w 3n f 2e 2s 6w 4n f 6e 2n 4w 4n 2w 2n 2e f 2e 4s 6e 2n 4e 2s 2w f 4w 2n w")
  _ = type_in(edit game, "65u,reel 3,town 1,m,town 182")
  before = copy game
  expect game.respond("scores") == Reply {
    lines: [
      "Town 182",
      "Reel 1: best 36 moves (prompted); home",
      "Reel 2: best 77 moves; at move 12",
      "Reel 3: no finish; at move 0",
      "Reel 4: no finish; at move 0",
      "Reel 5: no finish; at move 0",
      "Reel 6: no finish; at move 0",
      "Finished 2 of 6, in 113 moves.",
    ],
  }

  expect game == Game { ..before, backlot: game.backlot }

  _ = game.respond("2m")
  expect game.respond("scores").lines[3] == "Reel 3: no finish; at move 2"
}

test "a bad can is refused before it's shown, and carried along until then" {
  bad = each(
    Can { route: moves_of("n") },
    Can { best: Finish { route: moves_of("n"), is_prompted: false } },
    Can { best: Finish { route: moves_of("w"), is_prompted: false } },
    Can { rewrite: prompter.Rewrite { script: moves_of("w"), borrowed: 1 } },
    Can {
      rewrite: prompter.Rewrite { script: director.make_town(182, :mews).solution, borrowed: 999 },
    },
  )

  place = Place { seed: 182, district: :mews }
  shelf = Shelf { cans: Map.of_pairs([(place, bad)]) }
  expect Game.resume(shelf, place) fails Unsound { .. }

  var game = Game.resume(shelf, Place { seed: 182, district: :hotel_row })
  for line in ["reel 1", "scores"] { expect game.respond(line) fails Unsound { .. } }
  _ = game.respond("m")
  expect game.to_save().shelf.can_at(place) == bad
}

// The model is a game for each reel, which is never left or saved.
test "wandering between reels and sittings is like staying in each reel" {
  set_time_limit(120s)
  places = [
    Place { seed: 7, district: :mews },
    Place { seed: 7, district: :hotel_row },
    Place { seed: 55, district: :mews },
  ]

  solutions = places.map(place => director.make_town(place.seed, place.district).solution)
  var models = places.map(place => Game(place.seed, place.district))
  var game = Game(7, :mews), rng = random.new(each(0..3))
  for _ in 0..12 {
    at = rng.below(places.size)
    _ = type_in(edit game, "reel 1,town {places[at].seed},reel {places[at].district.reel()}")
    home = "99u {command.spell(solutions[at])}"
    for _ in 0..6 {
      line = [home[..], home[..], "m", "u", "U", "restart", "hint", "replay"][rng.below(8)]
      expect game.respond(line) == models[at].respond(line)
    }

    if rng.below(3) == 0 {
      Save { last_shown, shelf } = save.decode(save.encode(game.to_save()))
      game = Game.resume(shelf, last_shown)
    }

    expect present_reel(game) == present_reel(models[at])
  }
}
