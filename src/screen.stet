// The words around the map.
import ./cards
import ./command { Mistake }
import ./district { District }
import ./film { Film }
import ./finish { Finish }
import ./picture
import ./prompter { Hint }
import ./save { default_save }
import ./scene { Refusal }

pub fn title() -> List<Text> {
  cards.card([
    "T H E   P A R A D E   B A C K S   O U T",
    "~ a comedy in {District.all.size} reels ~",
  ])
    + [
      "The bandstand is lost, with a piece up each of several dead ends. Fetch them",
      "all home. You can only turn round while your parade reads the same both ways.",
      "Type n, e, s or w to march, f to about-face, u to undo, or help for the rest.",
    ]
}

pub fn reel_card(seed: Int, district: District) -> List<Text> {
  cards.card([
    "REEL {district.reel()}: {district.title.upper_ascii()}",
    district.motto(),
    "~ town {seed} ~",
  ])
}

pub fn legend(district: District) -> List<Text> {
  var lines: List<Text> = [
    "  N>  your leader      $$  a piece      []  the bandstand's site",
    "  s   a bystander, in small letters, joins the front if you bump into them",
    "  P!  the policeman gains a step whenever you halt, and joins the back as P",
  ]

  for gag in district.gags() { lines.push("  {gag.symbol}  {gag.description()}") }
  lines
}

pub fn help() -> List<Text> {
  [
    "  n e s w   march one step north, east, south or west",
    "  N E S W   stride on round the bends, until there's something to decide",
    "  f         about-face, if the parade reads the same both ways",
    "  m         mark time, and let the policeman gain a step",
    "  u U       undo one move, or back to just before the last accident",
    "Put as many on a line as you like, with counts up to 99, as in: 3e N f",
    "Bumping into a bystander, turning round and marking time all count as halts.",
    "If the policeman is in your way, march over him. He's P* until he gets up.",
    "  hint      ask the prompter for the next few moves",
    "  look      show the map and its key",
    "  scores    list your best finishes in this town",
    "  replay    watch this reel's best finish again, and see its route",
    "  save      keep this sitting in {default_save}, from now on",
    "  restart   crank this reel back to its start",
    "  next      go on to the next reel",
    "  reel 3    go to any reel, from 1 to {District.all.size}",
    "  town 42   play this reel in another town",
    "  quit      go home",
    "Every reel of every town keeps its film as you left it, and your best finish.",
    "A finish is prompted if you've had a hint since that reel's last restart.",
    "Type save, or start with --save FILE, to keep all that between sittings.",
  ]
}

pub fn view(film: Film) -> List<Text> { picture.draw(film.streets, film.now) + [status(film)] }

fn status(film: Film) -> Text {
  word = film.now.parade.word()
  if film.is_finished() {
    return "{word} is home, in {film.frames.size.with_noun("move", "moves")}."
  }

  turning = if film.now.parade.is_palindrome() { "can" } else { "can't" }
  left = film.now.pieces_left()
  goal = if left == 0 { "Now home to []." } else { "{left.with_noun("piece", "pieces")} to find." }
  ways = film.now.ways_on(film.streets).map(way => command.spell([:march(way)]))
  onward = if ways.is_empty() { "No way on." } else { "Ways on: {ways.join(" ")}" }
  "Move {film.frames.size}. {word} {turning} about-face. {goal} {onward}"
}

// It follows the closing card of an arrival, but not of a replay.
pub fn onward(district: District) -> Text {
  if district.is_last() {
    "Type town and a number for another town."
  } else {
    "Type next for the next reel."
  }
}

fn length(finish: Finish) -> Text {
  finish.route.size.with_noun("move", "moves") + if finish.is_prompted { " (prompted)" } else { "" }
}

pub fn verdict(best: Finish, is_new: Bool) -> Text {
  if is_new { "A new best: {length(best)}." } else { "Your best is still {length(best)}." }
}

// How one reel stands: its best, and how far its film has got.
pub data Standing { best: Finish?, moves: Size, is_home: Bool }

pub fn scores(seed: Int, reels: [Standing]) -> List<Text> {
  var lines: List<Text> = ["Town {seed}"]
  for i, reel in reels {
    best = if reel.best is some(finish) { "best {length(finish)}" } else { "no finish" }
    position = if reel.is_home { "home" } else { "at move {reel.moves}" }
    lines.push("Reel {i + 1}: {best}; {position}")
  }

  lengths = reels.filter_map(reel => reel.best.map(best => best.route.size))
  lines
    + ["Finished {lengths.size} of {reels.size}, in {lengths.sum().with_noun("move", "moves")}."]
}

pub fn whisper(hint: Hint) -> Text {
  match hint {
    :play(moves) => "The prompter whispers: {command.spell(moves)}"
    :undo(moves) =>
      "The prompter can find no way out. Crank back with: {command.repeated("u", moves)}"
  }
}

pub fn objection(reason: Refusal, word: Str) -> Text {
  match reason {
    :wall => "There's a wall that way."
    :own_parade => "The parade is in its own way, and the alley is too narrow to turn in."
    :not_a_palindrome => "No about-face: {word} backward is {cards.backward(word)}."
    :finished => "The parade is home, and won't march another step."
  }
}

pub fn correction(mistake: Mistake) -> Text {
  match mistake {
    :unknown_word => "Nobody understood that, so nobody moved. Type help for the orders."
    :bad_count => "A count goes from 1 to 99, just before its order, as in: 3e"
    :bad_reel => "Say which reel, from 1 to {District.all.size}, as in: reel 2"
    :bad_town => "Say which town, by a whole number, as in: town 1927"
  }
}
