// The Parade Backs Out, a puzzle that's played a line at a time.
import cli
import io
import tasks
import ./district { District, Reel }
import ./finale { Slide }
import ./game { Game }
import ./save { Save }
import ./saving { Saving, explaining }
import ./screen
import ./shelf { Place }

// Lead a parade of lettered marchers through a town of dead ends.
data Options {
  town: Int?,       // play town number N, which is the same every time
  reel: Reel?,      // start at reel N
  save: cli.File?,  // keep every film and best finish in FILE, and resume from it
}

Options is cli.Cli {
  town as "--town N", reel as "--reel N", save as "--save FILE"
}

// A town that's left to chance gets a number that's easy to pass on.
const short_seeds = 10_000

pub fn main() -> u8 {
  options = cli.read<Options>("parade") catch e { return cli.report(e) }
  var saving = Saving()
  explaining(() => play(options, edit saving)) catch problem {
    io.print_error("parade: {saving.name}: {problem.reason}")
    2
  }
}

fn first_game(options: Options, saved: Save?) -> Game {
  district = District.all[(options.reel else 1) - 1]
  Save { last_shown, shelf } =
    saved else return Game(options.town else Random.below(short_seeds), district)
  if options.town is none and options.reel is none { return Game.resume(shelf, last_shown) }
  Game.resume(shelf, Place { seed: options.town else last_shown.seed, district })
}

// Nothing is shown until the game that it comes from has been kept.
fn play(options: Options, edit saving: Saving) -> u8 {
  saved = if options.save is some(file) { saving.open(file.path(), file.text()) } else { none }
  var game = first_game(options, saved)
  saving.keep(game)
  print(screen.title() + game.opening_titles())

  var input = io.stdin()
  loop {
    line = input.read_line() catch e { return io.report(2, "parade: {e}") }
    reply = game.respond((line else break).utf8_lossy())
    saving.keep(game)
    if reply.wants_save { Console.print(saving.start(game)) }
    print(reply.lines)
    project(reply.finale)
    print(reply.epilogue)
    if reply.is_over { break }
  }

  0
}

fn print(lines: [Text]) {
  for line in lines { Console.print(line) }
}

// A pipe or a file gets the same lines, with no pauses.
fn project(slides: [Slide]) {
  for slide in slides {
    print(slide.lines)
    if Terminal.is_terminal(:output) { _ = tasks.sleep(slide.hold) }
  }
}
