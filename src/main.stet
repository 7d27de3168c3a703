// The Parade Backs Out, a puzzle that's played a line at a time.
import cli
import io
import tasks
import ./district { District, Reel }
import ./finale { Slide }
import ./game { Game }
import ./save { Save }
import ./save_file { SaveFile }
import ./screen
import ./shelf { Place }

// Lead a parade of lettered marchers through a town of dead ends.
data Options {
  town: Int?,       // play town number N, which is the same every time
  reel: Reel?,      // start at reel N
  save: cli.File?,  // keep every film and best finish in FILE, and resume from it
}

Options is cli.Cli {
  town as "--town N", reel as "--reel N", save as "--save FILE"
}

// A town that's left to chance gets a number that's easy to pass on.
const short_seeds = 10_000

// Where a typed `save` puts the sitting.
const default_save = "parade.sav"

fn main() -> u8 {
  options = cli.read<Options>("parade") catch e { return cli.report(e) }

  // The file that trouble is blamed on. It's kept apart from the SaveFile, since a sitting that has
  // let go of that can still come upon a damaged reel.
  var save_name: Text = options.save?.text() else default_save
  save_file.explaining(() => play(options, edit save_name)) catch problem {
    io.print_error("parade: {save_name}: {problem.reason}")
    2
  }
}

fn first_game(options: Options, saved: Save?) -> Game {
  district = District.all[(options.reel else 1) - 1]
  Save { last_shown, shelf } =
    saved else return Game(options.town else Random.below(short_seeds), district)
  if options.town is none and options.reel is none { return Game.resume(shelf, last_shown) }
  Game.resume(shelf, Place { seed: options.town else last_shown.seed, district })
}

// Nothing is shown until the game that it comes from has been kept.
fn play(options: Options, edit save_name: Text) -> u8 {
  var file = options.save.map(named => save_file.open(named.path()))
  var game = first_game(options, file?.saved)
  keep(edit file, game)
  print(screen.title() + game.opening_titles())

  var input = io.stdin(), tried = List<Save>()
  loop {
    line = input.read_line() catch e { return io.report(2, "parade: {e}") }
    reply = game.respond((line else break).utf8_lossy())
    keep(edit file, game)
    if reply.wants_save {
      Console.print(start_saving(edit file, edit save_name, game, edit tried))
    }

    print(reply.lines)
    project(reply.finale)
    print(reply.epilogue)
    if reply.is_over { break }
  }

  0
}

fn keep(edit file: SaveFile?, game: Game) {
  if edit file is some(open) { open.keep(game.to_save()) }
}

// Returns the line that says how it went. It can't fail, since that would end the sitting.
fn start_saving(
  edit file: SaveFile?,
  edit save_name: Text,
  game: Game,
  edit tried: List<Save>,
) -> Text fails nothing {
  if file is some(open) and open.can_resume() { return "This sitting is already being saved." }

  file = none  // This lets go of a file that has changed, since its lock would be in the way.
  latest = game.to_save()
  file = save_file.explaining(() => save_file.take_over(default_save, latest, edit tried)) catch e {
    return "Not saved in {default_save}: {e.reason}"
  }

  save_name = default_save
  "Saved. To resume, start with --save {default_save}"
}

fn print(lines: [Text]) {
  for line in lines { Console.print(line) }
}

// A pipe or a file gets the same lines, with no pauses.
fn project(slides: [Slide]) {
  for slide in slides {
    print(slide.lines)
    if Terminal.is_terminal(:output) { _ = tasks.sleep(slide.hold) }
  }
}
