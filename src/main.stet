// The Parade Backs Out, a puzzle that's played a line at a time.
import cli
import io
import tasks
import ./district { District, Reel }
import ./finale { Slide }
import ./game { Game }
import ./screen

// Lead a parade of lettered marchers through a town of dead ends.
data Options {
  town: Int?,      // play town number N, which is the same every time
  reel: Reel = 1,  // start at reel N
}

Options is cli.Cli { town as "--town N", reel as "--reel N" }

// A town that's left to chance gets a number that's easy to pass on.
const short_seeds = 10_000

fn main() -> u8 {
  options = cli.read<Options>("parade") catch e { return cli.report(e) }
  var game = Game(options.town else Random.below(short_seeds), District.all[options.reel - 1])
  print(screen.title() + game.opening_titles())

  var input = io.stdin()
  loop {
    line = input.read_line() catch e { return io.report(2, "parade: {e}") }
    reply = game.respond((line else break).utf8_lossy())
    print(reply.lines)
    project(reply.finale)
    print(reply.epilogue)
    if reply.is_over { break }
  }

  0
}

fn print(lines: [Text]) {
  for line in lines { Console.print(line) }
}

// A pipe or a file gets the same lines, with no pauses.
fn project(slides: [Slide]) {
  for slide in slides {
    print(slide.lines)
    if Terminal.is_terminal(:output) { _ = tasks.sleep(slide.hold) }
  }
}
