// The Parade Backs Out, a puzzle that's played a line at a time.
import cli
import ./director
import ./district { District, Reel }
import ./picture

// Lead a parade of lettered marchers through a town of dead ends.
data Options {
  town: Int?,      // play town number N, which is the same every time
  reel: Reel = 1,  // start at reel N
}

Options is cli.Cli { town as "--town N", reel as "--reel N" }

fn main() -> u8 {
  options = cli.read<Options>("parade") catch e { return cli.report(e) }
  town = director.make_town(options.town else Random.below(10_000), District.all[options.reel - 1])
  for row in picture.draw(town.streets, town.opening) { Console.print(row) }
  0
}
