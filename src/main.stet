// The Parade Backs Out, a puzzle that's played a line at a time.
import ./grid { Spot }
import ./parade { Parade }

fn main() {
  var parade = Parade('N', Spot { x: 0, y: 0 })
  parade.join_front('O', Spot { x: 1, y: 0 })
  parade.join_front('O', Spot { x: 2, y: 0 })
  parade.join_front('N', Spot { x: 3, y: 0 })
  Console.print(parade.word())
}
