// Lets a test draw a small town, with one character for each spot.
//
//   #  wall     1 to 9  the marchers, from the leader     a to z  a bystander
//   .  alley    &       the bandstand's site              $       a piece
//   _  manhole  %       revolving door                    =       plank
//   ~  peel     @       pie                               !       the policeman
import ./grid { Spot }
import ./parade { Letter, Parade }
import ./props { Prop }
import ./scene { Event, Move, Policeman, Scene }
import ./streets { Streets }

pub data Sketch { streets: Streets, scene: Scene }

fn letter(byte: u8) -> Letter { Letter.of(byte) else panic("that isn't a capital letter") }

pub fn sketch(word: Str, drawing: Str) -> Sketch {
  rows = drawing.lines()
  var open = List<Spot>(), props = Map<Spot, Prop>(), marchers = Map<Int, Spot>()
  var site = Spot { x: -1, y: -1 }, policeman: Policeman? = none
  for y, row in rows {
    for x, mark in row.bytes {
      spot = Spot { x, y }
      if mark != '#' { open.push(spot) }
      match mark {
        '1'..='9' => marchers[Int(mark - '1')] = spot
        'a'..='z' => props[spot] = :bystander(letter(mark - 32))
        '$' => props[spot] = :piece(:roof)
        '_' => props[spot] = :gag(:manhole)
        '%' => props[spot] = :gag(:door)
        '=' => props[spot] = :gag(:plank)
        '~' => props[spot] = :gag(:peel)
        '@' => props[spot] = :gag(:pie)
        '!' => policeman = Policeman { at: spot }
        '&' => site = spot
        else => {}
      }
    }
  }

  last = word.size - 1
  var parade = Parade(letter(word[last]), marchers.get(last) else panic("a marcher is missing"))
  for i in reverse 0..last {
    parade.join_front(letter(word[i]), marchers.get(i) else panic("a marcher is missing"))
  }

  Sketch {
    streets: Streets(rows[0].size, rows.size, open, site),
    scene: Scene { parade, props, policeman },
  }
}

pub fn moves_of(keys: Str) -> List<Move> {
  keys.bytes.map(key => match key {
    'n' => Move.march(:north)
    'e' => Move.march(:east)
    's' => Move.march(:south)
    'w' => Move.march(:west)
    'f' => Move.about_face
    'm' => Move.mark_time
    else => panic("that isn't a move")
  })
}

// Plays the moves, and returns all that happened.
pub fn play(edit town: Sketch, keys: Str) -> List<Event> {
  var events = List<Event>()
  for move in moves_of(keys) { events.append(town.scene.play(town.streets, move)) }
  events
}
