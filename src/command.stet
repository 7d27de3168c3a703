// Reads a typed line. The whole line is read before any of it is obeyed, so a mistake moves
// nothing.
import ./district { Reel }
import ./grid { Direction }
import ./scene { Move }

pub type Order =
  | move(Move)
  | stride(Direction)  // march on until there's something to decide
  | undo
  | undo_accident

pub type Command =
  | orders(List<Order>)
  | look
  | help
  | hint
  | scores
  | replay
  | save
  | restart
  | next
  | reel(Reel)
  | town(Int)
  | quit

pub type Mistake = unknown_word | bad_count | bad_reel | bad_town

const max_count = 99

type Count = Int where 1 <= it <= max_count

// It fails with a Mistake.
pub fn parse(line: Str) -> Command {
  claim if line == "u" { succeeds and result == :orders([:undo]) }
  claim if line == "U" { succeeds and result == :orders([:undo_accident]) }
  claim if line == "restart" { succeeds and result == :restart }

  lowered = line.lower_ascii()
  match lowered.words().list() {
    [] | ["look"] | ["l"] => :look
    ["help"] | ["?"] => :help
    ["hint"] | ["h"] => :hint
    ["scores"] => :scores
    ["replay"] => :replay
    ["save"] => :save
    ["restart"] => :restart
    ["next"] => :next
    ["quit"] | ["q"] | ["exit"] => :quit
    ["reel", number] =>
      :reel(Reel.of(number.to_int() else fail Mistake.bad_reel) else fail Mistake.bad_reel)
    ["reel", ..] => fail Mistake.bad_reel
    ["town", number] => :town(number.to_int() else fail Mistake.bad_town)
    ["town", ..] => fail Mistake.bad_town
    else => :orders(line.words().list().flat_map(word => parse_orders(word)))
  }
}

fn parse_orders(word: Str) -> List<Order> {
  claim if word == "u" { succeeds and result == [:undo] }
  claim if word == "U" { succeeds and result == [:undo_accident] }

  lowered = word.lower_ascii()
  if Direction.from_name(lowered) is some(direction) { return [:move(:march(direction))] }
  match lowered {
    "about-face" | "reverse" => [:move(:about_face)]
    "wait" => [:move(:mark_time)]
    "undo" => [:undo]
    else => parse_keys(word)
  }
}

// Reads keys such as `3enF`, each of which may have a count before it.
fn parse_keys(word: Str) -> List<Order> {
  var orders = List<Order>(), digits = ""
  for key in word.bytes {
    if key is '0'..='9' {
      digits.push(key)
      continue
    }

    order = order_for(key) else fail Mistake.unknown_word
    count = if digits.is_empty() { 1 } else { digits.to_int() else fail Mistake.bad_count }
    orders.grow_by(Count.of(count) else fail Mistake.bad_count, order)
    digits.clear()
  }

  if not digits.is_empty() { fail Mistake.bad_count }
  orders
}

table order_for(key: u8) -> Order? {
  'n'        => :move(:march(:north))
  'e'        => :move(:march(:east))
  's'        => :move(:march(:south))
  'w'        => :move(:march(:west))
  'N'        => :stride(:north)
  'E'        => :stride(:east)
  'S'        => :stride(:south)
  'W'        => :stride(:west)
  'f' or 'F' => :move(:about_face)
  'm' or 'M' => :move(:mark_time)
  'u'        => :undo
  'U'        => :undo_accident
  else       => none
}

fn key_for(move: Move) -> Str {
  match move {
    :march(direction) => direction.name.first_bytes(1)
    :about_face => "f"
    :mark_time => "m"
  }
}

// Writes moves as a player would type them, as in `3e n f`.
pub fn spell(moves: [Move]) -> Text {
  moves.chunks_by(move => move).map(alike => repeated(key_for(alike[0]), alike.size)).join(" ")
}

// Writes one key with its count, in several words if a count can't go that high.
pub fn repeated(key: Str, times: Size) -> Text {
  List
    .filled_by(times.ceil_div(max_count), i => {
      count = min(times - i * max_count, max_count)
      if count == 1 { "{key}" } else { "{count}{key}" }
    })
    .join(" ")
}
