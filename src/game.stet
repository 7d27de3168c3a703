// A sitting at the pictures: it takes a typed line, and returns the lines to print.
import ./cards
import ./command { Command, Mistake, Order }
import ./director
import ./district { District }
import ./film { Film }
import ./finale { Slide, finale }
import ./grid { Direction }
import ./prompter { Prompter }
import ./scene { Event, Move, Refusal }
import ./screen

pub type Game { seed: Int, district: District, film: Film, prompter: Prompter }

// The finale, if there is one, comes after the lines.
pub data Reply { lines: List<Text>, finale: List<Slide> = [], is_over: Bool = false }

pub fn Game.new(seed: Int, district: District) -> Game {
  town = director.make_town(seed, district)
  Game { seed, district, film: Film(town.streets, town.opening), prompter: Prompter(town.solution) }
}

pub fn Game.opening_titles(self) -> List<Text> {
  screen.reel_card(@seed, @district) + screen.legend(@district) + screen.view(@film)
}

pub fn Game.respond(edit self, line: Str) -> Reply {
  typed = command.parse(line) catch mistake { return Reply { lines: [screen.correction(mistake)] } }
  @obey(typed)
}

fn Game.obey(edit self, typed: Command) -> Reply {
  // Nothing moves unless the player moves it.
  claim if typed is :look | :help | :hint | :quit { identical(@film, old @film) }

  lines = match typed {
    :orders(orders) => return @carry_out(orders)
    :look => screen.legend(@district) + screen.view(@film)
    :help => screen.help()
    :hint if @film.is_finished() => ["The prompter has gone home."]
    :hint => [screen.whisper(@prompter.hint(@film))]
    :restart => {
      while @film.undo() is not none {}
      @opening_titles()
    }
    :next => @go_on()
    :reel(reel) => @go_to(@seed, District.all[reel - 1])
    :town(seed) => @go_to(seed, @district)
    :quit => cards.card(["Please take your hats with you."])
  }

  Reply { lines, is_over: typed is :quit }
}

fn Game.go_on(edit self) -> List<Text> {
  district = District.all.get(Int(@district) + 1)
    else return ["That was the last reel. For another town, type its number, as in: town 1927"]

  @go_to(@seed, district)
}

fn Game.go_to(edit self, seed: Int, district: District) -> List<Text> {
  self = Game(seed, district)
  @opening_titles()
}

// The orders after a refused one are dropped, since they were meant for a parade that had obeyed
// it.
fn Game.carry_out(edit self, orders: [Order]) -> Reply {
  var lines = List<Text>()
  for order in orders {
    match order {
      :move(move) => _ = @play(move, edit lines)
      :stride(direction) => @stride(direction, edit lines)
      :undo => @rewind(_ => true, edit lines)
      :undo_accident => @rewind(events => events.any(event => event.is_accident()), edit lines)
    } catch reason {
      lines.push(screen.objection(reason, @film.now.parade.word()))
      break
    }

    if @film.is_finished() {
      return Reply { lines: lines + screen.view(@film), finale: finale(@film, @district) }
    }
  }

  Reply { lines: lines + screen.view(@film) }
}

fn Game.play(edit self, move: Move, edit lines: List<Text>) -> List<Event> {
  cue = @seed % 1000 + @film.frames.size
  events = @film.play(move)
  for i, event in events { lines.append(cards.announce(event, cue + i)) }
  if move is :march(_) and @film.now.is_stuck(@film.streets) {
    lines.append(cards.stuck(@film.now.parade.word(), cue))
  }

  events
}

// Follows the alley round its bends. It stops at a junction, before a bystander or a gag, and after
// an accident.
fn Game.stride(edit self, first: Direction, edit lines: List<Text>) {
  var direction = first
  loop {
    from = @film.now.parade.front()
    events = @play(:march(direction), edit lines)
    if events.any(event => event.is_accident()) or @film.is_finished() { return }

    at = @film.now.parade.front()
    [onward] = @film.streets.exits(at).filter(way => at.step(way) != from) else return
    if @film.now.refusal(@film.streets, :march(onward)) is not none { return }
    if @film.now.props.get(at.step(onward)) is some(:bystander(_) | :gag(_)) { return }
    direction = onward
  }
}

// Undoes moves, up to and including the first whose events are far enough back.
fn Game.rewind(edit self, is_enough: fn([Event]) -> Bool, edit lines: List<Text>) {
  while @film.undo() is some(frame) {
    for _, event in reverse frame.events {
      if event.is_accident() {
        lines.push("Cranking back: {event.after} is {event.before} again.")
      }
    }

    if is_enough(frame.events) { return }
  }

  start = "The film is back at its first frame."
  if lines.last() != start { lines.push(start) }
}
