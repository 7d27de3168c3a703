// A sitting at the pictures: it takes a typed line, and returns the lines to print.
import ./backlot { Backlot }
import ./cards
import ./command { Command, Mistake, Order }
import ./cutting {
  cut_of, has_counted_finish, has_noted_hints, has_obeyed, has_resumed, is_same_town,
  is_where_asked, keeps_bests, kept_at, one_undo, spares_other_reels,
}
import ./district { District }
import ./film { Film, Frame, film_of }
import ./finale { Slide, finale }
import ./finish { Finish }
import ./grid { Direction }
import ./prompter { Prompter }
import ./save { Save }
import ./scene { Event, Move, Refusal }
import ./screen { Standing }
import ./shelf { Can, Place, Shelf, Unsound }

// The fields that can be read from outside are those that cutting.stet speaks of.
pub type Game {
  pub readonly place: Place,
  pub readonly film: Film,
  pub readonly is_prompted: Bool = false,  // A hint has been given since the last restart.
  pub readonly best: Finish? = none,
  pub readonly shelf: Shelf = Shelf {},  // Its can for the present reel is out of date.
  prompter: Prompter,
  backlot: Backlot = Backlot(),
}

// The finale, if there is one, comes between the lines and the epilogue.
pub data Reply {
  lines: List<Text>,
  finale: List<Slide> = [],
  epilogue: List<Text> = [],
  wants_save: Bool = false,  // Saving, and saying how it went, are left to the caller.
  is_over: Bool = false,
}

// A sitting with nothing on its shelf.
pub fn Game.new(seed: Int, district: District) -> Game {
  claim result.place == Place { seed, district }
    and has_resumed(result, Shelf {}.kept_at(result.place))

  Game.resume(Shelf {}, Place { seed, district }) catch _ { panic("an empty can is sound") }
}

// Takes a film down from the shelf. It fails with Unsound.
pub fn Game.resume(take shelf: Shelf, place: Place, take backlot: Backlot = Backlot()) -> Game {
  claim if succeeds {
    result.place == place
      and has_resumed(result, (old shelf).kept_at(place))
      and identical(result.shelf, old shelf)
  }

  town = backlot.town_at(place)
  can = shelf.can_at(place)
  film = can.develop(town) else fail Unsound { place }
  prompter = Prompter(town.solution, can.rewrite)
  Game { place, film, prompter, is_prompted: can.is_prompted, best: can.best, shelf, backlot }
}

// The shelf, with the present film put back on it.
fn Game.packed(self) -> Shelf {
  claim every place: Place { identical(result.kept_at(place), kept_at(self, place)) }

  var shelf = copy @shelf
  shelf.cans[@place] = Can {
    route: @film.route(),
    rewrite: copy @prompter.rewrite,
    is_prompted: @is_prompted,
    best: copy @best,
  }

  shelf
}

pub fn Game.to_save(self) -> Save {
  claim result.last_shown == @place
  claim every place: Place { identical(result.shelf.kept_at(place), kept_at(self, place)) }

  Save { last_shown: @place, shelf: @packed() }
}

pub fn Game.opening_titles(self) -> List<Text> {
  screen.reel_card(@place.seed, @place.district)
    + screen.legend(@place.district)
    + screen.view(@film)
}

// It fails with Unsound if it would show a bad can from a save.
pub fn Game.respond(edit self, line: Str) -> Reply {
  spec was = cut_of(old @film)
  claim if command.parse(line) fails _ { identical(self, old self) }
  claim if command.parse(line) returns typed { has_obeyed(old @film, typed, @film) }
  claim if succeeds and command.parse(line) returns typed { is_where_asked(old self, typed, self) }
  claim if command.parse(line) returns typed { spares_other_reels(old self, typed, self) }
  claim if command.parse(line) returns typed { has_noted_hints(old self, typed, self) }
  claim if command.parse(line) returns :save {
    succeeds and result.wants_save and not result.is_over and identical(self, old self)
  }

  claim keeps_bests(old self, self)
  claim if line == "u" { identical(cut_of(@film), was.before_last_move()) } by {
    // A line of one undo is just that undo.
    one_undo(was, old @film.streets, :undo)
  }

  claim if line == "U" { identical(cut_of(@film), was.before_last_accident()) } by {
    // Likewise.
    one_undo(was, old @film.streets, :undo_accident)
  }

  claim if line == "restart" { identical(cut_of(@film), was.back_to(0)) }

  // Unless it's a replay, the finale is of this film, and comes when the parade gets home.
  claim if succeeds and not result.finale.is_empty() and not (command.parse(line) returns :replay) {
    @film.is_finished()
      and result.finale == finale(@film, @place.district)
      and has_counted_finish(self)
  }

  // A parade that's already home can get there again on a line that starts by undoing.
  claim if command.parse(line) returns :orders(orders)
      and @film.is_finished()
      and (not (old @film).is_finished() or orders.first() is some(:undo | :undo_accident)) {
    succeeds and not result.finale.is_empty()
  }

  typed = command.parse(line) catch mistake { return Reply { lines: [screen.correction(mistake)] } }
  @obey(typed)
}

fn Game.obey(edit self, typed: Command) -> Reply {
  claim if typed is :save {
    succeeds and result.wants_save and not result.is_over and identical(self, old self)
  }

  claim has_obeyed(old @film, typed, @film)
  claim if succeeds { is_where_asked(old self, typed, self) }
  claim spares_other_reels(old self, typed, self)
  claim has_noted_hints(old self, typed, self)
  claim keeps_bests(old self, self)
  claim if fails { typed is :next | :reel(_) | :town(_) | :scores }

  lines = match typed {
    :orders(orders) => return @carry_out(orders)
    :look => screen.legend(@place.district) + screen.view(@film)
    :help => screen.help()
    :hint if @film.is_finished() => ["The prompter has gone home."]
    :hint => {
      @is_prompted = true
      [screen.whisper(@prompter.hint(@film))]
    }
    :scores => screen.scores(@place.seed, @standings())
    :replay => return @replay()
    :save => return Reply { lines: [], wants_save: true }
    :restart => {
      while @film.undo() is not none {}
      @is_prompted = false
      @opening_titles()
    }
    :next => @go_on()
    :reel(reel) => @go_to(Place { ..@place, district: District.all[reel - 1] })
    :town(seed) => @go_to(Place { ..@place, seed })
    :quit => cards.card(["Please take your hats with you."])
  }

  Reply { lines, is_over: typed is :quit }
}

fn Game.standings(edit self) -> List<Standing> {
  shelf = @packed()
  var standings = List<Standing>()
  for district in District.all {
    place = Place { ..@place, district }
    can = shelf.can_at(place)
    film = can.develop(@backlot.town_at(place)) else fail Unsound { place }
    standings.push(Standing { best: can.best, moves: can.route.size, is_home: film.is_finished() })
  }

  standings
}

fn Game.replay(self) -> Reply {
  claim result.finale.is_empty() == (@best is none)
  claim if @best is some(best) {
    film_of(@film.streets, @film.opening(), best.route) is some(film)
      and result.finale == finale(film, @place.district)
  }

  best = @best else return Reply { lines: ["This reel has no finish to replay yet."] }
  film = film_of(@film.streets, @film.scene_after(0), best.route) else panic("a best gets home")
  Reply {
    lines: [],
    finale: finale(film, @place.district),
    epilogue: ["Route: {command.spell(best.route)}"] + screen.view(@film),
  }
}

fn Game.go_on(edit self) -> List<Text> {
  district = @place.district.next()
    else return ["That was the last reel. For another town, type its number, as in: town 1927"]

  @go_to(Place { ..@place, district })
}

fn Game.go_to(edit self, destination: Place) -> List<Text> {
  claim every place: Place { identical(kept_at(self, place), kept_at(old self, place)) }

  self = Game.resume(@packed(), destination, copy @backlot)
  @opening_titles()
}

// The orders after a refused one are dropped, since they were meant for a parade that had obeyed
// it.
fn Game.carry_out(edit self, orders: [Order]) -> Reply {
  spec due = cut_of(old @film).after_orders(old @film.streets, orders)
  spec has_no_stride = orders.all(order => order is not :stride(_))
  claim if has_no_stride { identical(cut_of(@film), due) }
  claim is_same_town(@film, old @film)
  claim keeps_bests(old self, self)
  claim if not result.finale.is_empty() {
    @film.is_finished()
      and result.finale == finale(@film, @place.district)
      and has_counted_finish(self)
  }

  claim if @film.is_finished()
      and (not (old @film).is_finished() or orders.first() is some(:undo | :undo_accident)) {
    not result.finale.is_empty()
  }

  var lines = List<Text>()
  for done, order in orders {
    invariant if has_no_stride {
      identical(cut_of(@film).after_orders(@film.streets, orders[done..]), due)
    }

    @follow(order, edit lines) catch reason {
      lines.push(screen.objection(reason, @film.now.parade.word()))
      break
    }

    if @film.is_finished() {
      epilogue: List<Text> = [screen.onward(@place.district), @record_finish()]
      return Reply {
        lines: lines + screen.view(@film),
        finale: finale(@film, @place.district),
        epilogue,
      }
    }
  }

  Reply { lines: lines + screen.view(@film) }
}

// Returns the line that says whether it's a new best.
fn Game.record_finish(edit self) -> Text {
  finish = Finish { route: @film.route(), is_prompted: @is_prompted }
  if @best is some(best) and not finish.beats(best) { return screen.verdict(best, is_new: false) }
  @best = finish
  screen.verdict(finish, is_new: true)
}

// It fails with a Refusal.
fn Game.follow(edit self, order: Order, edit lines: List<Text>) {
  spec due = cut_of(old @film).after_order(old @film.streets, order)
  claim if order is not :stride(_) { succeeds == (due is not none) }
  claim if due is some(cut) { identical(cut_of(@film), cut) }
  claim if fails { identical(@film, old @film) }
  claim is_same_town(@film, old @film)

  match order {
    :move(move) => _ = @play(move, edit lines)
    :stride(direction) => @stride(direction, edit lines)
    :undo => @rewind(_ => true, edit lines)
    :undo_accident => @rewind(events => events.any(event => event.is_accident()), edit lines)
  }
}

fn Game.play(edit self, move: Move, edit lines: List<Text>) -> List<Event> {
  claim succeeds == ((old @film.now).refusal(old @film.streets, move) is none)
  claim if fails { identical(@film, old @film) }
  claim if succeeds {
    identical(
      @film.frames,
      old @film.frames + [Frame { before: old @film.now, move, events: result }],
    )
  }

  claim is_same_town(@film, old @film)

  cue = @place.seed % 1000 + @film.frames.size
  events = @film.play(move)
  for i, event in events { lines.append(cards.announce(event, cue + i)) }
  if move is :march(_) and @film.now.is_stuck(@film.streets) {
    lines.append(cards.stuck(@film.now.parade.word(), cue))
  }

  events
}

// Follows the alley round its bends. It stops at a junction, before a bystander or a gag, and after
// an accident.
fn Game.stride(edit self, first: Direction, edit lines: List<Text>) {
  // It's refused only at its first step, and all that it does is march.
  spec start = old @film.frames.size
  claim succeeds == ((old @film.now).refusal(old @film.streets, :march(first)) is none)
  claim if fails { identical(@film, old @film) }
  claim if succeeds {
    @film.frames.size > start
      and identical(@film.frames[..start], old @film.frames)
      and @film.frames[start].move == :march(first)
  }

  claim every i in start..@film.frames.size { @film.frames[i].move is :march(_) }
  claim is_same_town(@film, old @film)

  var direction = first
  loop {
    invariant is_same_town(@film, old @film)
    invariant @film.frames.size >= start and identical(@film.frames[..start], old @film.frames)
    invariant every i in start..@film.frames.size { @film.frames[i].move is :march(_) }
    invariant if @film.frames.size == start {
      identical(@film, old @film) and direction == first
    } else {
      @film.frames[start].move == :march(first)
        and @film.now.refusal(@film.streets, :march(direction)) is none
        and (old @film.now).refusal(old @film.streets, :march(first)) is none
    }

    from = @film.now.parade.front()
    events = @play(:march(direction), edit lines)
    if events.any(event => event.is_accident()) or @film.is_finished() { return }

    at = @film.now.parade.front()
    [onward] = @film.streets.exits(at).filter(way => at.step(way) != from) else return
    if @film.now.refusal(@film.streets, :march(onward)) is not none { return }
    if @film.now.props.get(at.step(onward)) is some(:bystander(_) | :gag(_)) { return }
    direction = onward
  }
}

// Undoes moves, up to and including the first whose events are far enough back.
fn Game.rewind(edit self, is_enough: fn([Event]) -> Bool, edit lines: List<Text>) {
  spec was = cut_of(old @film)
  claim identical(
    cut_of(@film),
    was.back_to(was.frames.find_last_where(frame => is_enough(frame.events)) else 0),
  )
  claim is_same_town(@film, old @film)

  while @film.undo() is some(frame) {
    invariant @film.frames.size <= was.frames.size
      and identical(cut_of(@film), was.back_to(@film.frames.size))
    invariant every i in @film.frames.size..was.frames.size { not is_enough(was.frames[i].events) }

    for _, event in reverse frame.events {
      if event.is_accident() {
        lines.push("Cranking back: {event.after} is {event.before} again.")
      }
    }

    if is_enough(frame.events) { return }
  }

  start = "The film is back at its first frame."
  if lines.last() != start { lines.push(start) }
}
