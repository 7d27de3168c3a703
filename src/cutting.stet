// What a typed line should do to the film and the game, for the claims in game.stet. None of this
// is built. It's kept apart from the code that obeys a line, so that one slip can't change both.
import ./command { Command, Order }
import ./director
import ./district { District }
import ./film { Film, Frame, played }
import ./finish { is_same_or_better }
import ./game { Game }
import ./scene { Scene }
import ./shelf { Kept, Place }
import ./streets { Streets }

// The part of a film that orders can change.
pub spec data Cut { frames: [Frame], now: Scene }

pub spec fn cut_of(film: Film) -> Cut { Cut { frames: film.frames, now: film.now } }

// The film as it was when just that many moves had been made.
pub spec fn Cut.back_to(self, moves: Int) -> Cut {
  if 0 <= moves < @frames.size {
    Cut { frames: @frames[..moves], now: @frames[moves].before }
  } else {
    self
  }
}

pub spec fn Cut.before_last_move(self) -> Cut { @back_to(@frames.size - 1) }

// With no accident, it's the start of the film.
pub spec fn Cut.before_last_accident(self) -> Cut {
  @back_to(
    @frames.find_last_where(frame => frame.events.any(event => event.before != event.after)) else 0
  )
}

// Returns none if the order is refused. It leaves strides out, as if they were.
pub spec fn Cut.after_order(self, streets: Streets, order: Order) -> Cut? {
  match order {
    :undo => @before_last_move()
    :undo_accident => @before_last_accident()
    :move(move) => if played(streets, @now, move) is some((now, events)) {
      Cut { frames: @frames + [Frame { before: @now, move, events }], now }
    } else {
      none
    }
    :stride(_) => none
  }
}

// Obeys the orders in turn, until one is refused or the town is finished.
pub spec fn Cut.after_orders(self, streets: Streets, orders: [Order]) -> Cut {
  decreases orders.size

  order = orders.first() else return self
  next = @after_order(streets, order) else return self
  if next.now.is_finished(streets) { next } else { next.after_orders(streets, orders[1..]) }
}

pub proof fn one_undo(cut: Cut, streets: Streets, order: Order) {
  require order is :undo | :undo_accident
  claim identical(cut.after_orders(streets, [order]), cut.after_order(streets, order) else cut)
}

pub spec fn is_same_town(a: Film, b: Film) -> Bool {
  identical(a.streets, b.streets) and identical(a.opening(), b.opening())
}

// Nothing moves unless the player moves it. `is_where_asked` covers going to another reel or town.
pub spec fn has_obeyed(before: Film, typed: Command, after: Film) -> Bool {
  match typed {
    :look | :help | :hint | :scores | :replay | :save | :quit => identical(after, before)
    :restart => is_same_town(after, before) and after.frames.is_empty()
    :orders(orders) => is_same_town(after, before)
      and (orders.any(order => order is :stride(_))
        or identical(cut_of(after), cut_of(before).after_orders(before.streets, orders)))
    :next | :reel(_) | :town(_) => true
  }
}

// What the game has of a reel, whether that's showing or on the shelf.
pub spec fn kept_at(game: Game, place: Place) -> Kept {
  if place != game.place { return game.shelf.kept_at(place) }
  route = game.film.frames.map(frame => frame.move)
  Kept { route, is_prompted: game.is_prompted, best: game.best }
}

// The game is in the town that its seed gives, with what was kept of this reel.
pub spec fn has_resumed(game: Game, kept: Kept) -> Bool {
  town = director.make_town(game.place.seed, game.place.district)
  game.film.is_of(town.streets, town.opening, kept.route)
    and game.is_prompted == kept.is_prompted
    and game.best == kept.best
}

// Only `next`, `reel` and `town` lead to another town, and they find it as it was left.
pub spec fn is_where_asked(before: Game, typed: Command, after: Game) -> Bool {
  (from, to) = (before.place, after.place)
  match typed {
    :next if from.district.reel() == District.all.size => identical(after, before)
    :next => to.seed == from.seed
      and to.district.reel() == from.district.reel() + 1
      and has_resumed(after, kept_at(before, to))
    :reel(number) => to.seed == from.seed
      and to.district.reel() == number
      and has_resumed(after, kept_at(before, to))
    :town(seed) =>
      to.seed == seed and to.district == from.district and has_resumed(after, kept_at(before, to))
    else => to == from
  }
}

// Only moves, hints and restarts change what's kept of a reel, and only of the present one.
pub spec fn spares_other_reels(before: Game, typed: Command, after: Game) -> Bool {
  every place: Place {
    identical(kept_at(after, place), kept_at(before, place))
      or (place == before.place and typed is :orders(_) | :hint | :restart)
  }
}

pub spec fn has_noted_hints(before: Game, typed: Command, after: Game) -> Bool {
  match typed {
    :hint => after.is_prompted == (before.is_prompted or not before.film.is_finished())
    :restart => not after.is_prompted
    :next | :reel(_) | :town(_) => true
    else => after.is_prompted == before.is_prompted
  }
}

// No reel's best gets worse, and a new one is the present film's route, which has got home.
pub spec fn keeps_bests(before: Game, after: Game) -> Bool {
  every place: Place {
    (was, now) = (kept_at(before, place), kept_at(after, place))
    now.best == was.best
      or (is_same_or_better(now.best, was.best)
        and place == after.place
        and after.film.is_finished()
        and now.best is some(best)
        and best.route == now.route
        and best.is_prompted == after.is_prompted)
  }
}

// The best is at least as good as the present film.
pub spec fn has_counted_finish(game: Game) -> Bool {
  best = game.best else return false
  moves = game.film.frames.size
  best.route.size < moves
    or (best.route.size == moves and (game.is_prompted or not best.is_prompted))
}
