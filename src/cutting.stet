// What typed orders should do to the film, for the claims in game.stet. None of this is built.
import ./command { Command, Order }
import ./film { Film, Frame, played }
import ./scene { Scene }
import ./streets { Streets }

// The part of a film that orders can change.
pub spec data Cut { frames: [Frame], now: Scene }

pub spec fn cut_of(film: Film) -> Cut { Cut { frames: film.frames, now: film.now } }

// The film as it was when just that many moves had been made.
pub spec fn Cut.back_to(self, moves: Int) -> Cut {
  if 0 <= moves < @frames.size {
    Cut { frames: @frames[..moves], now: @frames[moves].before }
  } else {
    self
  }
}

pub spec fn Cut.before_last_move(self) -> Cut { @back_to(@frames.size - 1) }

// With no accident, it's the start of the film.
pub spec fn Cut.before_last_accident(self) -> Cut {
  @back_to(
    @frames.find_last_where(frame => frame.events.any(event => event.before != event.after)) else 0
  )
}

// Returns none if the order is refused. It leaves strides out, as if they were.
pub spec fn Cut.after_order(self, streets: Streets, order: Order) -> Cut? {
  match order {
    :undo => @before_last_move()
    :undo_accident => @before_last_accident()
    :move(move) => if played(streets, @now, move) is some((now, events)) {
      Cut { frames: @frames + [Frame { before: @now, move, events }], now }
    } else {
      none
    }
    :stride(_) => none
  }
}

// Obeys the orders in turn, until one is refused or the town is finished.
pub spec fn Cut.after_orders(self, streets: Streets, orders: [Order]) -> Cut {
  decreases orders.size

  order = orders.first() else return self
  next = @after_order(streets, order) else return self
  if next.now.is_finished(streets) { next } else { next.after_orders(streets, orders[1..]) }
}

pub proof fn one_undo(cut: Cut, streets: Streets, order: Order) {
  require order is :undo | :undo_accident
  claim identical(cut.after_orders(streets, [order]), cut.after_order(streets, order) else cut)
}

pub spec fn is_same_town(a: Film, b: Film) -> Bool {
  identical(a.streets, b.streets) and identical(a.opening(), b.opening())
}

// Game.is_where_asked covers going to another reel or town.
pub spec fn has_obeyed(before: Film, typed: Command, after: Film) -> Bool {
  match typed {
    :look | :help | :hint | :scores | :replay | :save | :quit => identical(after, before)
    :restart => is_same_town(after, before) and after.frames.is_empty()
    :orders(orders) => is_same_town(after, before)
      and (orders.any(order => order is :stride(_))
        or identical(cut_of(after), cut_of(before).after_orders(before.streets, orders)))
    :next | :reel(_) | :town(_) => true
  }
}
