// The film of a game so far. It keeps a whole picture from before each move, so undo needs no
// knowledge of the rules.
import ./cutting { cut_of }
import ./scene { Event, Move, Scene }
import ./streets { Streets }

pub data Frame { before: Scene, move: Move, events: List<Event> }

pub type Film {
  pub readonly streets: Streets,
  pub readonly frames: List<Frame>,
  pub readonly now: Scene,
}
  // The film has no cuts: each move leads, under the rules, to the next frame or to the present.
  claim every i in 1..@frames.size { leads_to(@streets, @frames[i - 1], @frames[i].before) }
  claim if @frames.last() is some(frame) { leads_to(@streets, frame, @now) }
  // Nothing changes where it began.
  claim every method { identical(@opening(), (old self).opening()) }

// The rules allow the frame's move, and give just its events and this scene.
pub spec fn leads_to(streets: Streets, frame: Frame, after: Scene) -> Bool {
  played(streets, frame.before, frame.move) is some((scene, events))
    and identical(scene, after)
    and events == frame.events
}

// Scene.play in a form that a claim can call. Returns none if the move is refused.
pub fn played(streets: Streets, before: Scene, move: Move) -> (Scene, List<Event>)? {
  var scene = copy before
  events = scene.play(streets, move) catch _ { return none }
  (scene, events)
}

// The scene that the film starts with.
pub spec fn Film.opening(self) -> Scene {
  if @frames.is_empty() { @now } else { @frames[0].before }
}

pub fn Film.new(take streets: Streets, take opening: Scene) -> Film {
  claim result.frames.is_empty()
    and identical(result.now, opening)
    and identical(result.streets, streets)

  Film { streets, frames: [], now: opening }
}

pub spec fn Film.is_of(self, streets: Streets, opening: Scene, route: [Move]) -> Bool {
  identical(@streets, streets)
    and identical(@opening(), opening)
    and @frames.size == route.size
    and every i in 0..route.size { @frames[i].move == route[i] }
}

// Films a whole route. Returns none if the rules refuse any of it.
pub fn film_of(streets: Streets, opening: Scene, route: [Move]) -> Film? {
  claim if result is some(film) { film.is_of(streets, opening, route) }

  // Any film comes back exactly, frame for frame, from its town and its route.
  claim every original: Film {
    if original.is_of(streets, opening, route) {
      result is some(film) and identical(film, original)
    }
  }

  var film = Film(streets, opening)
  for done, move in route {
    invariant every original: Film {
      if original.is_of(streets, opening, route) {
        identical(cut_of(film), cut_of(original).back_to(done))
      }
    }

    _ = film.play(move) catch _ { return none }
  }

  film
}

pub fn Film.is_finished(self) -> Bool { @now.is_finished(@streets) }
pub fn Film.route(self) -> List<Move> { @frames.map(frame => frame.move) }

// Plays a move and films it. It fails with a Refusal, which isn't filmed.
pub fn Film.play(edit self, move: Move) -> List<Event> {
  claim succeeds == ((old @now).refusal(@streets, move) is none)
  claim if fails { identical(self, old self) }
  claim if succeeds {
    identical(@frames, old @frames + [Frame { before: old @now, move, events: result }])
  }

  claim identical(@streets, old @streets)

  before = copy @now
  events = @now.play(@streets, move)
  @frames.push(Frame { before, move, events })
  events
}

// Takes back the last move, and returns its frame. Returns none at the start of the film.
pub fn Film.undo(edit self) -> Frame? {
  claim (result is none) == (old @frames).is_empty()
  claim if result is none { identical(self, old self) }
  claim if result is some(frame) {
    identical(old @frames, @frames + [frame]) and identical(@now, frame.before)
  }

  claim identical(@streets, old @streets)

  frame = try @frames.pop()
  @now = frame.before
  frame
}

// Any move, once undone, leaves no trace. That includes the earlier frames, so it holds for any
// number of moves and as many undos.
pub fn undo_is_faithful(film: Film, move: Move) -> ProofOnly<Bool> {
  claim result

  var rewound = copy film
  _ = rewound.play(move) catch _ { return proof_only(identical(rewound, film)) }
  _ = rewound.undo()
  proof_only(identical(rewound, film))
}

// One picture of a replay, with the moves that led to it from the picture before.
pub data Still { scene: Scene, moves: List<Frame> }

// The town as it was after that many moves.
pub fn Film.scene_after(self, moves: Size) -> Scene {
  require moves <= @frames.size
  claim if moves == 0 { identical(result, @opening()) }
  claim if moves > 0 { leads_to(@streets, @frames[moves - 1], result) }

  if moves < @frames.size { @frames[moves].before } else { @now }
}

// The whole film, two moves to a picture. An odd move at the end has a picture to itself.
pub fn Film.at_double_speed(self) -> List<Still> {
  claim result.size == (@frames.size + 1) / 2
  claim every i in 0..result.size { shows(self, result[i], i) }

  var stills = List<Still>()
  for i in 0..(@frames.size + 1) / 2 {
    end = min(2 * i + 2, @frames.size)
    stills.push(Still { scene: @scene_after(end), moves: copy @frames[2 * i..end] })
  }

  stills
}

spec fn shows(film: Film, still: Still, i: Int) -> Bool {
  if i < 0 or 2 * i >= film.frames.size {
    false
  } else if 2 * i + 2 < film.frames.size {
    identical(still.moves, film.frames[2 * i..2 * i + 2])
      and identical(still.scene, film.frames[2 * i + 2].before)
  } else {
    identical(still.moves, film.frames[2 * i..]) and identical(still.scene, film.now)
  }
}
