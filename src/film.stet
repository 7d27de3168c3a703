// The film of a game so far. It keeps a whole picture from before each move, so undo needs no
// knowledge of the rules.
import ./scene { Event, Move, Scene }
import ./streets { Streets }

pub data Frame { before: Scene, move: Move, events: List<Event> }

pub type Film {
  pub readonly streets: Streets,
  pub readonly frames: List<Frame>,
  pub readonly now: Scene,
}

pub fn Film.new(take streets: Streets, take opening: Scene) -> Film {
  Film { streets, frames: [], now: opening }
}

pub fn Film.is_finished(self) -> Bool { @now.is_finished(@streets) }
pub fn Film.route(self) -> List<Move> { @frames.map(frame => frame.move) }

// Plays a move and films it. It fails with a Refusal, which isn't filmed.
pub fn Film.play(edit self, move: Move) -> List<Event> {
  claim succeeds == ((old @now).refusal(@streets, move) is none)
  claim if fails { identical(self, old self) }
  claim if succeeds {
    identical(@frames, old @frames + [Frame { before: old @now, move, events: result }])
  }

  claim identical(@streets, old @streets)

  before = copy @now
  events = @now.play(@streets, move)
  @frames.push(Frame { before, move, events })
  events
}

// Takes back the last move, and returns its frame. Returns none at the start of the film.
pub fn Film.undo(edit self) -> Frame? {
  claim (result is none) == (old @frames).is_empty()
  claim if result is none { identical(self, old self) }
  claim if result is some(frame) {
    identical(old @frames, @frames + [frame]) and identical(@now, frame.before)
  }

  claim identical(@streets, old @streets)

  frame = try @frames.pop()
  @now = frame.before
  frame
}

// Any move, once undone, leaves no trace. That includes the earlier frames, so it holds for any
// number of moves and as many undos.
pub fn undo_is_faithful(film: Film, move: Move) -> ProofOnly<Bool> {
  claim result

  var rewound = copy film
  _ = rewound.play(move) catch _ { return proof_only(identical(rewound, film)) }
  _ = rewound.undo()
  proof_only(identical(rewound, film))
}

// One picture of a replay, with the moves that led to it from the picture before.
pub data Still { scene: Scene, moves: List<Frame> }

// The town as it was after that many moves.
pub fn Film.scene_after(self, moves: Size) -> Scene {
  require moves <= @frames.size

  if moves < @frames.size { @frames[moves].before } else { @now }
}

// The whole film, two moves to a picture. An odd move at the end has a picture to itself.
pub fn Film.at_double_speed(self) -> List<Still> {
  claim result.size == (@frames.size + 1) / 2
  claim every i in 0..result.size { shows(self, result[i], i) }

  var stills = List<Still>()
  for i in 0..(@frames.size + 1) / 2 {
    end = min(2 * i + 2, @frames.size)
    stills.push(Still { scene: @scene_after(end), moves: copy @frames[2 * i..end] })
  }

  stills
}

spec fn shows(film: Film, still: Still, i: Int) -> Bool {
  if i < 0 or 2 * i >= film.frames.size {
    false
  } else if 2 * i + 2 < film.frames.size {
    identical(still.moves, film.frames[2 * i..2 * i + 2])
      and identical(still.scene, film.frames[2 * i + 2].before)
  } else {
    identical(still.moves, film.frames[2 * i..]) and identical(still.scene, film.now)
  }
}
