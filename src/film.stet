// The film of a game so far. It keeps a whole picture from before each move, so undo needs no
// knowledge of the rules.
import ./scene { Event, Move, Scene }
import ./streets { Streets }

pub data Frame { before: Scene, move: Move, events: List<Event> }

pub type Film {
  pub readonly streets: Streets,
  pub readonly frames: List<Frame>,
  pub readonly now: Scene,
}

pub fn Film.new(take streets: Streets, take opening: Scene) -> Film {
  Film { streets, frames: [], now: opening }
}

pub fn Film.is_finished(self) -> Bool { @now.is_finished(@streets) }
pub fn Film.route(self) -> List<Move> { @frames.map(frame => frame.move) }

// Plays a move and films it. It fails with a Refusal, which isn't filmed.
pub fn Film.play(edit self, move: Move) -> List<Event> {
  claim if fails { identical(self, old self) }
  claim if succeeds {
    identical(@frames, old @frames + [Frame { before: old @now, move, events: result }])
  }

  claim identical(@streets, old @streets)

  before = copy @now
  events = @now.play(@streets, move)
  @frames.push(Frame { before, move, events })
  events
}

// Takes back the last move, and returns its frame. Returns none at the start of the film.
pub fn Film.undo(edit self) -> Frame? {
  claim (result is none) == (old @frames).is_empty()
  claim if result is none { identical(self, old self) }
  claim if result is some(frame) {
    identical(old @frames, @frames + [frame]) and identical(@now, frame.before)
  }

  claim identical(@streets, old @streets)

  frame = try @frames.pop()
  @now = frame.before
  frame
}

// Any move, once undone, leaves no trace. That includes the earlier frames, so it holds for any
// number of moves and as many undos.
pub fn undo_is_faithful(film: Film, move: Move) -> ProofOnly<Bool> {
  claim result

  var rewound = copy film
  _ = rewound.play(move) catch _ { return proof_only(identical(rewound, film)) }
  _ = rewound.undo()
  proof_only(identical(rewound, film))
}
