// What a move should do, for the claims in scene.stet. None of this is built. It works on plain
// lists, and is kept apart from the code that plays a move, so that one slip can't change both.
import ./grid { Spot }
import ./parade { Letter }
import ./props { Gag, Prop }
import ./scene { Move, Scene }

// Every gag spares a lone marcher, and a plank needs a middle one.
pub spec fn finds_a_victim(gag: Gag, size: Int) -> Bool {
  size >= 2 and (gag is not :plank or size % 2 == 1)
}

// What a parade spells once it has set a gag off.
pub spec fn after_gag(gag: Gag, was: [Letter]) -> [Letter] {
  if not finds_a_victim(gag, was.size) { return was }
  match gag {
    :manhole => was[..was.size - 1]
    :door => [was[1], was[0]] + was[2..]
    :plank => was[..was.size / 2] + was[was.size / 2 + 1..]
    :peel => was[1..] + [was[0]]
    :pie => ['O'] + was[1..]
  }
}

// The parade after its own part of a move, before the policeman has his turn.
pub spec data Outcome { letters: [Letter], spots: [Spot] }

// `to` is where a march took the leader.
pub spec fn after_move(before: Scene, move: Move, to: Spot) -> Outcome {
  letters = before.parade.letters
  spots = before.parade.spots
  match move {
    :march(_) => after_march(before, to)
    :about_face => Outcome { letters: letters.reversed(), spots: spots.reversed() }
    :mark_time => Outcome { letters, spots }
  }
}

pub spec fn after_march(before: Scene, to: Spot) -> Outcome {
  was = before.parade.letters
  if before.props.get(to) is some(:bystander(letter)) {
    return Outcome { letters: [letter] + was, spots: [to] + before.parade.spots }
  }

  // Everybody takes a step. Then each gag looks under its own marcher: the first, the middle one
  // or the last.
  spots = [to] + before.parade.spots[..was.size - 1]
  var letters: [Letter] = was
  if before.props.get(to) is some(:gag(gag)) and gag is :door | :peel | :pie {
    letters = after_gag(gag, letters)
  }

  if is_at(before, :plank, spots[was.size / 2]) { letters = after_gag(:plank, letters) }
  if is_at(before, :manhole, spots[was.size - 1]) { letters = after_gag(:manhole, letters) }

  // If that has left somebody else last, a manhole under them gets its turn.
  if letters.size < was.size and is_at(before, :manhole, spots[letters.size - 1]) {
    letters = after_gag(:manhole, letters)
  }

  Outcome { letters, spots: spots[..letters.size] }
}

pub spec fn is_at(scene: Scene, gag: Gag, spot: Spot) -> Bool {
  scene.props.get(spot) is some(:gag(there)) and there == gag
}
