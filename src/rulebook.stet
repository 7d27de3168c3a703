// What a move should do, for the claims in scene.stet. None of this is built. It works on plain
// lists, and is kept apart from the code that plays a move, so that one slip can't change both.
import ./grid { Spot, touches }
import ./parade { Letter }
import ./props { Gag }
import ./scene { Event, Move, Policeman, Scene }

// Every gag spares a lone marcher, and a plank needs a middle one.
pub spec fn finds_a_victim(gag: Gag, size: Int) -> Bool {
  size >= 2 and (gag is not :plank or size % 2 == 1)
}

// What a parade spells once it has set a gag off.
pub spec fn after_gag(gag: Gag, was: [Letter]) -> [Letter] {
  if not finds_a_victim(gag, was.size) { return was }
  match gag {
    :manhole => was[..was.size - 1]
    :door => [was[1], was[0]] + was[2..]
    :plank => was[..was.size / 2] + was[was.size / 2 + 1..]
    :peel => was[1..] + [was[0]]
    :pie => ['O'] + was[1..]
  }
}

// The parade after its own part of a move, before the policeman has his turn. `emptied` lists the
// spots whose bystander has joined, whose piece was picked up or whose gag is used up.
pub spec data Outcome { letters: [Letter], spots: [Spot], emptied: [Spot] = [] }

// `to` is where a march took the leader.
pub spec fn after_move(before: Scene, move: Move, to: Spot) -> Outcome {
  letters = before.parade.letters
  spots = before.parade.spots
  match move {
    :march(_) => after_march(before, to)
    :about_face => Outcome { letters: letters.reversed(), spots: spots.reversed() }
    :mark_time => Outcome { letters, spots }
  }
}

pub spec fn after_march(before: Scene, to: Spot) -> Outcome {
  was = before.parade.letters
  if before.props.get(to) is some(:bystander(letter)) {
    return Outcome { letters: [letter] + was, spots: [to] + before.parade.spots, emptied: [to] }
  }

  // Everybody takes a step.
  spots = [to] + before.parade.spots[..was.size - 1]
  var due = Outcome { letters: was, spots }
  if before.props.get(to) is some(:piece(_)) { due = Outcome { ..due, emptied: [to] } }

  // Each gag looks for its own marcher: the first, the middle one or the last.
  due = after_meeting(before, :door, spots[0], due)
  due = after_meeting(before, :peel, spots[0], due)
  due = after_meeting(before, :pie, spots[0], due)
  due = after_meeting(before, :plank, spots[was.size / 2], due)
  due = after_meeting(before, :manhole, spots[was.size - 1], due)

  // If that has left somebody else last, a manhole under them gets its turn.
  if due.letters.size == was.size { return due }
  after_meeting(before, :manhole, spots[due.letters.size - 1], due)
}

// The gag strikes if it's on that spot and finds a victim. Any gap closes toward the front.
spec fn after_meeting(before: Scene, gag: Gag, spot: Spot, due: Outcome) -> Outcome {
  require due.letters.size == due.spots.size

  if not is_at(before, gag, spot) or not finds_a_victim(gag, due.letters.size) { return due }
  letters = after_gag(gag, due.letters)
  emptied = if gag is :door | :plank { due.emptied } else { due.emptied + [spot] }
  Outcome { letters, spots: due.spots[..letters.size], emptied }
}

pub spec fn is_at(scene: Scene, gag: Gag, spot: Spot) -> Bool {
  scene.props.get(spot) is some(:gag(there)) and there == gag
}

pub spec fn has_props_left(before: Scene, emptied: [Spot], after: Scene) -> Bool {
  every spot: Spot {
    after.props.get(spot) == if emptied.has(spot) { none } else { before.props.get(spot) }
  }
}

// The policeman joins if he's on his feet, beside the last marcher, and not under the parade.
pub spec fn catches_up(policeman: Policeman, spots: [Spot]) -> Bool {
  policeman.dazed == 0
    and not spots.has(policeman.at)
    and spots.last() is some(last)
    and touches(policeman.at, last)
}

// Each event starts from the word that the one before it left, and the last leaves these letters.
pub spec fn lead_up_to(events: [Event], letters: [u8]) -> Bool {
  (every i in 1..events.size { events[i].before == events[i - 1].after })
    and (events.is_empty() or events[events.size - 1].after.bytes == letters)
}

// What the parade spelled before those events.
pub spec fn first_word(events: [Event], letters: [u8]) -> [u8] {
  if events.is_empty() { letters } else { events[0].before.bytes }
}
