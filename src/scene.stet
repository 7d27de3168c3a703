// Everything that can change in a town, and the rules for one move.
import ./grid { Direction, Spot }
import ./parade { Letter, Parade, reads_the_same_both_ways }
import ./props { Gag, Piece, Prop }
import ./rulebook {
  after_gag, after_march, after_move, catches_up, finds_a_victim, first_word, has_props_left, is_at,
  lead_up_to,
}
import ./streets { Streets }

// The policeman is none once he has joined, since he's then a marcher like any other.
pub data Scene { parade: Parade, props: Map<Spot, Prop>, policeman: Policeman? }

// `dazed` counts the moves that he has yet to sit out.
pub data Policeman { at: Spot, dazed: Size = 0 }

pub const policeman_letter: Letter = 'P'
const moves_to_recover = 3

pub type Move = march(Direction) | about_face | mark_time
pub type Refusal = wall | own_parade | not_a_palindrome | finished

pub type Incident =
  | joined(Letter)
  | found(Piece)
  | turned
  | struck(Gag)
  | missed(Gag)
  | policeman_flattened
  | policeman_joined

// Something that happened in a move, and what the parade spelled before and after it.
pub data Event { incident: Incident, before: Text, after: Text }

// An accident is anything that changes what the parade spells.
pub fn Event.is_accident(self) -> Bool { @before != @after }

pub fn Scene.pieces_left(self) -> Int { @props.count((_, prop) => prop is :piece(_)) }

// Where the parade still has to go: the pieces, or the site once it has them all.
pub fn Scene.goals(self, streets: Streets) -> List<Spot> {
  pieces = @props.filter_map((spot, prop) => if prop is :piece(_) { spot } else { none })
  if pieces.is_empty() { [streets.site] } else { pieces }
}

pub fn Scene.is_finished(self, streets: Streets) -> Bool {
  claim result
    == (@parade.spots[0] == streets.site and every _, prop in @props { prop is not :piece(_) })

  @parade.front() == streets.site and @pieces_left() == 0
}

// Says why the move isn't allowed, or returns none if it is.
pub fn Scene.refusal(self, streets: Streets, move: Move) -> Refusal? {
  claim (result is none)
    == (not @is_finished(streets) and match move {
      :march(direction) => {
        to = @parade.front().step(direction)
        streets.is_open(to) and not @parade.spots.has(to)
      }
      :about_face => reads_the_same_both_ways(@parade.letters)
      :mark_time => true
    })

  if @is_finished(streets) { return :finished }
  match move {
    :march(direction) => {
      to = @parade.front().step(direction)
      if not streets.is_open(to) {
        :wall
      } else if @parade.spots.has(to) {
        :own_parade
      } else {
        none
      }
    }
    :about_face => if @parade.is_palindrome() { none } else { :not_a_palindrome }
    :mark_time => none
  }
}

pub fn Scene.ways_on(self, streets: Streets) -> List<Direction> {
  Direction.all.filter(direction => @refusal(streets, :march(direction)) is none)
}

// Whether the parade can go neither on nor back. The policeman might still come to its rescue.
pub fn Scene.is_stuck(self, streets: Streets) -> Bool {
  @refusal(streets, :about_face) is some(:not_a_palindrome) and @ways_on(streets).is_empty()
}

// Plays one move, and returns what happened in order. It fails with a Refusal.
pub fn Scene.play(edit self, streets: Streets, move: Move) -> List<Event> {
  claim succeeds == ((old self).refusal(streets, move) is none)
  claim if fails { identical(self, old self) }

  // Until the town is finished, the letters alone decide whether the parade can about-face.
  claim if move is :about_face and not (old self).is_finished(streets) {
    succeeds == reads_the_same_both_ways(old @parade.letters)
  }

  claim if move is :about_face and succeeds { @parade.front() == (old @parade).back() }

  // No other move backs up: the leader stays put, or steps onto open street where nobody marched.
  claim if move is :mark_time { @parade.front() == (old @parade).front() }
  claim if move is :march(_) and succeeds {
    streets.is_open(@parade.front()) and not (old @parade.spots).has(@parade.front())
  }

  claim if move is :march(direction) and succeeds {
    grid.is_one_step((old @parade).front(), direction, @parade.front())
  }

  // The parade is just what the rulebook makes of it, and then the policeman may have joined.
  claim if succeeds {
    due = after_move(old self, move, @parade.front())
    if old @policeman is some(policeman) and catches_up(policeman, due.spots) {
      @parade.letters == due.letters + ['P']
        and @parade.spots == due.spots + [policeman.at]
        and @policeman is none
    } else {
      @parade.letters == due.letters
        and @parade.spots == due.spots
        and (@policeman is none) == (old @policeman is none)
    }
  }

  claim if succeeds {
    has_props_left(old self, after_move(old self, move, @parade.front()).emptied, self)
  }

  // Whatever the rulebook says, nobody is lost or relabeled without a cause.
  spec was = old @parade.letters
  claim if move is not :march(_) { @parade.letters == was or @parade.letters == was + ['P'] }
  claim if (old @props).get(@parade.front()) is none | some(:piece(_))
      and (every spot in old @parade.spots { (old @props).get(spot) is not some(:gag(_)) })
      and (@policeman is none) == (old @policeman is none) {
    @parade.letters == was
  }

  // Nor does a door or a plank ever go, or a piece unless the leader has come to fetch it.
  claim every spot, prop in old @props {
    if prop is :gag(:door | :plank) or (prop is :piece(_) and spot != @parade.front()) {
      @props.get(spot) == prop
    }
  }

  // No letter changes unannounced.
  claim if succeeds {
    first_word(result, @parade.letters) == was and lead_up_to(result, @parade.letters)
  }

  claim if succeeds and @parade.letters != was { result.any(event => event.is_accident()) }

  if @refusal(streets, move) is some(reason) { fail reason }
  var events = List<Event>()
  match move {
    :march(direction) => @march(@parade.front().step(direction), edit events)
    :about_face => {
      if not @parade.about_face() { panic("an about-face was allowed without a palindrome") }
      @report(:turned, @parade.word(), edit events)
    }
    :mark_time => {}
  }

  @move_policeman(streets, edit events)
  events
}

fn Scene.march(edit self, to: Spot, edit events: List<Event>) {
  proved require grid.touches(@parade.front(), to) and not @parade.spots.has(to)
  claim @parade.front() == to
  spec due = after_march(old self, to)
  claim @parade.letters == due.letters and @parade.spots == due.spots
  claim has_props_left(old self, due.emptied, self)
  claim @policeman == old @policeman
  claim keeps_up(old events, old @parade.letters, events, @parade.letters)

  if @props.get(to) is some(:bystander(letter)) {
    before = @parade.word()
    @parade.join_front(letter, to)
    @clear(to)
    @report(:joined(letter), before, edit events)
    return
  }

  @parade.advance(to)
  if @props.get(to) is some(:piece(piece)) {
    @clear(to)
    @report(:found(piece), @parade.word(), edit events)
  }

  // Each gag waits for its own marcher: the first, the middle one or the last.
  middle = @parade.spots[@parade.size() / 2]
  last = @parade.back()
  @spring(:door, to, edit events)
  @spring(:peel, to, edit events)
  @spring(:pie, to, edit events)
  @spring(:plank, middle, edit events)
  @spring(:manhole, last, edit events)

  // After a plank or a manhole, the new last marcher may be on a manhole too. It's tried just once.
  if @parade.back() != last { @spring(:manhole, @parade.back(), edit events) }
}

// Sets the gag off, if it's at that spot.
fn Scene.spring(edit self, gag: Gag, at: Spot, edit events: List<Event>) {
  spec was = old @parade.letters
  spec is_there = is_at(old self, gag, at)
  claim @parade.front() == (old @parade).front()
  claim @parade.letters == if is_there { after_gag(gag, was) } else { was }
  claim @parade.spots == (old @parade.spots)[..@parade.size()]
  claim @policeman == old @policeman
  claim keeps_up(old events, old @parade.letters, events, @parade.letters)

  spec is_spent = is_there and finds_a_victim(gag, was.size) and gag is not :door | :plank
  claim every spot: Spot {
    @props.get(spot) == if is_spent and spot == at { none } else { (old @props).get(spot) }
  }

  if @props.get(at) != Prop.gag(gag) { return }
  before = @parade.word()
  if strike(edit @parade, gag) {
    if not gag.lasts { @clear(at) }
    @report(:struck(gag), before, edit events)
  } else {
    @report(:missed(gag), before, edit events)
  }
}

// Returns false if the gag finds nobody to act on. They all spare a lone marcher.
fn strike(edit parade: Parade, gag: Gag) -> Bool {
  spec was = old parade.letters
  claim result == (was.size >= 2 and (gag is not :plank or was.size % 2 == 1))
  claim if not result { parade == old parade }
  claim if result and gag is :manhole { parade.letters == was[..was.size - 1] }
  claim if result and gag is :door { parade.letters == [was[1], was[0]] + was[2..] }
  claim if result and gag is :plank {
    parade.letters == was[..was.size / 2] + was[was.size / 2 + 1..]
  }

  claim if result and gag is :peel { parade.letters == was[1..] + [was[0]] }
  claim if result and gag is :pie { parade.letters == ['O'] + was[1..] }

  claim parade.front() == (old parade).front()
  claim parade.spots == (old parade.spots)[..parade.size()]

  if parade.size() == 1 { return false }
  match gag {
    :manhole => parade.lose_last()
    :door => parade.swap_first_two()
    :plank if parade.size() % 2 == 1 => parade.lose_middle()
    :plank => return false
    :peel => parade.send_leader_to_back()
    :pie => parade.relabel_leader('O')
  }

  true
}

// He takes one step for each move, so he only gains on a parade that isn't getting anywhere.
fn Scene.move_policeman(edit self, streets: Streets, edit events: List<Event>) {
  // All that he can do to the parade is to join its back, once.
  claim @parade.front() == (old @parade).front()
  claim if old @policeman is some(policeman) and catches_up(policeman, old @parade.spots) {
    @parade.letters == old @parade.letters + ['P']
      and @parade.spots == old @parade.spots + [policeman.at]
      and @policeman is none
  } else {
    @parade == old @parade and (@policeman is none) == (old @policeman is none)
  }

  claim identical(@props, old @props)
  claim keeps_up(old events, old @parade.letters, events, @parade.letters)

  Policeman { at, dazed } = @policeman else return
  if @parade.spots.has(at) {
    if dazed == 0 { @report(:policeman_flattened, @parade.word(), edit events) }
    @policeman = Policeman { at, dazed: moves_to_recover }
  } else if dazed > 0 {
    @policeman = Policeman { at, dazed: dazed - 1 }
  } else if at.direction_to(@parade.back()) is not none {
    before = @parade.word()
    @parade.join_back(policeman_letter, at)
    @policeman = none
    @report(:policeman_joined, before, edit events)
  } else {
    @policeman = Policeman { at: @step_toward_back(streets, at) }
  }
}

// He's too polite to push past a marcher or a bystander, and waits where he is.
fn Scene.step_toward_back(self, streets: Streets, from: Spot) -> Spot {
  for direction in Direction.all {
    next = from.step(direction)
    if not streets.is_nearer(next, from, @parade.back()) { continue }
    if not @parade.spots.has(next) and @props.get(next) is not some(:bystander(_)) { return next }
  }

  from
}

// This keeps the other props in order, so that scenes with the same props list them alike.
fn Scene.clear(edit self, spot: Spot) {
  claim every at: Spot {
    @props.get(at) == if at == spot { none } else { (old @props).get(at) }
  }

  @props.retain((at, _) => at != spot)
}

fn Scene.report(self, incident: Incident, take before: Text, edit events: List<Event>) {
  events.push(Event { incident, before, after: @parade.word() })
}

// The events that a part of a move has added take the story on from `was` to `letters`.
spec fn keeps_up(earlier: [Event], was: [u8], events: [Event], letters: [u8]) -> Bool {
  not lead_up_to(earlier, was)
    or (lead_up_to(events, letters) and first_word(events, letters) == first_word(earlier, was))
}
