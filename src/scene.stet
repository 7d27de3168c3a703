// Everything that can change in a town, and the rules for one move.
import ./grid { Direction, Spot }
import ./parade { Letter, Parade, reads_the_same_both_ways }
import ./props { Piece, Prop }
import ./streets { Streets }

pub data Scene { parade: Parade, props: Map<Spot, Prop> }

pub type Move = march(Direction) | about_face | mark_time
pub type Refusal = wall | own_parade | not_a_palindrome | finished
pub type Incident = joined(Letter) | found(Piece) | turned

// Something that happened in a move, and what the parade spelled before and after it.
pub data Event { incident: Incident, before: Text, after: Text }

pub fn Scene.pieces_left(self) -> Int { @props.count((_, prop) => prop is :piece(_)) }

pub fn Scene.is_finished(self, streets: Streets) -> Bool {
  @parade.front() == streets.site and @pieces_left() == 0
}

// Says why the move isn't allowed, or returns none if it is.
pub fn Scene.refusal(self, streets: Streets, move: Move) -> Refusal? {
  if @is_finished(streets) { return :finished }
  match move {
    :march(direction) => {
      to = @parade.front().step(direction)
      if not streets.is_open(to) {
        :wall
      } else if @parade.spots.has(to) {
        :own_parade
      } else {
        none
      }
    }
    :about_face => if @parade.is_palindrome() { none } else { :not_a_palindrome }
    :mark_time => none
  }
}

// Plays one move, and returns what happened in order. It fails with a Refusal.
pub fn Scene.play(edit self, streets: Streets, move: Move) -> List<Event> {
  claim if fails { identical(self, old self) }

  // Until the town is finished, the letters alone decide whether the parade can about-face.
  claim if move is :about_face and not (old self).is_finished(streets) {
    succeeds == reads_the_same_both_ways(old @parade.letters)
  }

  claim if move is :about_face and succeeds { @parade.front() == (old @parade).back() }

  // No other move backs up: the leader stays put, or steps onto open street where nobody marched.
  claim if move is :mark_time { @parade.front() == (old @parade).front() }
  claim if move is :march(_) and succeeds {
    streets.is_open(@parade.front()) and not (old @parade.spots).has(@parade.front())
  }

  if @refusal(streets, move) is some(reason) { fail reason }
  var events = List<Event>()
  match move {
    :march(direction) => @march(@parade.front().step(direction), edit events)
    :about_face => {
      if not @parade.about_face() { panic("an about-face was allowed without a palindrome") }
      @report(:turned, @parade.word(), edit events)
    }
    :mark_time => {}
  }

  events
}

fn Scene.march(edit self, to: Spot, edit events: List<Event>) {
  proved require grid.touches(@parade.front(), to) and not @parade.spots.has(to)
  claim @parade.front() == to

  if @props.get(to) is some(:bystander(letter)) {
    before = @parade.word()
    @parade.join_front(letter, to)
    @clear(to)
    @report(:joined(letter), before, edit events)
    return
  }

  @parade.advance(to)
  if @props.get(to) is some(:piece(piece)) {
    @clear(to)
    @report(:found(piece), @parade.word(), edit events)
  }
}

// This keeps the other props in order, so that scenes with the same props list them alike.
fn Scene.clear(edit self, spot: Spot) { @props.retain((at, _) => at != spot) }

fn Scene.report(self, incident: Incident, take before: Text, edit events: List<Event>) {
  events.push(Event { incident, before, after: @parade.word() })
}
