// The prompter's search for a way to finish the town, from the latest scene of a film that has one.
import ./film { Film }
import ./grid { Direction }
import ./scene { Move, Policeman, Scene }
import ./streets { Streets }
import ./town { finishes }

// He never gives up before a pass has looked at this many scenes, as README.md promises. More would
// slow the hardest hints, which slow/hard_hints.py holds to ten seconds.
const scenes_promised = 250_000

// The most scenes that a pass looks at. It's twice the promise, since one search only gets half.
pub const usual_patience = 2 * scenes_promised

// The search prefers a scene with one more piece, unless that took this many more moves.
const piece_worth = 50

// The policeman starts this many steps behind, and only gains when the parade halts. So a rough
// search bets that it makes no difference how much further back he is.
const safe_gap = 3

// No town has this many spots, so a gap and a daze can share one number without being confused.
const beyond_any_gap = 1000

const every_move: List<Move> = Direction.all.map(way => Move.march(way)) + [:about_face, :mark_time]

// `step` is this scene's place in the search's trail.
data Lead { scene: Scene, step: Size?, moves: Int, cost: Int }
data Step { move: Move, previous: Size? }

// How a search tells scenes apart. A rough one goes further before its patience runs out, but can
// pass over the only scene that leads home.
type Detail = rough | exact

// After the film's first `moment` moves, `rest` finishes the town.
pub data WayOut { moment: Size, rest: List<Move> }

pub spec fn WayOut.is_real(self, film: Film) -> Bool {
  @moment <= film.frames.size and finishes(film.streets, film.scene_after(@moment), @rest)
}

// The latest way out after the first `known` moves. It only misses one by running out of patience.
//
// `known` says where a pass stops, and has no say in what it finds before that. So once the script
// has the answer, asking again finds nothing later, even if he gave up.
pub fn last_way_out(film: Film, known: Size, patience: Size) -> WayOut? {
  claim if result is some(way) { way.moment > known and way.is_real(film) }

  way = try way_out_between(film, known + 1, film.frames.size, patience)
  if way.moment == film.frames.size { return way }

  // The moves that are to be undone have steered that route, so he looks for one afresh. He has a
  // route to fall back on, so that's only worth half of the usual wait.
  way_out_between(film, way.moment, way.moment, patience / 2) else way
}

// The latest way out from the moments `first` to `last`. A rough pass goes first, and then an exact
// one tries the moments that are later than any that it found.
pub fn way_out_between(film: Film, first: Size, last: Size, patience: Size) -> WayOut? {
  require last <= film.frames.size
  claim if result is some(way) { first <= way.moment <= last and way.is_real(film) }

  rough = search_back(film, first, last, :rough, patience)
  first_in_doubt = if rough is some(way) { way.moment + 1 } else { first }
  search_back(film, first_in_doubt, last, :exact, patience) else rough
}

// One pass, which searches from the last moment, and then from each earlier one. All that a lost
// scene leads to is lost too, so no search goes where an earlier one has been.
fn search_back(film: Film, first: Size, last: Size, detail: Detail, patience: Size) -> WayOut? {
  require last <= film.frames.size
  claim if result is some(way) { first <= way.moment <= last and way.is_real(film) }

  var seen = Set<u64>()
  for moment in reverse first..last + 1 {
    if seen.size >= patience { break }
    scene = film.scene_after(moment)
    mark = fingerprint(film.streets, scene, detail)
    if seen.has(mark) { continue }

    // Each gets half of the patience that's left, so a hard one leaves some for those before it.
    limit = (seen.size + patience) / 2
    if search(film.streets, scene, detail, edit seen, limit) is some(rest) {
      return WayOut { moment, rest }
    }

    seen.add(mark)
  }

  none
}

// A best-first search of the scenes that aren't in `seen`. It gives up once that holds `limit`.
fn search(
  streets: Streets,
  from: Scene,
  detail: Detail,
  edit seen: Set<u64>,
  limit: Size,
) -> List<Move>? {
  claim if result is some(route) { finishes(streets, from, route) }

  var leads = Heap<Lead>(), trail = List<Step>()
  leads.push(Lead { scene: from, step: none, moves: 0, cost: 0 }, is_cheaper)
  while seen.size < limit {
    lead = try leads.pop(is_cheaper)
    if lead.scene.is_finished(streets) {
      route = retrace(trail, lead.step)
      if not finishes(streets, from, route) { panic("the search only makes legal moves") }
      return route
    }

    for move in every_move {
      if lead.scene.refusal(streets, move) is not none { continue }
      var scene = copy lead.scene
      _ = scene.play(streets, move) catch _ { panic("the move wasn't refused") }
      mark = fingerprint(streets, scene, detail)
      if seen.has(mark) { continue }
      seen.add(mark)
      trail.push(Step { move, previous: lead.step })
      moves = lead.moves + 1
      cost = moves + piece_worth * scene.pieces_left()
      leads.push(Lead { scene, step: trail.size - 1, moves, cost }, is_cheaper)
    }
  }

  none
}

fn is_cheaper(a: Lead, b: Lead) -> Bool { a.cost < b.cost }

fn retrace(trail: [Step], last: Size?) -> List<Move> {
  var route = List<Move>(), at = last
  while at is some(step) {
    route.push(trail[step].move)
    at = trail[step].previous
  }

  route.reversed()
}

// A hash of a scene. A rough one leaves out which way the parade winds between its ends. It also
// leaves out where the policeman is, unless he's close or a leading P could use him, since he would
// otherwise multiply the scenes to search.
fn fingerprint(streets: Streets, scene: Scene, detail: Detail) -> u64 {
  parade = scene.parade
  var hash = mix(0, parade.size())
  for letter in parade.letters { hash = mix(hash, letter) }
  for i, spot in parade.spots {
    if detail is :exact or i == 0 or i == parade.size() - 1 {
      hash = mix(hash, spot.y * streets.width + spot.x)
    }
  }

  for spot, _ in scene.props { hash = mix(hash, spot.y * streets.width + spot.x) }

  Policeman { at, dazed } = scene.policeman else return hash
  gap = streets.distance(at, parade.back()) else panic("streets join up")
  match detail {
    :exact => mix(mix(mix(hash, at.x), at.y), dazed)
    :rough if parade.letters[0] == 'P' => mix(hash, gap + beyond_any_gap * dazed)
    :rough => mix(hash, min(gap, safe_gap))
  }
}

fn mix(hash: u64, number: Int) -> u64 {
  product = (hash ^ u64.wrap(number)) *% 0x9e37_79b9_7f4a_7c15
  product ^ (product >> 29)
}
