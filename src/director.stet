// Makes a town from a seed, by rehearsing it.
//
// The director walks a parade to each dead end in turn, under the real rules. For each leg, he
// tries many takes, with props strewn on spots where the parade hasn't yet been, and keeps the best
// one that ends in an about-face. So later props can't spoil earlier legs, and the walk solves the
// town.
import random { Rng }
import ./district { District }
import ./grid { Direction, Spot }
import ./layout { Layout, lay_out }
import ./parade { Letter, Parade }
import ./props { Piece, Prop }
import ./scene { Incident, Move, Policeman, Scene }
import ./streets { Streets }
import ./town { Town }

const rehearsals_per_seed = 500
const takes_per_leg = 2000
const whim = 8          // how far luck can raise a take's merit
const longest_wait = 8  // for the policeman, in moves
const extras: List<Letter> = ['N', 'O', 'S', 'T', 'P', 'A', 'E', 'U', 'W', 'M', 'D']

// Nearly every seed needs only a few rehearsals. One that runs out gets this seed's town, which a
// test shows to exist in each district.
const understudy_seed = 0

pub fn make_town(seed: Int, district: District) -> Town {
  claim result.is_fair(district.pieces)

  first_fair_town(seed, district)
    else first_fair_town(understudy_seed, district)
    else panic("the understudy's seed has a town in every district")
}

fn first_fair_town(seed: Int, district: District) -> Town? {
  claim if result is some(town) { town.is_fair(district.pieces) }

  var rng = random.stream(seed, Int(district))
  for _ in 0..rehearsals_per_seed {
    town = rehearse(edit rng, district) else continue
    if town.is_fair(district.pieces) and not town.is_a_walkover() { return town }
  }

  none
}

type Rehearsal {
  district: District,
  streets: Streets,
  opening: Scene,
  now: Scene,
  route: List<Move> = [],
  trodden: Set<Spot>,
  words: List<Text> = ["NOON"],  // what the parade has spelled at each about-face
  has_star_turn: Bool = false,
}

// One try at a leg, and how it came out.
data Take { props: List<(Spot, Prop)>, moves: List<Move>, after: Scene, incidents: List<Incident> }

fn rehearse(edit rng: Rng, district: District) -> Town? {
  Layout { streets, ring, dead_ends } = lay_out(edit rng, district.columns, district.rows)
  var roomy = dead_ends.filter(end => ring.all(spot => streets.distance(spot, end) is some(6..)))
  rng.shuffle(edit roomy)
  legs = district.pieces + district.errands
  if roomy.size < legs { return none }

  // The last leg always fetches a piece, since an errand after that would be for nothing.
  var prizes = List.filled_by(legs, leg => copy Piece.all[..district.pieces].get(legs - 1 - leg))
  rng.shuffle(edit prizes[..legs - 1])

  opening = line_up(ring)
  var trodden = Set.of(opening.parade.spots)
  trodden.extend(ring[..1] + ring[ring.size - 2..])
  var rehearsal = Rehearsal { district, streets, opening, now: opening, trodden }
  for leg, prize in prizes {
    if prize is some(piece) { rehearsal.place(roomy[leg], :piece(piece)) }
    if not rehearsal.stage_leg(edit rng, roomy[leg]) { return none }
  }

  if not rehearsal.has_star_turn { return none }
  home = try way_to(edit rng, rehearsal.streets, rehearsal.now.parade, ring[0])
  rehearsal.route.append(marches(rehearsal.now.parade.front(), home))
  rehearsal.trodden.extend(home)
  rehearsal.add_decoys(edit rng)
  Town { streets: rehearsal.streets, opening: rehearsal.opening, solution: rehearsal.route }
}

// NOON has just left the site, and the policeman is three steps behind.
fn line_up(ring: [Spot]) -> Scene {
  var parade = Parade('N', ring[1])
  for letter in [Letter('O'), 'O', 'N'] {
    at = ring[parade.size() + 1]
    if parade.front().direction_to(at) is none or parade.spots.has(at) {
      panic("the ring road runs in order")
    }

    parade.join_front(letter, at)
  }

  Scene { parade, props: Map(), policeman: Policeman { at: ring[ring.size - 2] } }
}

fn Rehearsal.place(edit self, spot: Spot, prop: Prop) {
  @opening.props[spot] = prop
  @now.props[spot] = prop
}

fn Rehearsal.has_room(self, spot: Spot) -> Bool {
  not @trodden.has(spot) and not @opening.props.has(spot) and not @streets.is_junction(spot)
}

// Returns false if no take was any good.
fn Rehearsal.stage_leg(edit self, edit rng: Rng, dead_end: Spot) -> Bool {
  way = way_to(edit rng, @streets, @now.parade, dead_end) else return false
  room = way.filter(spot => @has_room(spot))
  moves = marches(@now.parade.front(), way)

  // Only the neatest take of each word is kept, or the words that are easy to make would always
  // win.
  var takes = Map<Text, Take>()
  for _ in 0..takes_per_leg {
    spots = rng.sample(room, rng.between(2, 2 + @district.pieces))
    props = spots.map(spot => (spot, @pick_prop(edit rng)))
    shot = @shoot(props, moves) else continue
    word = shot.after.parade.word()
    if takes.get(word) is some(rival) and rival.props.size <= props.size { continue }
    takes[word] = shot
  }

  rated = takes.map((_, shot) => (@merit(shot) + rng.below(whim), copy shot))
  (_, best) = rated.max_by(((rating, _)) => rating) else return false
  for (spot, prop) in best.props { @place(spot, prop) }
  @now = best.after
  @route.extend(best.moves)
  @trodden.extend(way)
  @words.push(@now.parade.word())
  if best.incidents.has(@district.star_turn()) { @has_star_turn = true }
  true
}

// Without these, the props would mark out the solution.
fn Rehearsal.add_decoys(edit self, edit rng: Rng) {
  // The careless corner: an S, as near to the start as there's room for one.
  start = @opening.parade.front()
  distance =
    @spare_spots().map(spot => (@streets.distance(start, spot) else panic("streets join up"), spot))
  if distance.min_by(((steps, _)) => steps) is some((_, spot)) { @place(spot, :bystander('S')) }

  for spot in rng.sample(@spare_spots(), 2 * @district.pieces - 1) {
    @place(spot, @pick_prop(edit rng))
  }
}

fn Rehearsal.spare_spots(self) -> List<Spot> {
  @streets.open_spots().filter(spot => @has_room(spot))
}

// Letters that the parade already has are the likeliest to balance it.
fn Rehearsal.pick_prop(self, edit rng: Rng) -> Prop {
  gags = @district.gags()
  letters = @now.parade.letters
  match rng.below(6) {
    0 => :bystander(extras[rng.below(extras.size)])
    1 | 2 => :bystander(letters[rng.below(letters.size)])
    else => :gag(gags[rng.below(gags.size)])
  }
}

// Returns none unless the parade reaches the end and turns there as a new word, with every prop
// used.
fn Rehearsal.shoot(self, props: [(Spot, Prop)], way_in: [Move]) -> Take? {
  var shot = Take { props: copy props, moves: [], after: @now, incidents: [] }
  for (spot, prop) in props { shot.after.props[spot] = prop }
  for move in way_in {
    shot.play(@streets, move) catch _ { return none }
  }

  // A leader who wears a P may just need the policeman.
  if @district.star_turn() is :policeman_joined and shot.after.parade.letters[0] == 'P' {
    for _ in 0..longest_wait {
      if shot.after.policeman is none { break }
      shot.play(@streets, :mark_time) catch _ { return none }
    }
  }

  shot.play(@streets, :about_face) catch _ { return none }
  word = shot.after.parade.word()
  if not (3 <= word.size <= 7) or @words.has(word) { return none }
  if not props.all(((_, prop)) => shot.uses(prop)) { return none }
  shot
}

// Only accidents are noted.
fn Take.play(edit self, streets: Streets, move: Move) {
  for event in @after.play(streets, move) {
    if event.is_accident() { @incidents.push(event.incident) }
  }

  @moves.push(move)
}

fn Take.uses(self, prop: Prop) -> Bool {
  prop is not :gag(gag)
    or @incidents.count(incident => incident == :struck(gag))
      >= @props.count(((_, other)) => other == prop)
}

// The star turn counts most. After that, new letters and few props make for a better joke.
fn Rehearsal.merit(self, shot: Take) -> Int {
  letters = Set.of(shot.after.parade.letters).keys()
  new_letters = letters.count(letter => not @words.any(word => word.has(letter)))
  is_star = not @has_star_turn and shot.incidents.has(@district.star_turn())
  (if is_star { 20 } else { 0 }) + 2 * new_letters + 2 * letters.size - shot.props.size
}

// Any way from the leader to the goal that doesn't start backward or cross itself.
fn way_to(edit rng: Rng, streets: Streets, parade: Parade, goal: Spot) -> List<Spot>? {
  var way: List<Spot> = [parade.front()]
  var seen = Set.of(way)
  while way.last() is some(at) {
    if at == goal { return copy way[1..] }
    onward = streets.exits(at).map(direction => at.step(direction)).filter(next => {
      not seen.has(next) and not (way.size == 1 and parade.spots.has(next))
    })

    if rng.choice(onward) is some(next) {
      seen.add(next)
      way.push(next)
    } else {
      _ = way.pop()
    }
  }

  none
}

fn marches(from: Spot, way: [Spot]) -> List<Move> {
  List.filled_by(way.size, i => {
    at = if i == 0 { from } else { way[i - 1] }
    Move.march(at.direction_to(way[i]) else panic("a way goes a step at a time"))
  })
}
