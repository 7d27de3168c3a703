// The parade: its letters and where they stand, both listed from the leader to the last marcher.
import ./grid { Spot, touches }

pub type Letter = u8 where 'A' <= it <= 'Z'

pub type Parade { pub readonly letters: List<Letter>, pub readonly spots: List<Spot> }
  // Somebody is always left, and everybody has a place.
  claim @letters.size >= 1 and @spots.size == @letters.size
  // The parade is in one piece, and no two marchers share a spot.
  claim is_single_file(@spots)

pub spec fn is_single_file(spots: [Spot]) -> Bool {
  (every i in 1..spots.size { touches(spots[i - 1], spots[i]) })
    and (every i in 0..spots.size {
      every j in 0..i { spots[i] != spots[j] }
    })
}

pub spec fn reads_the_same_both_ways(letters: [Letter]) -> Bool {
  every i in 0..letters.size { letters[i] == letters[letters.size - 1 - i] }
}

// A parade of one, which others can then join.
pub fn Parade.new(letter: Letter, spot: Spot) -> Parade {
  Parade { letters: [letter], spots: [spot] }
}

pub fn Parade.size(self) -> Size { @letters.size }
pub fn Parade.front(self) -> Spot { @spots[0] }
pub fn Parade.back(self) -> Spot { @spots[@spots.size - 1] }

pub fn Parade.word(self) -> Text {
  claim result.bytes == @letters

  var word = ""
  for letter in @letters { word.push(letter) }
  word
}

pub fn Parade.is_palindrome(self) -> Bool {
  claim result == reads_the_same_both_ways(@letters)

  for i in 0..@letters.size / 2 {
    if @letters[i] != @letters[@letters.size - 1 - i] { return false }
  }

  true
}

// Makes the last marcher the leader. Returns false if the letters don't allow it.
pub fn Parade.about_face(edit self) -> Bool {
  claim result == reads_the_same_both_ways(old @letters)
  claim @spots == if result { (old @spots).reversed() } else { old @spots }

  // Turning round never changes what the parade spells, or the letter that anybody wears.
  claim @letters == old @letters
  claim if result { @letters == (old @letters).reversed() }

  if not @is_palindrome() { return false }
  @spots.reverse()
  true
}

// The leader steps to a free spot, and everybody else steps to where the one in front was.
pub fn Parade.advance(edit self, to: Spot) {
  proved require touches(@front(), to) and not @spots.has(to)
  claim @letters == old @letters
  claim @spots == [to] + (old @spots)[..@spots.size - 1]

  @spots.insert(0, to)
  _ = @spots.pop()
}

// The newcomer leads from where they stand, so nobody else moves.
pub fn Parade.join_front(edit self, letter: Letter, at: Spot) {
  proved require touches(@front(), at) and not @spots.has(at)
  claim @letters == [letter] + old @letters
  claim @spots == [at] + old @spots

  @letters.insert(0, letter)
  @spots.insert(0, at)
}

// A manhole's work.
pub fn Parade.lose_last(edit self) {
  proved require @size() >= 2
  claim @letters == (old @letters)[..old @size() - 1]
  claim @spots == (old @spots)[..old @size() - 1]

  _ = @letters.pop()
  _ = @spots.pop()
}

// A revolving door's work.
pub fn Parade.swap_first_two(edit self) {
  proved require @size() >= 2
  claim @letters == [(old @letters)[1], (old @letters)[0]] + (old @letters)[2..]
  claim @spots == old @spots

  @letters.swap(0, 1)
}

// A plank's work. Those behind close ranks, so it's the last spot that empties.
pub fn Parade.lose_middle(edit self) {
  proved require @size() >= 3 and @size() % 2 == 1

  // As many are kept from the front as from the back, and only one is lost.
  claim @size() == old @size() - 1
  claim @letters == (old @letters)[..@size() / 2] + (old @letters)[old @size() - @size() / 2..]
  claim @spots == (old @spots)[..@size()]

  _ = @letters.remove(@size() / 2)
  _ = @spots.pop()
}

// The newcomer brings up the rear from where they stand, so nobody else moves.
pub fn Parade.join_back(edit self, letter: Letter, at: Spot) {
  proved require touches(@back(), at) and not @spots.has(at)
  claim @letters == old @letters + [letter]
  claim @spots == old @spots + [at]

  @letters.push(letter)
  @spots.push(at)
}

// A banana peel's work. The others step up, so the parade stands where it did.
pub fn Parade.send_leader_to_back(edit self) {
  claim @letters == (old @letters)[1..] + [(old @letters)[0]]
  claim @spots == old @spots

  leader = @letters.remove(0)
  @letters.push(leader)
}

// A custard pie's work.
pub fn Parade.relabel_leader(edit self, letter: Letter) {
  claim @letters == [letter] + (old @letters)[1..]
  claim @spots == old @spots

  @letters[0] = letter
}
