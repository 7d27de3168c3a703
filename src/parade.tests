// Lines the word up from west to east, with its leader at x = 0.
fn line_up(word: Str) -> Parade {
  require not word.is_empty()

  letters = word.bytes.map(byte => Letter.of(byte) else panic("a word is in capitals"))
  Parade { letters, spots: List.filled_by(letters.size, x => Spot { x, y: 0 }) }
}

test "a palindrome can about-face, real word or not" {
  word = each("NOON", "SNOONS", "XQX", "OO", "Z")
  var parade = line_up(word)
  expect parade.about_face()
  expect parade.word() == word
  expect parade.front() == Spot { x: word.size - 1, y: 0 } and parade.back() == Spot { x: 0, y: 0 }
}

test "any other word can't" {
  word = each("SNOON", "NO", "NOSN", "NOONP", "NOSTON")
  var parade = line_up(word)
  expect not parade.about_face()
  expect parade == line_up(word)
}

test "the parade snakes round a corner" {
  var parade = line_up("ONO")
  parade.advance(Spot { x: 0, y: 1 })
  expect parade.spots == [Spot { x: 0, y: 1 }, Spot { x: 0, y: 0 }, Spot { x: 1, y: 0 }]
}

test "a newcomer at the front makes NOON into SNOON" {
  var parade = line_up("NOON")
  parade.join_front('S', Spot { x: -1, y: 0 })
  expect parade.word() == "SNOON" and parade.back() == Spot { x: 3, y: 0 }
}
