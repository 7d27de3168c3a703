const east: Order = :move(:march(:east))

expect parse("2eN fu") == :orders([east, east, :stride(:north), :move(:about_face), :undo])
expect parse(" East wait U ") == :orders([east, :move(:mark_time), :undo_accident])
expect parse("") == :look
expect parse("NEXT") == :next
expect parse("reel 2") == :reel(2)
expect parse("town -5") == :town(-5)

test "a mistake anywhere refuses the whole line" {
  expect parse(each("eex", "e dance", "é")) fails :unknown_word
  expect parse(each("e 3", "0e", "100e", "99999999999999999999e")) fails :bad_count
  expect parse(each("reel", "reel 0", "reel 99", "reel x", "reel 1 2")) fails :bad_reel
  expect parse(each("town", "town x", "town 99999999999999999999")) fails :bad_town
}

test "spelled moves read back the same" (moves: List<Move>, first: Move, repeats: u8) {
  route = List.filled(Int(repeats) + 1, first) + moves
  expect parse(spell(route)) == :orders(route.map(move => Order.move(move)))
}
