const east: Order = :move(:march(:east))

expect parse("2eN fu") == :orders([east, east, :stride(:north), :move(:about_face), :undo])
expect parse(" East wait U ") == :orders([east, :move(:mark_time), :undo_accident])
expect parse("") == :look
expect parse("NEXT") == :next
expect parse(each("save", " SAVE ", "Save")) == :save
expect parse("reel 2") == :reel(2)
expect parse("town -5") == :town(-5)

test "a mistake anywhere refuses the whole line" {
  expect parse(each("eex", "e dance", "é", "save now", "e save", "2save")) fails :unknown_word
  expect parse(each("e 3", "0e", "100e", "99999999999999999999e")) fails :bad_count
  expect parse(each("reel", "reel 0", "reel 99", "reel x", "reel 1 2")) fails :bad_reel
  expect parse(each("town", "town x", "town 99999999999999999999")) fails :bad_town
}

test "spelled moves read back the same" (moves: List<Move>, first: Move, repeats: u8) {
  route = List.filled(Int(repeats) + 1, first) + moves
  expect parse(spell(route)) == :orders(route.map(move => Order.move(move)))
}

// The keys that `help` and the README promise.
const spellings: List<(Text, Order)> = [
  ("n", :move(:march(:north))),
  ("e", east),
  ("s", :move(:march(:south))),
  ("w", :move(:march(:west))),
  ("N", :stride(:north)),
  ("E", :stride(:east)),
  ("S", :stride(:south)),
  ("W", :stride(:west)),
  ("f", :move(:about_face)),
  ("m", :move(:mark_time)),
  ("u", :undo),
  ("U", :undo_accident),
]

type Spelling = Int where 0 <= it < spellings.size
data Typed { spelling: Spelling, count: Count?, has_space: Bool }

test "keys are read in order, and one stray key anywhere refuses them all" (
  first: Typed,
  others: List<Typed>,
) {
  var pieces = List<Text>(), orders = List<Order>()
  for Typed { spelling, count, has_space } in [first] + others {
    (key, order) = spellings[spelling]
    pieces.push("{count.map(n => "{n}") else ""}{key}{if has_space { " " } else { "" }}")
    orders.grow_by(count else 1, order)
  }

  expect parse(pieces.join("")) == :orders(orders)
  for at in 0..=pieces.size {
    expect parse((pieces[..at] + ["x"] + pieces[at..]).join("")) fails :unknown_word
  }
}

expect parse("99u") == :orders(List.filled(99, Order.undo))
expect parse("about-face reverse") == :orders([:move(:about_face), :move(:about_face)])
expect ["l", "?", "h", "q", "exit"].map(line => parse(line)) == [:look, :help, :hint, :quit, :quit]
