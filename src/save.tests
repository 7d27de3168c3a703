import ./finish { Finish }
import ./shelf { Can }
import ./sketch { moves_of }

test "a save reads back as it was" (save: Save) { expect decode(encode(save)) == save }

test "a save that's cut short, added to or changed in any bit is refused" {
  place = Place { seed: 182, district: :wharf }
  can = Can { route: moves_of("nesw"), best: Finish { route: moves_of("fm"), is_prompted: true } }
  contents = encode(Save { last_shown: place, shelf: Shelf { cans: Map.of_pairs([(place, can)]) } })
  expect decode(contents + [0]) fails :damaged
  for at in 0..contents.size {
    flaw: Flaw = if at < signature.size { :not_a_save } else { :damaged }
    expect flaw_in(contents[..at]) == flaw
    for bit in 0..8 {
      var changed = copy contents
      changed[at] ^= u8(1) << bit
      expect flaw_in(changed) == flaw
    }
  }
}

fn flaw_in(contents: [u8]) -> Flaw? {
  _ = decode(contents) catch flaw { return flaw }
  none
}
