test "a card names the victim and the new word" {
  expect announce(Event { incident: :struck(:plank), before: "NOSON", after: "NOON" }, 1) == [
    "╔═*══════════════════════════════════════════════════*═╗",
    "║                Everybody ducks but S.                ║",
    "║                ~ NOSON becomes NOON ~                ║",
    "╚═*══════════════════════════════════════════════════*═╝",
  ]
}

test "each gag's card names its own marcher" {
  (gag, cue, caption) = each(
    (Gag.manhole, 0, "E turns to wave"),
    (Gag.door, 1, "B goes in second"),
    (Gag.peel, 0, "before A does"),
    (Gag.pie, 1, "A is left with"),
  )

  lines = announce(Event { incident: :struck(gag), before: "ABCDE", after: "ABCD" }, cue)
  expect lines[1].contains(caption)
}

test "every disaster has a card, and every caption fits on it" {
  word = each("NO", "NO".repeat(40))
  for cue in -1..12 {
    var cards: List<List<Text>> = [stuck(word, cue)]
    incidents: List<scene.Incident> = [
      :joined('S'),
      :found(:weathercock),
      :policeman_joined,
      :policeman_flattened,
    ]
    for incident in incidents + Gag.all.map(gag => scene.Incident.struck(gag)) {
      cards.push(announce(Event { incident, before: word, after: "S{word}" }, cue))
    }

    for lines in cards {
      expect lines.size >= 4 and lines.all(line => line.char_count() == card_width + 2)
    }
  }
}

test "a gag that changes nothing gets just a line" {
  expect announce(Event { incident: :struck(:door), before: "OON", after: "OON" }, 0)
    == ["The door swaps the first two. Their own mothers couldn't tell."]
}

expect real_words.all(word => word == backward(word))
