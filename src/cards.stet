// The silent film's title cards, and the narrator's asides.
//
// In a caption, # stands for the letter of whoever it happens to, and | starts a new line.
import ./props { Gag }
import ./scene { Event }

const card_width = 54  // inside the border

const bystander_captions: List<Text> = [
  "\"But I only came out for a loaf!\"",
  "# has never led anything before,|and is not going to waste the chance.",
  "A stranger is swept up in events.",
  "\"Is this the queue for the tram?\"",
  "# was told to wait here for a friend.",
  "Nobody invited #. Nobody ever does.",
]

const manhole_captions: List<Text> = [
  "# turns to wave to the crowd.",
  "# takes up a post in the Water Department.",
  "\"Go on without me!\" They already had.",
  "A splash. Some time later, a hat.",
  "# had been told there was room at the bottom.",
]

const door_captions: List<Text> = [
  "\"After you.\"   \"No, after YOU.\"",
  "# goes in second and comes out in charge.",
  "There has been a revolution.",
  "The doorman has seen it all before.",
]

const plank_captions: List<Text> = [
  "Somebody calls the carpenter's name. He turns.",
  "Everybody ducks but #.",
  "# is appointed to the board.",
  "# had always felt safest in the middle.",
]

const peel_captions: List<Text> = [
  "Pride goeth before # does.",
  "# reviews the whole parade, from below.",
  "\"I meant to do that.\"",
  "It is the oldest joke in pictures.|Nobody has told #.",
]

const pie_captions: List<Text> = [
  "It was meant for the Mayor.",
  "# is left with a blank, round expression.",
  "\"Needs nutmeg.\"",
  "Not even #'s dog will know #.",
]

const policeman_captions: List<Text> = [
  "\"Twenty years on the force,|and all I ever wanted was to MARCH.\"",
  "The Law catches up, and falls in step.",
  "\"You are all under arrest. Left, right, left.\"",
]

const flattened_captions: List<Text> = [
  "\"Halt, in the name of the l--\"",
  "The parade is now above the Law.",
  "The officer takes down several shoe sizes.",
  "He will be following up on this.",
]

const piece_captions: List<Text> = [
  "Somebody had been keeping hens in it.",
  "Just where nobody left it!",
  "\"Lift with the knees, Ethel.\"",
  "Barely a scratch that wasn't there already.",
]

const stuck_captions: List<Text> = [
  "The wall declines to step aside.",
  "Night falls. Somebody passes round a sandwich.",
  "\"I thought YOU had the map.\"",
  "They play on, to the bricks.",
]

const lone_marcher = "With no parade to admire, the lone marcher looks where they're going."

const real_words: List<Text> = [
  "NOON", "NUN", "NAN", "POP", "PUP", "PEP", "PAP", "TOT", "TUT", "TAT", "MOM", "MUM", "DAD", "DUD",
  "DID", "WOW", "EWE", "SOS", "TOOT", "POOP", "PEEP", "DEED", "SEES", "OTTO", "ANNA", "TENET",
  "MADAM",
]

pub fn centered(line: Str, width: Size) -> Text {
  require line.size <= width

  (" ".repeat((width - line.size) / 2) + line).pad_end(width)
}

pub fn card(lines: [Text]) -> List<Text> {
  rule = "═".repeat(card_width - 6)
  var drawn: List<Text> = ["╔═*═{rule}═*═╗"]
  for line in lines { drawn.push("║{centered(line, card_width)}║") }
  drawn.push("╚═*═{rule}═*═╝")
  drawn
}

// A parade can outgrow any card, so a very long word loses its middle.
pub fn fitted(word: Str) -> Text {
  if word.size <= 18 { word } else { "{word.first_bytes(8)}..{word.last_bytes(8)}" }
}

// `cue` chooses among the captions. It comes from the frame's number and not from luck, so that a
// move that's undone and played again shows the same card.
fn captioned(captions: [Text], cue: Int, who: u8, footer: Str) -> List<Text> {
  caption = captions[cue.floor_mod(captions.size)].replace("#", "{Char(who)}")
  card(caption.split('|').map(line => Text(line)) + ["~ {footer} ~"])
}

// A card for a disaster or a discovery, and a line for anything less.
pub fn announce(event: Event, cue: Int) -> List<Text> {
  Event { incident, before, after } = event
  change = "{fitted(before)} becomes {fitted(after)}"
  match incident {
    :joined(letter) => captioned(bystander_captions, cue, letter, change)
    :struck(gag) if event.is_accident() =>
      captioned(gag_captions(gag), cue, victim(gag, before), change)
    :struck(gag) | :missed(gag) => ["{anticlimax(gag, before)}"]
    :policeman_joined => captioned(policeman_captions, cue, 'P', change)
    :policeman_flattened => captioned(flattened_captions, cue, 'P', "the policeman is marched over")
    :found(piece) => captioned(piece_captions, cue, ' ', "found: {piece.title}")
    :turned if real_words.has(after) => ["About face! {after} backs out, as good as its word."]
    :turned => ["About face! {after} backs out. The bylaws never said that it had to be a word."]
  }
}

fn gag_captions(gag: Gag) -> [Text] {
  match gag {
    :manhole => manhole_captions
    :door => door_captions
    :plank => plank_captions
    :peel => peel_captions
    :pie => pie_captions
  }
}

fn victim(gag: Gag, word: Str) -> u8 {
  match gag {
    :manhole => word[word.size - 1]
    :door => word[1]
    :plank => word[word.size / 2]
    :peel | :pie => word[0]
  }
}

fn anticlimax(gag: Gag, word: Str) -> Str {
  if word.size == 1 { return lone_marcher }
  match gag {
    :manhole => lone_marcher  // It never spares anybody else.
    :door => "The door swaps the first two. Their own mothers couldn't tell."
    :plank => "The plank swings through the gap. An even parade has no middle marcher."
    :peel => "The leader slides to the back. With letters like these, who would know?"
    :pie => "A pie hits the O. It's a waste of custard."
  }
}

pub fn backward(word: Str) -> Text {
  var reversed = ""
  for _, letter in reverse word.bytes { reversed.push(letter) }
  reversed
}

pub fn stuck(word: Str, cue: Int) -> List<Text> {
  captioned(stuck_captions, cue, ' ', "{fitted(word)} is not {fitted(backward(word))}")
}
