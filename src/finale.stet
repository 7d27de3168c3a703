// The finale: the player's own route as a strip of film, and then the bandstand.
import ./cards
import ./command
import ./district { District }
import ./film { Film, Frame }
import ./picture
import ./props { Piece }
import ./scene { Scene }
import ./streets { Streets }

// Some lines, and how long a terminal should rest on them. The pictures of a replay are all the
// same height, so that they seem to move as each scrolls up into the last one's place.
pub data Slide { lines: List<Text>, hold: Duration }

pub fn finale(film: Film, district: District) -> List<Slide> {
  // Between two cards come the opening, and the town after every second move and after the last.
  spec pictures = (film.frames.size + 1) / 2 + 1
  claim result.size == pictures + 2
  claim every i in 0..pictures {
    is_framed(
      picture.draw(film.streets, film.scene_after(min(2 * i, film.frames.size))),
      result[i + 1].lines,
    )
  }

  var slides: List<Slide> = [
    Slide { lines: cards.card(["And now, once more,", "AT DOUBLE SPEED!"]), hold: 2s },
    Slide { lines: on_film(film.streets, film.scene_after(0), "Move 0"), hold: 700ms },
  ]

  var moves = 0
  for done, still in film.at_double_speed() {
    invariant slides.size == done + 2
    invariant every i in 0..=done {
      is_framed(
        picture.draw(film.streets, film.scene_after(min(2 * i, film.frames.size))),
        slides[i + 1].lines,
      )
    }

    moves += still.moves.size
    words = new_words(still.moves)
    keys = command.spell(still.moves.map(frame => frame.move))
    caption = (["Move {moves}: {keys}"] + words).join("   ")
    hold = if words.is_empty() { 130ms } else { 500ms }
    slides.push(Slide { lines: on_film(film.streets, still.scene, caption), hold })
  }

  slides.push(Slide { lines: closing_titles(film, district), hold: 0s })
  slides
}

// The lines are the picture's rows, each between two sprockets, and then a caption.
pub spec fn is_framed(rows: [Text], lines: [Text]) -> Bool {
  opaque
  lines.size == rows.size + 1 and every y in 0..rows.size {
    lines[y] == "│o│{rows[y]}│o│" or lines[y] == "│ │{rows[y]}│ │"
  }
}

fn new_words(frames: [Frame]) -> List<Text> {
  frames.flat_map(frame => frame.events.filter_map(event => {
    if event.is_accident() { "{event.after}!" } else { none }
  }))
}

fn on_film(streets: Streets, scene: Scene, caption: Str) -> List<Text> {
  claim is_framed(picture.draw(streets, scene), result)

  var lines = List<Text>()
  for y, row in picture.draw(streets, scene) {
    sprocket = if y % 2 == 0 { "│o│" } else { "│ │" }
    lines.push("{sprocket}{row}{sprocket}")
  }

  lines + ["│ │{" {caption}".pad_end(2 * streets.width)}│ │"]
}

fn closing_titles(film: Film, district: District) -> List<Text> {
  accidents = new_words(film.frames).size.with_noun("accident", "accidents")
  words = ["", if district.is_last() { "T H E   E N D" } else { "END OF REEL {district.reel()}" }]
  score = "~ {film.frames.size.with_noun("move", "moves")} and {accidents} ~"
  cards.card(bandstand(Piece.all[..district.pieces], film.now.parade.word()) + words + [score])
}

// The later districts have grander bandstands, with more pieces.
fn bandstand(pieces: [Piece], word: Str) -> List<Text> {
  var lines = List<Text>()
  if pieces.has(:weathercock) { lines.append([">>-+->", " |"]) }
  lines.append(["_.-''''''''''-._", "_.-'                '-._", `/vvvvvvvvvvvvvvvvvvvvvvvv\`])
  lines.push("|{cards.centered(cards.fitted(word), 20)}|")
  lines.push(if pieces.has(:railing) { "|XXXXXXXXXXXXXXXXXXXX|" } else { "|                    |" })
  lines + ["_[======================]_", "[==========================]"]
}
