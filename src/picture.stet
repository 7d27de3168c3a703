// Draws a scene in black and white. Each spot is two characters wide, so that it looks square.
import ./grid { Direction, Spot }
import ./props { Prop }
import ./scene { Scene }
import ./streets { Streets }

table arrow(facing: Direction) -> Str {
  :north => "^"
  :east  => ">"
  :south => "v"
  :west  => "<"
}

fn symbol(prop: Prop) -> Text {
  match prop {
    :bystander(letter) => "{Char(letter.lower_ascii())} "
    :piece(_) => "$$"
    :gag(gag) => gag.symbol
  }
}

fn ground(streets: Streets, scene: Scene, spot: Spot) -> Text {
  if not streets.is_open(spot) { return "██" }
  if scene.policeman is some(policeman) and policeman.at == spot {
    return if policeman.dazed > 0 { "P*" } else { "P!" }
  }

  if scene.props.get(spot) is some(prop) { return symbol(prop) }
  if spot == streets.site { "[]" } else { "  " }
}

// The leader has an arrow. Beside any other marcher is half of whatever they're standing on.
fn tile(streets: Streets, scene: Scene, spot: Spot) -> Text {
  under = ground(streets, scene, spot)
  place = scene.parade.spots.find(spot) else return under
  letter = Char(scene.parade.letters[place])
  if place > 0 { return "{letter}{under.last_bytes(1)}" }

  match scene.parade.spots.get(1)?.direction_to(spot) {
    some(:west) => "{arrow(:west)}{letter}"
    some(facing) => "{letter}{arrow(facing)}"
    none => "{letter}'"
  }
}

pub fn draw(streets: Streets, scene: Scene) -> List<Text> {
  List.filled_by(streets.height, y => {
    var row = ""
    for x in 0..streets.width { row.add(tile(streets, scene, Spot { x, y })) }
    row
  })
}
