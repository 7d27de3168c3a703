// The things and people that stand about in the alleys.
import ./parade { Letter }

pub type Prop = bystander(Letter) | piece(Piece) | gag(Gag)

// A gag that lasts is still there after it has gone off.
pub table Gag | symbol: Str | lasts: Bool {
  manhole     | "()"        | false
  door        | "%%"        | true
  plank       | "=="        | true
  peel        | "~~"        | false
  pie         | "@@"        | false
}

pub table Piece | title: Str {
  steps         | "the steps"
  roof          | "the roof"
  railing       | "the railing"
  weathercock   | "the weathercock"
}

pub fn Gag.description(self) -> Str {
  match self {
    :manhole => "a manhole takes the last marcher, as they step on it, and is then full"
    :door => "a revolving door swaps the first two, each time your leader goes through"
    :plank => "a plank takes the middle marcher, as they pass it, if there is a middle"
    :peel => "a banana peel sends your leader to the back, once"
    :pie => "a custard pie turns your leader's letter into an O, once"
  }
}
