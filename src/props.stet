// The things and people that stand about in the alleys.
import ./parade { Letter }

pub type Prop = bystander(Letter) | piece(Piece) | gag(Gag)

// A gag that lasts is still there after it has gone off.
pub table Gag | symbol: Str | lasts: Bool {
  manhole     | "()"        | false
  door        | "%%"        | true
  plank       | "=="        | true
}

pub table Piece | title: Str {
  steps         | "the steps"
  railing       | "the railing"
  roof          | "the roof"
  weathercock   | "the weathercock"
}
