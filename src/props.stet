// The things and people that stand about in the alleys.
import ./parade { Letter }

pub type Prop = bystander(Letter) | piece(Piece)

pub table Piece | title: Str {
  steps         | "the steps"
  railing       | "the railing"
  roof          | "the roof"
  weathercock   | "the weathercock"
}
