// The shops, and their keepers' habits.
import ./grid { Direction, Spot }

// `sign` is painted on the wall from `sign_at`, at two letters to a square.
pub table Shop | keeper: Str | sign: Str | quarter: Str | keeper_at: Spot | mat: Spot
    | sign_at: Spot {
  bakery | "Mrs Bloomer" | "BAKERY" | "northwest" | at(3, 1)   | at(3, 3)   | at(4, 4)
  post   | "Mr Penny"    | "POST"   | "southwest" | at(3, 17)  | at(3, 15)  | at(4, 14)
  tea    | "Miss Tansy"  | "TEAS"   | "west"      | at(4, 8)   | at(6, 10)  | at(7, 11)
  hats   | "Mme Hibou"   | "HATS"   | "northeast" | at(22, 2)  | at(24, 4)  | at(22, 5)
  clocks | "Mr Cogg"     | "CLOCKS" | "southeast" | at(23, 17) | at(23, 15) | at(20, 14)
}

fn at(x: grid.Column, y: grid.Row) -> Spot { Spot { x, y } }

// Each keeper looks about in a fixed round, which sooner or later takes in every path to the mat.
fn Shop.glances(self) -> List<Direction> {
  match self {
    :bakery => [:north, :north, :south, :west, :west, :south, :east, :east]
    :post => [:south, :south, :east, :north, :west, :west, :north, :north]
    :tea => [:west, :south, :south, :north, :east, :east, :south]
    :hats => [:south, :east, :north, :east, :south, :north, :west]
    :clocks => [:south, :south, :north, :west, :west, :north, :east]
  }
}

pub fn Shop.glance(self, beat: Size) -> Direction {
  glances = @glances()
  glances[beat % glances.size]
}
