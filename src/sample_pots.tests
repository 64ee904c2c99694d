// Helpers that build pots and tables for the tests.
import ./pot { Gift }
import ./recipes { Ingredient }
import ./shapley { Seat }
import ./supper { Table }

pub fn gifts_of(pairs: [(Seat, Ingredient)]) -> List<Gift> {
  pairs.map(((cook, ingredient)) => Gift { cook, ingredient })
}

// The pot after these cards went in, one for each turn.
pub fn gifts_in_turn(turns: [Ingredient], first_cook: Seat = 0) -> List<Gift> {
  List.filled_by(turns.size, at => Gift { cook: (first_cook + at) % 5, ingredient: turns[at] })
}

// The table with that pot, at which nobody has made a promise.
pub fn table_of(turns: [Ingredient], first_cook: Seat = 0) -> Table {
  Table { first_cook, pot: gifts_in_turn(turns, first_cook) }
}
