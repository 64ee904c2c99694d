// The player's one veto a supper, which keeps the villagers from adding a card for a round.
import ./recipes { Ingredient }
import ./supper { Table }

// `made_at` is how many gifts were in the pot. The player vetoes on their turn, before they add.
pub data Veto { card: Ingredient, made_at: Size } where card != :water

// The card that's vetoed on the present turn, if any. A round is one turn for each cook.
pub fn vetoed_card(table: Table) -> Ingredient? {
  veto = try table.veto
  if table.next_cook() is not none and table.pot.size - veto.made_at < 5 { veto.card } else { none }
}
