// Swapping a card with a villager. The player asks the table for one, and may then take a term.
import ./cooks { player }
import ./promises
import ./recipes { Ingredient }
import ./refusals { Refusal }
import ./shapley { Seat }
import ./supper { Table, View }
import ./vetoes { Veto }
import ./villagers

// All that the player learns of the other pantries by asking: which seats would swap the card.
pub data Answer { wanted: Ingredient, is_willing: [Bool; 5] }

// How far the bargaining has got on this turn.
pub type Bargain = unasked | answered(Answer) | swapped

// The player's side of a swap. What they get is the card that they asked for.
pub data Swap { gives: Ingredient, partner: Seat }

pub fn refusal_to_answer(table: Table, bargain: Bargain) -> Refusal? {
  if not promises.is_believed(table, player) { return :disbelieved }
  if bargain is not :unasked { return :already_asked }
  none
}

// Whether a villager would swap `wanted` for any card of the player's.
pub fn is_willing(theirs: View, mine: View, wanted: Ingredient) -> Bool {
  require theirs.cook != player
  claim result == would_swap(theirs, mine, wanted)

  cards = cards_taken(mine, theirs.cook, wanted)
  prove cards.is_empty() or cards.has(cards[0])
  villagers.can_spare(theirs, wanted) and not cards.is_empty()
}

// Their own pantry decides whether they can spare it, and the pot alone which cards they'd take.
pub spec fn would_swap(theirs: View, mine: View, wanted: Ingredient) -> Bool {
  opaque

  theirs.cook != player
    and villagers.has_spare(theirs.table, theirs.cook, theirs.pantry, wanted)
    and any card in mine.pantry {
      villagers.would_take(mine.table.pot, theirs.cook, card, wanted)
    }
}

pub proof fn veto_sways_no_swap(theirs: View, mine: View, wanted: Ingredient, veto: Veto?) {
  spec their_view = View { ..theirs, table: Table { ..theirs.table, veto } }
  spec my_view = View { ..mine, table: Table { ..mine.table, veto } }
  claim would_swap(their_view, my_view, wanted) == would_swap(theirs, mine, wanted)
}

// The card that the player would get by a swap, or none if it isn't one of the standing terms.
pub fn card_gained(view: View, bargain: Bargain, swap: Swap) -> Ingredient? {
  claim (result is not none) == is_standing(view, bargain, swap)

  :answered(answer) = bargain else return none
  if swap.partner == player or not answer.is_willing[swap.partner] { return none }
  if cards_taken(view, swap.partner, answer.wanted).has(swap.gives) { answer.wanted } else { none }
}

// Whether a villager has said that they'd swap, and would take this card of the player's.
pub spec fn is_standing(view: View, bargain: Bargain, swap: Swap) -> Bool {
  bargain is :answered(answer)
    and swap.partner != player
    and answer.is_willing[swap.partner]
    and view.pantry.has(swap.gives)
    and villagers.would_take(view.table.pot, swap.partner, swap.gives, answer.wanted)
}

// Each kind of the player's cards that a villager would take for `wanted`, if they can spare it.
// This needs only the player's view, so listing them gives nothing more away.
pub fn cards_taken(view: View, cook: Seat, wanted: Ingredient) -> List<Ingredient> {
  require cook != player
  claim every card: Ingredient {
    result.has(card)
      == (view.pantry.has(card) and villagers.would_take(view.table.pot, cook, card, wanted))
  }

  Ingredient.all.filter(card => {
    view.pantry.has(card) and villagers.would_take(view.table.pot, cook, card, own: wanted)
  })
}
