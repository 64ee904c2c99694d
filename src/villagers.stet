// The computer cooks, and how they choose. Each decides from its own View of the supper.
import ./pot { Gift }
import ./recipes { Ingredient }
import ./shapley { Seat }
import ./supper { View }

pub const player: Seat = 0

// The villagers sit in this order after the player. `envy` is how much of their own share they'd
// give up to cut the player's, as a percentage of the cut. One who `copies` duplicates the player's
// best gift whenever that costs nothing, even with a better card in hand.
pub table Villager | title: Str | envy: Int | copies: Bool {
  magda            | "Magda"    | 50        | true
  otto             | "Otto"     | 0         | false
  fenna            | "Fenna"    | 25        | false
  bram             | "Bram"     | 75        | false
}

pub fn villager_at(seat: Seat) -> Villager {
  require seat != player

  Villager.all[seat - 1]
}

pub fn name(seat: Seat) -> Str {
  if seat == player { "You" } else { villager_at(seat).title }
}

// The name as it's written in the middle of a sentence.
pub fn object_name(seat: Seat) -> Str {
  if seat == player { "you" } else { name(seat) }
}

// Finds a cook by their name in lower case.
pub fn seat_named(word: Str) -> Seat? {
  if word == "me" or word == "you" { player } else { Int(try Villager.from_name(word)) + 1 }
}

// The gift that the player would miss most, or none if no gift of theirs is earning anything.
pub fn best_gift(gifts: [Gift]) -> Ingredient? {
  share = pot.share(gifts, player)
  var best: Ingredient? = none, highest_loss = 0
  for at, gift in gifts {
    if gift.cook != player { continue }
    loss = share - pot.share(gifts[..at] + gifts[at + 1..], player)
    if loss > highest_loss {
      best = gift.ingredient
      highest_loss = loss
    }
  }

  best
}

pub fn choose_card(view: View) -> Ingredient {
  require view.cook != player
  claim result == :water or view.pantry.has(result)

  villager = villager_at(view.cook)
  if villager.copies and card_to_copy(view) is some(card) { return card }

  // Water comes last, so a card is played if it's no worse.
  view.choices().max_by(card => appeal(view, card)) else panic("there's always water")
}

fn card_to_copy(view: View) -> Ingredient? {
  gifts = view.table.pot
  card = try best_gift(gifts)
  is_free = pot.share(view.pot_with(card), view.cook) >= pot.share(gifts, view.cook)
  is_new = not gifts.has(Gift { cook: view.cook, ingredient: card })
  if view.pantry.has(card) and is_new and is_free { card } else { none }
}

fn appeal(view: View, card: Ingredient) -> Int {
  gifts = view.pot_with(card)
  100 * pot.share(gifts, view.cook) - villager_at(view.cook).envy * pot.share(gifts, player)
}
