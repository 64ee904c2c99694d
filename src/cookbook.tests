import ./pot { Gift }
import ./reading { cells_of }

// The cookbook as a player would use it: the soup's worth, from the printed page alone.
fn worth_by_the_book(cards: [Ingredient]) -> Int {
  added = cards.map(card => "{card.name}")
  page().lines().sum(line => {
    match cells_of(line) {
      [card, first, second, _] if card != "INGREDIENT" => {
        count = added.count(other => other == card)
        [first, second].first_items(count).sum(worth => worth.to_int() else panic("not a number"))
      }
      [_, worth, needs] if needs.split_text(" + ").all(card => added.has(card)) => {
        worth.to_int() else panic("not a number")
      }
      else => 0
    }
  })
}

test "a soup is worth just what the printed cookbook says" (cards: [Ingredient; 15]) {
  for size in 0..=15 {
    gifts = cards[..size].map(ingredient => Gift { cook: 0, ingredient })
    expect worth_by_the_book(cards[..size]) == pot.worth(gifts)
  }
}
