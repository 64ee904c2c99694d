const basil_for_tomato = Offer { gives: :basil, wants: :tomato }
const promise = Promise { cook: 0, offer: basil_for_tomato, made_at: 0 }

// Seat 0 makes the promise, and then these go in, one for each turn.
fn table_after(turns: [Ingredient]) -> Table {
  gifts = List.filled_by(turns.size, at => Gift { cook: at % 5, ingredient: turns[at] })
  Table { first_cook: 0, pot: gifts, promises: [promise] }
}

fn standing_after(turns: [Ingredient]) -> Standing { promise.standing(table_after(turns)) }

test "a promise falls due when it's taken up, and is settled on its cook's next turn" {
  expect standing_after([:onion, :leek]) == :waiting
  expect standing_after([:onion, :tomato]) == :due
  expect standing_after([:onion, :tomato, :water, :water, :water, :basil]) == :kept
  expect standing_after([:onion, :tomato, :basil, :water, :water, :leek]) == :broken
  expect standing_after([:basil]) == :kept
}

test "a promise that's taken up too late isn't broken" {
  expect standing_after(List.filled(11, Ingredient.water) + [:tomato]) == :lapsed
}

test "a liar isn't believed at this supper or the next" {
  table = table_after([:onion, :tomato, :water, :water, :water, :leek])
  expect not is_believed(table, 0) and is_believed(table, 1)
  next = Table { first_cook: 1, earlier_liars: liars(table) }
  expect not is_believed(next, 0)
  expect is_believed(Table { first_cook: 2, earlier_liars: liars(next) }, 0)
}

test "a promise has to make sense" {
  expect refusal(table_after([:onion]), 1, basil_for_tomato) is none
  expect refusal(table_after([:onion]), 0, basil_for_tomato) == :already_promised
  expect refusal(table_after([:tomato]), 1, basil_for_tomato) == :already_in_pot
  expect refusal(table_after(List.filled(11, Ingredient.water)), 1, basil_for_tomato) == :last_turn

  wants = each(Ingredient.cream, Ingredient.lemon, Ingredient.water)
  expect refusal(table_after([:onion]), 1, Offer { gives: :lemon, wants }) == :not_partners
}
