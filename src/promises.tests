import ./sample_pots { table_of }

const basil_for_tomato = Offer { gives: :basil, wants: :tomato }
const promise = Promise { cook: 0, offer: basil_for_tomato, made_at: 0 }

// Seat 0 makes the promise, and then these go in, one for each turn.
fn promised_table(turns: [Ingredient]) -> Table { Table { ..table_of(turns), promises: [promise] } }

fn standing_after(turns: [Ingredient]) -> Standing { promise.standing(promised_table(turns)) }

test "a promise falls due when it's taken up, and is settled on its cook's next turn" {
  expect standing_after([:onion, :leek]) == :waiting
  expect standing_after([:onion, :tomato]) == :due
  expect standing_after([:onion, :tomato, :water, :water, :water, :basil]) == :kept
  expect standing_after([:onion, :tomato, :basil, :water, :water, :leek]) == :broken
  expect standing_after([:basil]) == :kept
}

test "a promise that's taken up too late isn't broken" {
  expect standing_after(List.filled(11, Ingredient.water) + [:tomato]) == :lapsed
}

test "a liar isn't believed at this supper or the next" {
  table = promised_table([:onion, :tomato, :water, :water, :water, :leek])
  expect not is_believed(table, 0) and is_believed(table, 1)
  next = Table { first_cook: 1, earlier_liars: liars(table) }
  expect not is_believed(next, 0)
  expect is_believed(Table { first_cook: 2, earlier_liars: liars(next) }, 0)
}

test "a promise has to make sense" {
  expect refusal(promised_table([:onion]), 1, basil_for_tomato) is none
  expect refusal(promised_table([:onion]), 0, basil_for_tomato) == :already_promised
  expect refusal(promised_table([:tomato]), 1, basil_for_tomato) == :already_in_pot
  expect refusal(promised_table(List.filled(11, Ingredient.water)), 1, basil_for_tomato)
    == :last_turn

  wants = each(Ingredient.cream, Ingredient.lemon, Ingredient.water)
  expect refusal(promised_table([:onion]), 1, Offer { gives: :lemon, wants }) == :not_partners
}

// With only three cards, a promise is often taken up, and often kept or broken.
type Card = Ingredient where it is :basil | :tomato | :water

test "a promise stands as the notes say, after every turn" (turns: [Card; 15], made_at: Turn) {
  made = Promise { cook: made_at % 5, offer: basil_for_tomato, made_at }
  for size in made_at..=15 {
    table = Table { ..table_of(turns[..size]), promises: [made] }
    own_turns = List.filled_by(15, at => at).filter(at => at >= made_at and at % 5 == made.cook)
    taken = own_turns.filter(at => at < size)
    deciding = taken.first_where(at => turns[at] == :basil or turns[made_at..at].has(:tomato))
    expected: Standing = if deciding is some(at) {
      if turns[at] == :basil { :kept } else { :broken }
    } else if taken == own_turns {
      :lapsed
    } else if turns[made_at..size].has(:tomato) {
      :due
    } else {
      :waiting
    }

    expect made.standing(table) == expected
    expect is_believed(table, made.cook) == (expected != :broken)
    expect open_promises(table).has(made) == (expected is :waiting | :due)
  }
}

type Turn = Int where 0 <= it < 10

test "just the cards that share a combination can be offered for each other" {
  (gives, wants) = (each(Ingredient.all), each(Ingredient.all))
  combinations = [
    "onion carrot celery",
    "potato fish cream",
    "tomato basil",
    "fish lemon",
    "potato leek",
    "beans bacon",
    "beans chili",
  ]

  are_partners = gives != wants
    and combinations.any(cards => cards.contains(gives.name) and cards.contains(wants.name))
  expect (refusal(promised_table([]), 1, Offer { gives, wants }) is none) == are_partners
}

test "a cook can promise on their second turn, and again once a promise is settled" {
  settled: List<Ingredient> = [:basil, :water, :water, :water, :water]
  expect refusal(promised_table(settled), 0, basil_for_tomato) is none
  expect refusal(promised_table(settled + settled), 0, basil_for_tomato) == :last_turn
}

test "a promise that's due is still open, and a cook's own card counts as in the pot" {
  leek_for_potato = Offer { gives: :leek, wants: :potato }
  expect refusal(promised_table([:onion, :tomato]), 0, leek_for_potato) == :already_promised
  expect refusal(promised_table([:onion, :potato]), 1, leek_for_potato) == :already_in_pot
}
