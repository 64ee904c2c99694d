fn worth_of(ingredients: [Ingredient]) -> Int {
  var helpings: Helpings = [0; 14]
  for ingredient in ingredients { helpings[Int(ingredient)] += 1 }
  worth(helpings)
}

test "the stone alone is worth nothing" { expect worth_of([]) == 0 }

test "a second onion adds less than the first, and a third adds nothing" {
  expect worth_of([:onion]) == 6
  expect worth_of([:onion, :onion]) == 8
  expect worth_of([:onion, :onion, :onion]) == 8
}

test "every card is worth less the second time" {
  ingredient = each(Ingredient.all)
  expect ingredient.cards == 0 or 0 <= ingredient.second < ingredient.first
}

test "no helping after the second adds anything" {
  ingredient = each(Ingredient.all)
  expect worth_of(List.filled(each(2..=15), ingredient)) == ingredient.first + ingredient.second
}

test "a blend needs all of its ingredients, and counts once" {
  expect worth_of([:onion, :carrot]) == 6 + 4
  expect worth_of([:onion, :carrot, :celery]) == 6 + 4 + 2 + 12
  expect worth_of([:tomato, :basil, :tomato, :basil]) == 4 + 1 + 2 + 0 + 8
}

test "a clash can leave a soup worse than the stone" {
  expect worth_of([:cream, :lemon]) == 5 + 2 - 8
}

test "water never changes a soup" (ingredients: List<Ingredient>) {
  expect worth_of(ingredients + [:water]) == worth_of(ingredients)
}
