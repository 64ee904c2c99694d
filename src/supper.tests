fn dealt(seed: Int, first_cook: Seat = 0) -> Supper {
  var rng = random.new(seed)
  Supper.deal(edit rng, first_cook)
}

test "the player is dealt six cards and each villager five, from the one deck" (seed: Int) {
  supper = dealt(seed)
  expect supper.pantries.map(pantry => Int(pantry.size)) == [6, 5, 5, 5, 5]
  for card in Ingredient.all {
    expect supper.pantries.sum(pantry => pantry.count(held => held == card)) <= card.cards
  }
}

test "over many deals, each cook gets each card about as often as the deck has it" {
  deals = List.filled_by(2000, seed => dealt(seed))
  deck_size = Ingredient.all.sum(card => card.cards)
  for seat, size in [6, 5, 5, 5, 5] {
    for card in Ingredient.all {
      count = deals.sum(supper => supper.pantries[seat].count(held => held == card))
      fair = deals.size * size * card.cards / deck_size
      expect (count - fair).abs() <= fair * 15 / 100  // That's about four standard deviations.
    }
  }
}

test "turns go round the table three times from the first cook" {
  var supper = dealt(1, first_cook: 3)
  while supper.table.next_cook() is not none { supper.add(:water) }
  expect supper.table.pot.map(gift => Int(gift.cook))
    == [3, 4, 0, 1, 2, 3, 4, 0, 1, 2, 3, 4, 0, 1, 2]
  expect supper.table.turns_left(each(0..5)) == 0
}

test "a card leaves the pantry, and can't be added again" {
  var supper = dealt(1)
  supper.pantries[0] = [:onion, :leek, :leek]
  expect supper.view(0).choices() == [:onion, :leek, :water]

  supper.add(:onion)
  for _ in 0..4 { supper.add(:water) }
  expect supper.view(0).pantry == [:leek, :leek]
  expect supper.add(:onion) fails :not_in_pantry(:onion)
  expect supper.table.next_cook() == 0
}

test "a promise is public, and doesn't use up the turn" {
  var supper = dealt(1, first_cook: 2)
  offer = Offer { gives: :basil, wants: :tomato }
  supper.promise(offer)
  expect supper.promise(offer) fails :already_promised
  expect supper.view(0).table.promises == [Promise { cook: 2, offer, made_at: 0 }]
  expect supper.table.next_cook() == 2
}

test "a swap moves one card each way, and leaves both pantries in order" {
  var supper = dealt(1)
  supper.pantries = [[:celery, :bacon, :bacon], [:onion, :leek, :leek, :lemon], [], [], [:leek]]
  table = copy supper.table
  expect supper.ask_for(:leek).is_willing == [false, true, false, false, true]
  expect supper.swap(Swap { gives: :celery, partner: 1 }) fails :not_agreed
  expect supper.swap(Swap { gives: :bacon, partner: 1 }) == :leek
  expect supper.pantries
    == [[:celery, :leek, :bacon], [:onion, :leek, :bacon, :lemon], [], [], [:leek]]
  expect supper.table == table
  expect supper.swap(Swap { gives: :bacon, partner: 4 }) fails :not_agreed
}

test "a veto lasts from the player's turn until their next, or until the soup is ready" {
  var supper = dealt(1, first_cook: each(0..5))
  turn = each(0..3)
  while supper.table.next_cook() != 0 or supper.table.turns_left(0) > 3 - turn {
    expect vetoes.vetoed_card(supper.table) is none
    supper.add(:water)
  }

  supper.veto(:fish)
  loop {
    expect vetoes.vetoed_card(supper.table) == :fish
    supper.add(:water)
    if supper.table.next_cook() is none | some(0) { break }
  }

  loop {
    expect vetoes.vetoed_card(supper.table) is none
    if supper.table.next_cook() is none { break }
    supper.add(:water)
  }
}

test "a veto moves no card and leaves the turn, and there's only one a supper" {
  var supper = dealt(1)
  supper.veto(:fish)
  expect supper.pantries == dealt(1).pantries and supper.table.pot.is_empty()

  for _ in 0..3 {
    before = copy supper
    expect supper.veto(:onion) fails :already_vetoed
    expect supper == before
    for _ in 0..5 { supper.add(:water) }
  }
}
