// Proves that Otto never breaks a promise.
part of game

const otto: Seat = 2

pub proof fn otto_never_lies(game: Game) {
  claim cooks.name(otto) == "Otto" and not promises.liars(game.supper.table).has(otto)
}

spec fn otto_is_honest(supper: Supper) -> Bool {
  is_honest(supper.table.promises, supper.table.pot, supper.view(otto).pantry)
}

// Otto has broken no promise. He has at most one still to keep, and he holds its card.
spec fn is_honest(made: [Promise], gifts: [Gift], pantry: [Ingredient]) -> Bool {
  opaque

  every promise in made {
    promise.made_at <= gifts.size
      and (promise.cook != otto or not promise.is_broken_by(gifts[promise.made_at..]))
      and if is_unkept(promise, gifts) {
        pantry.has(promise.offer.gives)
          and every other in made { not is_unkept(other, gifts) or other == promise }
      }
  }
}

spec fn is_unkept(promise: Promise, gifts: [Gift]) -> Bool {
  promise.cook == otto
    and promise.made_at <= gifts.size
    and not gifts[promise.made_at..].has(promise.gift())
}

// Whether this card keeps every promise of Otto's that's been taken up.
spec fn pays_what_is_due(made: [Promise], gifts: [Gift], card: Ingredient) -> Bool {
  every promise in made {
    if is_unkept(promise, gifts) and promise.is_taken_up_by(gifts[promise.made_at..]) {
      card == promise.offer.gives
    }
  }
}

proof fn otto_pays_what_is_due(supper: Supper) {
  require otto_is_honest(supper), supper.table.next_cook() == otto

  spec table = supper.table
  claim pays_what_is_due(table.promises, table.pot, villagers.choose_card(supper.view(otto)))

  everyone_gets_three_turns(supper)
}

proof fn adding_stays_honest(before: Supper, after: Supper, gift: Gift) {
  spec table = before.table

  require otto_is_honest(before)
  require after.table.promises == table.promises, after.table.pot == table.pot + [gift]
  require gift.cook != otto or pays_what_is_due(table.promises, table.pot, gift.ingredient)
  require every card in before.view(otto).pantry {
    after.view(otto).pantry.has(card) or gift == Gift { cook: otto, ingredient: card }
  }

  claim otto_is_honest(after)
}

proof fn promising_stays_honest(before: Supper, after: Supper, promise: Promise) {
  spec table = before.table

  require otto_is_honest(before), promise.made_at == table.pot.size
  require after.table.promises == table.promises + [promise], after.table.pot == table.pot
  require after.view(otto).pantry == before.view(otto).pantry
  require promises.refusal(table, promise.cook, promise.offer) is none
  require promise.cook != otto or before.view(otto).pantry.has(promise.offer.gives)

  claim otto_is_honest(after)
}

// Otto only parts with a card that he's promised if he has another.
proof fn swapping_stays_honest(before: Supper, after: Supper, swap: Swap, gained: Ingredient) {
  require otto_is_honest(before), after.table == before.table
  require is_swapped(before, after, swap, gained)
  require villagers.has_spare(before.table, swap.partner, before.view(swap.partner).pantry, gained)

  claim otto_is_honest(after)

  spec had = before.view(otto).pantry
  spec has = after.view(otto).pantry
  if swap.partner == otto {
    prove every card in had {
      has.has(card) or (card == gained and had.count(held => held == gained) < 2)
    } by {
      prove had.count(held => held == card) > 0
    }
  }
}
