// Plays the villagers' turns, between one of the player's and the next.
part of game

// Lets the villagers play until it's the player's turn, or the soup is ready.
fn play_villagers(edit supper: Supper) {
  proved require is_quiet(supper.table), otto_is_honest(supper)
  claim is_waiting(supper) and otto_is_honest(supper)
  claim supper.table.first_cook == (old supper).table.first_cook
  claim supper.table.earlier_liars == (old supper).table.earlier_liars
  claim supper.table.veto == (old supper).table.veto
  claim is_start_of((old supper).table.pot, supper.table.pot)
  claim supper.bargain == :unasked or supper == old supper
  claim if (old supper).table.pot.is_empty() { supper.table.next_cook() == player }
  claim is_heeded_since((old supper).table, supper.table)

  // A villager always has a move, and the rules always allow it.
  claim never panics
  claim terminates

  while supper.table.next_cook() is some(cook) and cook != player {
    invariant if (old supper).table.pot.is_empty() {
      supper.table.pot.size <= (5 - supper.table.first_cook) % 5
    }

    invariant is_heeded_since((old supper).table, supper.table)

    spec before = supper
    play_villager(edit supper, cook)
    proof playing_heeds_veto((old supper).table, before, supper, cook)
  }
}

fn play_villager(edit supper: Supper, cook: Seat) {
  require supper.table.next_cook() == cook, cook != player
  proved require is_quiet(supper.table), otto_is_honest(supper)
  claim otto_is_honest(supper) and supper.bargain == :unasked

  // The villager plays the card and makes the offer that they chose, from their own view alone.
  spec seen = (old supper).view(cook)
  spec chosen = villagers.choose_card(seen)
  claim supper.table.pot == seen.pot_with(chosen)
  claim supper.table.promises
    == seen.table.promises + match villagers.choose_offer(seen, chosen) {
      some(offer) => [Promise { cook, offer, made_at: seen.table.pot.size }]
      none => []
    }

  view = supper.view(cook)
  proof nothing_to_leave_out(view)
  card = villagers.choose_card(view)
  proof {
    if cook == otto { otto_pays_what_is_due(supper) }
  }

  if villagers.choose_offer(view, card) is some(offer) {
    supper.promise(offer) catch _ { panic("villagers only make offers that are allowed") }
    proof promising_stays_honest(old supper, supper, Promise {
      cook,
      offer,
      made_at: supper.table.pot.size,
    })
  }

  spec before = supper
  supper.add(card) catch _ { panic("villagers only choose cards that they hold") }
  proof adding_stays_honest(before, supper, Gift { cook, ingredient: card })
}
