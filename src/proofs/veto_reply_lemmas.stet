// The lemmas for veto_reply_comes_true.stet. They follow a veto's round to find who adds the card,
// and then read the reply to find who it says will. Both come to `is_foretold`.
part of game

spec fn ottos_promises(table: Table) -> [Promise] {
  table.promises.filter(promise => promise.cook == otto)
}

// Whether, since the veto, its card has been added just when Otto owed it by one of these promises.
spec fn is_heeded(veto: vetoes.Veto, made: [Promise], gifts: [Gift]) -> Bool {
  opaque

  every turn, gift in gifts {
    turn <= veto.made_at
      or (gift.ingredient == veto.card)
        == (gift.cook == otto and is_owed(veto.card, made, gifts[..turn]))
  }
}

spec fn is_owed(card: Ingredient, made: [Promise], gifts: [Gift]) -> Bool {
  any promise in made {
    promise.offer.gives == card
      and is_unkept(promise, gifts)
      and promise.is_taken_up_by(gifts[promise.made_at..])
  }
}

// If the player has just ended the turn of their veto at `start`, the villagers have heeded it
// since, and Otto has made no new promise before his turn.
spec fn is_heeded_since(start: Table, table: Table) -> Bool {
  if start.veto is some(veto) and start.pot.size == veto.made_at + 1 {
    table.pot.size <= veto.made_at + 5
      and is_heeded(veto, ottos_promises(start), table.pot)
      and (table.pot.size > veto.made_at + otto or ottos_promises(table) == ottos_promises(start))
  }
}

proof fn playing_heeds_veto(start: Table, before: Supper, after: Supper, cook: Seat) {
  require otto_is_honest(before), before.table.next_cook() == cook, cook != player
  require before.table.veto == start.veto, start.pot.size <= before.table.pot.size
  require is_heeded_since(start, before.table)
  require cook == otto or ottos_promises(after.table) == ottos_promises(before.table)

  spec view = before.view(cook)
  claim if after.table.pot == view.pot_with(villagers.choose_card(view)) {
    is_heeded_since(start, after.table)
  }

  everyone_gets_three_turns(before)
}

// The player vetoed a card at `start`. Either it's still their turn, or the round has been played.
spec fn is_round_of(start: Table, table: Table) -> Bool {
  start.veto is some(veto)
    and table.veto == start.veto
    and if table.pot.size == start.pot.size {
      table.pot == start.pot and ottos_promises(table) == ottos_promises(start)
    } else {
      is_start_of(start.pot, table.pot)
        and table.pot.size == min(start.pot.size + 5, 15)
        and is_heeded(veto, ottos_promises(start), table.pot)
    }
}

// As a claim on Game.respond, this would slow down the proofs that compare two games.
fn respond_after_veto(edit game: Game, line: Str) {
  require not game.is_over, game.supper.table.next_cook() == player
  require game.supper.table.veto is some(veto) and veto.made_at == game.supper.table.pot.size
  claim is_round_of((old game).supper.table, game.supper.table)

  proof {
    unfold Game.respond
    unfold Game.make_move
    unfold Game.add
    unfold Game.add_numbered
    unfold Game.offer
  }

  _ = game.respond(line)
}

proof fn warning_comes_true(vetoed: Game, later: Supper, card: Ingredient, reply: Str) {
  spec table = vetoed.supper.table
  spec round = later.table.pot[table.pot.size..]
  spec prompt = vetoed.prompt()
  spec warning = turn_screen.veto_warning(table, card)

  require table.veto is some(veto) and (veto.card, veto.made_at) == (card, table.pot.size)
  require is_round_of(table, later.table)
  require reply == "You veto {card.name} for this round.\n{warning}{prompt}"

  claim round.is_empty() or came_true(reply, prompt, card, round)

  if not round.is_empty() {
    prove every cook in 1..5 {
      round.has(Gift { cook, ingredient: card })
        == says_will_add(reply, prompt, cook, card, round[..min(cook, round.size)])
    } by {
      who_adds(vetoed.supper, later, card, cook)
      who_is_named(vetoed.supper, card, reply, prompt, cook, round[..min(cook, round.size)])
    }
  }
}

// Whether this is Otto, and he'll owe the card on his next turn if these gifts go in before it.
spec fn is_foretold(table: Table, cook: Seat, card: Ingredient, earlier: [Gift]) -> Bool {
  cook == otto and table.turns_left(otto) != 0 and any promise in table.promises {
    is_unkept(promise, table.pot)
      and promise.offer.gives == card
      and (promise.is_taken_up_by(table.pot[promise.made_at..]) or promise.is_taken_up_by(earlier))
  }
}

proof fn who_adds(vetoed: Supper, later: Supper, card: Ingredient, cook: Seat) {
  spec table = vetoed.table
  spec round = later.table.pot[table.pot.size..]

  require table.veto is some(veto) and (veto.card, veto.made_at) == (card, table.pot.size)
  require is_round_of(table, later.table), later.table.pot.size > table.pot.size, cook != player

  claim round.has(Gift { cook, ingredient: card })
    == is_foretold(table, cook, card, round[..min(cook, round.size)])

  prove every at, gift in round { gift.cook == at }
  prove round.has(Gift { cook, ingredient: card })
    == (cook < round.size and round[cook].ingredient == card)
  turns_taken(table.pot, table.first_cook, otto)
  prove (table.turns_left(otto) != 0) == (otto < round.size)
  if cook < round.size {
    prove later.table.pot[..table.pot.size + cook] == table.pot + round[..cook]
    prove (round[cook].ingredient == card)
      == (cook == otto and is_owed(card, ottos_promises(table), table.pot + round[..cook]))
  }
}

proof fn who_is_named(
  vetoed: Supper,
  card: Ingredient,
  reply: Str,
  prompt: Str,
  cook: Seat,
  earlier: [Gift],
) {
  spec table = vetoed.table
  spec warning = turn_screen.veto_warning(table, card)

  require otto_is_honest(vetoed), cook != player
  require reply == "You veto {card.name} for this round.\n{warning}{prompt}"

  claim says_will_add(reply, prompt, cook, card, earlier) == is_foretold(table, cook, card, earlier)

  spec will_add = "Otto will still add {card.name}, as he promised"
  if table.promises.first_where(made => is_unkept(made, table.pot)) is some(promise)
      and promise.offer.gives == card
      and table.turns_left(otto) != 0 {
    if promise.is_taken_up_by(table.pot[promise.made_at..]) {
      prove warning == "{will_add}.\n"
    } else {
      prove warning == "{will_add}, if {promise.offer.wants.name} goes in before his turn.\n"
    }

    how_replies_read(reply, prompt, cook, card, earlier, promise.offer.wants)
  } else {
    prove warning == ""
    how_replies_read(reply, prompt, cook, card, earlier, :water)
  }
}

// No reply can be mistaken for another.
proof fn how_replies_read(
  reply: Str,
  prompt: Str,
  cook: Seat,
  card: Ingredient,
  earlier: [Gift],
  wants: Ingredient,
) {
  spec says_so = says_will_add(reply, prompt, cook, card, earlier)
  spec vetoed = "You veto {card.name} for this round.\n"
  spec will_add = "{vetoed}Otto will still add {card.name}, as he promised"
  claim if reply == "{vetoed}{prompt}" { not says_so }
  claim if reply == "{will_add}.\n{prompt}" { says_so == (cook == otto) }
  claim if reply == "{will_add}, if {wants.name} goes in before his turn.\n{prompt}" {
    says_so == (cook == otto and earlier.any(gift => gift.ingredient == wants))
  }
}
