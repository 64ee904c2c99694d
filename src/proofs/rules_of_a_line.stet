// What Game.respond claims of every line. `before` and `after` are the game on either side of it.
part of game

// On the player's turn, the card that they ask for goes in next. No other line costs the turn, and
// only a swap changes their pantry.
spec fn plays_just_what_is_asked(before: Game, after: Game, line: Str) -> Bool {
  if before.is_served() { return true }
  seen = before.supper.view(player)
  if card_asked_for(line, seen) is some(card) and seen.choices().has(card) {
    return is_start_of(seen.pot_with(card), after.supper.table.pot)
  }

  is_swap = commands.parse(line) is some(:move(:swap(_)))
  after.supper.table.pot == seen.table.pot
    and (is_swap or after.supper.view(player).pantry == seen.pantry)
}

// Each cook's score gains their own share when a soup is served, and never changes otherwise.
spec fn scores_gain_their_shares(before: Game, after: Game) -> Bool {
  is_newly_served = after.is_served() and not before.is_served()
  every cook in 0..5 {
    after.scores[cook] - before.scores[cook]
      == if is_newly_served { pot.share(after.supper.table.pot, cook) } else { 0 }
  }
}

// A soup that's been served stays as it is until an empty line goes on from it. That begins the
// next supper, or ends the game after its last. Nothing else ends the game but `quit`.
spec fn suppers_go_in_order(before: Game, after: Game, line: Str) -> Bool {
  was_last = before.supper_number == before.supper_count
  after.supper_count == before.supper_count
    and after.is_over == (commands.parse(line) == :quit or (goes_on(before, line) and was_last))
    and if goes_on(before, line) and not was_last {
      after.supper_number == before.supper_number + 1 and not after.is_served()
    } else {
      after.supper_number == before.supper_number
        and (not before.is_served() or after.supper == before.supper)
    }
}

// A line changes nothing unless it ends the game, goes on from a soup or is a move that's allowed.
spec fn refusals_change_nothing(before: Game, after: Game, line: Str) -> Bool {
  after.is_over
    or goes_on(before, line)
    or is_allowed_move(line, before.supper.view(player), before.supper.bargain)
    or identical(after, before)
}

// Whichever line ends the game, it gets the final tally just if the last supper has been served.
spec fn last_words(before: Game) -> Str {
  is_finished = before.is_served() and before.supper_number == before.supper_count
  if is_finished { "\n{serving.final_tally(before.scores)}" } else { farewell }
}

// A card is only added because the player asked for it, or because the villager whose turn it is
// chose it from their own view.
spec fn is_chosen_card(supper: Supper, card: Ingredient, line: Str) -> Bool {
  cook = supper.table.next_cook() else return false
  view = supper.view(cook)
  if cook == player { return card_asked_for(line, view) == card }
  card == villagers.choose_card(before_speaking(view))
}

// The same goes for a promise.
spec fn is_chosen_offer(supper: Supper, offer: Offer, line: Str) -> Bool {
  cook = supper.table.next_cook() else return false
  view = supper.view(cook)
  if cook == player { return commands.parse(line) == :move(:offer(offer)) }
  villagers.choose_offer(view, villagers.choose_card(view)) == offer
}

// ---- The terms that these, and the game's other claims, are written in ----

spec fn goes_on(game: Game, line: Str) -> Bool {
  game.is_served() and commands.parse(line) == :go_on
}

spec fn is_waiting(supper: Supper) -> Bool {
  supper.table.next_cook() is none or supper.table.next_cook() == player
}

// The card that a line names or gives the number of.
spec fn card_asked_for(line: Str, view: View) -> Ingredient? {
  match commands.parse(line) {
    some(:move(:add(card))) => card
    some(:move(:add_numbered(number))) => view.choices().get(number - 1)
    else => none
  }
}

// Whether a line is a move that the player can make now: a card, a promise, a veto or a part of a
// swap. This and the next are opaque because they'd only slow down the proofs that compare two
// games.
spec fn is_allowed_move(line: Str, view: View, bargain: Bargain) -> Bool {
  opaque

  if view.table.next_cook() is none { return false }
  match commands.parse(line) {
    some(:move(:offer(offer))) => promises.refusal(view.table, view.cook, offer) is none
    some(:move(:ask_for(_))) => bargain == :unasked and promises.is_believed(view.table, view.cook)
    some(:move(:swap(swap))) => swaps.is_standing(view, bargain, swap)
    some(:move(:veto(_))) => view.table.veto is none
    else => card_asked_for(line, view) is some(card) and view.choices().has(card)
  }
}

spec fn ends_with_prompt(reply: Str, prompt: Str) -> Bool {
  opaque

  reply.ends_with(prompt)
}

spec fn is_start_of(earlier: [Gift], later: [Gift]) -> Bool {
  earlier.size <= later.size and later[..earlier.size] == earlier
}

// A view as it was when this turn began, without any promise that's been made since.
spec fn before_speaking(view: View) -> View {
  earlier = view.table.promises.filter(promise => promise.made_at < view.table.pot.size)
  View { ..view, table: Table { ..view.table, promises: earlier } }
}

// Whether nobody has made a promise on this turn yet.
spec fn is_quiet(table: Table) -> Bool {
  every promise in table.promises { promise.made_at < table.pot.size }
}

proof fn nothing_to_leave_out(view: View) {
  require is_quiet(view.table)
  claim before_speaking(view) == view
}
