// Proves that a veto's reply says just who will add the card in spite of it.
part of game

// The player vetoes a card, and then types any lines until they've added one. Each villager adds
// the vetoed card in that round just when the reply said so. This is only here to be proved, since
// a lemma can't call a method that edits.
pub fn veto_reply_comes_true(edit game: Game, line: Str, next_lines: [Str]) -> ProofOnly<Bool> {
  require not game.is_over, game.supper.table.next_cook() == player, game.supper.table.veto is none
  claim result

  proof {
    unfold Game.respond
    unfold Game.make_move
    unfold Game.veto
  }

  :move(:veto(card)) = commands.parse(line) else return proof_only(true)
  turn = game.supper.table.pot.size
  reply = game.respond(line)
  spec vetoed = game
  for next in next_lines {
    invariant is_round_of(vetoed.supper.table, game.supper.table)

    if game.is_over or game.supper.table.pot.size > turn { break }
    respond_after_veto(edit game, next)
  }

  spec round = game.supper.table.pot[turn..]
  proof warning_comes_true(vetoed, game.supper, card, reply)
  proof_only(round.is_empty() or came_true(reply, vetoed.prompt(), card, round))
}

// A round begins with the player's gift, so the gifts before a cook's are as many as their seat.
spec fn came_true(reply: Str, prompt: Str, card: Ingredient, round: [Gift]) -> Bool {
  opaque

  every cook in 1..5 {
    round.has(Gift { cook, ingredient: card })
      == says_will_add(reply, prompt, cook, card, round[..min(cook, round.size)])
  }
}

// Whether a reply says that a cook will add the card, given what has gone in before their turn.
spec fn says_will_add(
  reply: Str,
  prompt: Str,
  cook: Seat,
  card: Ingredient,
  earlier: [Gift],
) -> Bool {
  opaque

  start = "You veto {card.name} for this round.\n"
    + "{cooks.name(cook)} will still add {card.name}, as he promised"
  reply == "{start}.\n{prompt}" or any gift in earlier {
    reply == "{start}, if {gift.ingredient.name} goes in before his turn.\n{prompt}"
  }
}
