// Proves what any line does to the pantries and the terms. As a claim on Game.respond, this would
// slow down the proofs that compare two games.
part of game

// Within a turn, cards only move by a swap of the standing terms, and terms only come of asking. A
// new turn begins with none. This is only here to be proved, since a lemma can't call a method that
// edits.
pub fn only_agreed_cards_are_swapped(edit game: Game, line: Str) -> ProofOnly<Bool> {
  require not game.is_over
  claim result

  proof {
    unfold Game.respond
    unfold Game.make_move
  }

  spec before = game.supper
  _ = game.respond(line)
  proof_only(
    if before.table.next_cook() is not none and game.supper.table.pot == before.table.pot {
      is_bargaining_step(before, game.supper, line)
    } else {
      game.supper.bargain == :unasked or game.supper == before
    }
  )
}

spec fn is_bargaining_step(before: Supper, after: Supper, line: Str) -> Bool {
  seen = before.view(player)
  is_allowed = is_allowed_move(line, seen, before.bargain)
  no_card_moves = every seat in 0..5 { after.view(seat).pantry == before.view(seat).pantry }
  match commands.parse(line) {
    some(:move(:ask_for(wanted))) if is_allowed => no_card_moves
      and after.table == before.table
      and after.bargain is :answered(answer)
      and answer.wanted == wanted
      and every cook in 0..5 {
        answer.is_willing[cook] == swaps.would_swap(before.view(cook), seen, wanted)
      }
    some(:move(:swap(swap))) if is_allowed => before.bargain is :answered(answer)
      and is_swapped(before, after, swap, answer.wanted)
      and after.table == before.table
      and after.bargain == :swapped
    else => no_card_moves and after.bargain == before.bargain
  }
}
