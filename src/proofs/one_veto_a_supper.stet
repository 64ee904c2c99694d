// Proves what any line does to the veto. As a claim on Game.respond, this would slow down the
// proofs that compare two games.
part of game

// A supper begins with no veto. The player's first is taken and changes nothing else, and then no
// line changes it. This is only here to be proved, since a lemma can't call a method that edits.
pub fn one_veto_a_supper(edit game: Game, line: Str) -> ProofOnly<Bool> {
  require not game.is_over
  claim result

  proof {
    unfold Game.respond
    unfold Game.make_move
  }

  spec before = game
  spec table = game.supper.table
  spec may_veto = table.next_cook() == player and table.veto is none
  _ = game.respond(line)
  proof_only(
    if game.supper_number != before.supper_number {
      game.supper.table.veto is none
    } else if commands.parse(line) is some(:move(:veto(card))) and may_veto {
      only_vetoes(before, game, card)
    } else {
      game.supper.table.veto == table.veto
    }
  )
}

spec fn only_vetoes(before: Game, after: Game, card: Ingredient) -> Bool {
  table = after.supper.table
  table.veto is some(veto)
    and (veto.card, veto.made_at) == (card, table.pot.size)
    and table == Table { ..before.supper.table, veto: table.veto }
    and after.supper.bargain == before.supper.bargain
    and after.scores == before.scores
    and every seat in 0..5 {
      after.supper.view(seat).pantry == before.supper.view(seat).pantry
    }
}

// A veto holds while the player has yet to add a card, and then until the turn comes back to them.
// It never holds once the soup is served.
pub proof fn veto_lasts_one_round(supper: Supper) {
  spec table = supper.table
  claim vetoes.vetoed_card(table) == match (table.veto, table.next_cook()) {
    (some(veto), some(cook)) => {
      turns_since = table.pot[veto.made_at..].count(gift => gift.cook == player)
      if turns_since == 0 or (turns_since == 1 and cook != player) { veto.card } else { none }
    }
    else => none
  }
}
