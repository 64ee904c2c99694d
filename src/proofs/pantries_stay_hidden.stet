// Proves that nothing the game prints shows the player another cook's pantry.
part of game

// Whether two games differ only in what the player can't see: the other pantries, and the state of
// the shuffling, which would give those away. The player does see who would swap a card that
// they've asked for, and that's all that a bargain holds of the other pantries.
spec fn look_alike(a: Game, b: Game) -> Bool {
  a.supper.view(player) == b.supper.view(player)
    and a.supper.bargain == b.supper.bargain
    and a.scores == b.scores
    and (a.supper_number, a.supper_count, a.is_over) == (b.supper_number, b.supper_count, b.is_over)
}

pub proof fn opening_hides_other_pantries(a: Game, b: Game) {
  require look_alike(a, b)

  claim a.begin() == b.begin()
}

// A reply tells the player nothing but what they could see before it or can see after it, whatever
// the line. This is only here to be proved, since a lemma can't call a method that edits.
pub fn replies_hide_other_pantries(edit a: Game, edit b: Game, line: Str) -> ProofOnly<Bool> {
  require not a.is_over, not b.is_over
  claim result

  // The prover has to follow both games through each method that makes a reply while it edits.
  proof {
    unfold Game.respond
    unfold Game.make_move
    unfold Game.add
    unfold Game.add_numbered
    unfold Game.ask_for
    unfold Game.leave
    unfold Game.next_supper
    unfold Game.offer
    unfold Game.swap
    unfold Game.veto
  }

  spec were_alike = look_alike(a, b)
  reply_a = a.respond(line)
  reply_b = b.respond(line)
  spec holds = not were_alike or not look_alike(a, b) or reply_a == reply_b

  // There are too many paths to search at once, so the longer commands are taken one at a time.
  proof {
    spec command = commands.parse(line)
    prove if command is some(:go_on) { holds }
    prove if command is some(:look) { holds }
    prove if command is some(:move(:add(_))) { holds }
    prove if command is some(:move(:add_numbered(_))) { holds }
    prove if command is some(:move(:offer(_))) { holds }
    prove if command is some(:move(:ask_for(_))) { holds }
    prove if command is some(:move(:swap(_))) { holds }
    prove if command is some(:move(:veto(_))) { holds }
  }

  proof_only(holds)
}

// A veto's reply depends only on what the player could already see. This too is only here to be
// proved.
pub fn vetoes_hide_other_pantries(edit a: Game, edit b: Game, line: Str) -> ProofOnly<Bool> {
  require not a.is_over, not b.is_over
  claim result

  proof {
    unfold Game.respond
    unfold Game.make_move
    unfold Game.veto
  }

  :move(:veto(_) | :unclear_veto) = commands.parse(line) else return proof_only(true)
  spec were_alike = look_alike(a, b)
  reply_a = a.respond(line)
  reply_b = b.respond(line)
  proof_only(not were_alike or reply_a == reply_b)
}
