// Proves that a supper is told in the same words however late it comes, apart from its heading.
part of game

// Whether the player sees the same supper and scores in two games, which may be of any lengths and
// at any suppers. The last supper is only like another last one, since its prompt offers the tally.
spec fn differ_only_in_numbers(a: Game, b: Game) -> Bool {
  a.supper.view(player) == b.supper.view(player)
    and a.supper.bargain == b.supper.bargain
    and a.scores == b.scores
    and a.is_over == b.is_over
    and (a.supper_number == a.supper_count) == (b.supper_number == b.supper_count)
}

pub proof fn only_the_first_heading_differs(a: Game, b: Game) {
  require differ_only_in_numbers(a, b)

  spec story = b.news_since(0) + b.prompt()
  claim a.begin() == "{welcome}\n===== Supper {a.supper_number} of {a.supper_count} =====\n{story}"
}

// Any line gets the same reply in both games, unless it begins a supper. Then a game gives its own
// numbers, and goes on in the other's words. This is only here to be proved, since a lemma can't
// call a method that edits.
pub fn only_the_headings_differ(edit a: Game, edit b: Game, line: Str) -> ProofOnly<Bool> {
  require not a.is_over, not b.is_over
  claim result

  // The prover has to follow both games through each method that makes a reply while it edits.
  proof {
    unfold Game.respond
    unfold Game.make_move
    unfold Game.add
    unfold Game.add_numbered
    unfold Game.ask_for
    unfold Game.leave
    unfold Game.next_supper
    unfold Game.offer
    unfold Game.swap
    unfold Game.veto
  }

  spec were_alike = differ_only_in_numbers(a, b)
  spec earlier_number = a.supper_number
  spec turn = a.supper.table.pot.size
  reply_a = a.respond(line)
  reply_b = b.respond(line)

  // A move's story begins at this turn, and a new supper's at its first. Without both of these, the
  // proof needs the prover's longer search.
  proof {
    pages_read_alike(a, b, turn)
    pages_read_alike(a, b, 0)
  }

  proof_only(
    if not were_alike or not differ_only_in_numbers(a, b) {
      true
    } else if a.supper_number == earlier_number {
      reply_a == reply_b
    } else {
      reply_a
        == "\n===== Supper {a.supper_number} of {a.supper_count} =====\n{b.news_since(0)}{b.prompt()}"
    }
  )
}

// Each page that a reply is made of is the same in both games.
proof fn pages_read_alike(a: Game, b: Game, turn: Size) {
  claim if differ_only_in_numbers(a, b) {
    a.prompt() == b.prompt()
      and a.turn_page() == b.turn_page()
      and a.serving_page() == b.serving_page()
      and a.news_since(turn) == b.news_since(turn)
  }
}
