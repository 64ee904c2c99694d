// Shows the supper that's being played, and goes on from one supper to the next.
part of game

fn Game.supper_opening(self) -> Text {
  "\n===== Supper {@supper_number} of {@supper_count} =====\n{@news_since(0)}"
}

// Tells of the turns from this one on, and shows where they've left the supper.
fn Game.news_since(self, turn: Size) -> Text {
  story = narration.turns_since(@supper.table, turn)
  if @is_served() {
    return "{story}\n----- Supper is served -----\n{@serving_page()}"
  }

  "{story}\n{turn_screen.page(@supper.view(player))}"
}

// What `look` shows on the player's turn.
fn Game.turn_page(self) -> Text {
  view = @supper.view(player)
  :answered(answer) = @supper.bargain else return turn_screen.page(view)
  "{turn_screen.page(view)}\n{turn_screen.answer_text(view, answer)}"
}

fn Game.serving_page(self) -> Text {
  gifts = @supper.table.pot
  "{explanation.page(gifts)}\n{serving.bowls(gifts, @scores)}"
}

fn Game.next_supper(edit self) -> Text {
  require @is_served(), not @is_over

  // The game ends after its last supper. Any other is followed by one that the next seat leads, and
  // at which its liars are remembered.
  claim if old @supper_number == @supper_count {
    @is_over and result == "\n{serving.final_tally(@scores)}"
  } else {
    @is_over == old @is_over
      and not @is_served()
      and @supper.table.first_cook == (@supper_number - 1) % 5
      and @supper.table.earlier_liars == promises.liars((old @supper).table)
  }

  if @supper_number == @supper_count { return @leave() }

  // Playing last is an advantage, so the first turn moves round the table.
  @supper = Supper.deal(edit @rng, @supper_number % 5, promises.liars(@supper.table))
  @supper_number += 1
  play_villagers(edit @supper)
  @supper_opening()
}
