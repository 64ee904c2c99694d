// Answers a line that adds a card. That's the only move that ends the player's turn.
part of game

fn Game.add_numbered(edit self, number: Int) -> Text {
  require not @is_served()

  choices = @supper.view(player).choices()
  if not (1 <= number <= choices.size) { fail Refusal.no_such_number(choices.size) }
  @add(choices[number - 1])
}

fn Game.add(edit self, card: Ingredient) -> Text {
  require not @is_served()

  turn = @supper.table.pot.size
  @supper.add(card)
  proof adding_stays_honest(old @supper, @supper, Gift { cook: player, ingredient: card })
  play_villagers(edit @supper)
  if @is_served() {
    for cook in 0..5 { @scores[cook] += pot.share(@supper.table.pot, cook) }
  }

  "\n{@news_since(turn)}"
}
