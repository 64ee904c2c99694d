// Answers a line that vetoes a card.
part of game

fn Game.veto(edit self, card: Ingredient) -> Text {
  require not @is_served()

  @supper.veto(card)
  "You veto {card.name} for this round.\n{turn_screen.veto_warning(@supper.table, card)}"
}
