// Answers a line that vetoes a card.
part of game

fn Game.veto(edit self, card: Ingredient) -> Text {
  if @is_served() { return already_served }
  @supper.veto(card)
  "You veto {card.name} for this round.\n{turn_screen.veto_warning(@supper.table, card)}"
}
