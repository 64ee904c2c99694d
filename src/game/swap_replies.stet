// Answers a line that asks for a card, or takes one of the terms.
part of game

fn Game.ask_for(edit self, card: Ingredient) -> Text {
  if @is_served() { return already_served }
  answer = @supper.ask_for(card)
  turn_screen.answer_text(@supper.view(player), answer)
}

fn Game.swap(edit self, swap: Swap) -> Text {
  if @is_served() { return already_served }
  gained = @supper.swap(swap)
  proof swapping_stays_honest(old @supper, @supper, swap, gained)
  partner = cooks.name(swap.partner)
  "You give {partner} {swap.gives.name}, and take {gained.name}.\n\n{@turn_page()}"
}
