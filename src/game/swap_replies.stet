// Answers a line that asks for a card, or takes one of the terms.
part of game

fn Game.ask_for(edit self, card: Ingredient) -> Text {
  require not @is_served()

  answer = @supper.ask_for(card)
  turn_screen.answer_text(@supper.view(player), answer)
}

fn Game.swap(edit self, swap: Swap) -> Text {
  require not @is_served()

  gained = @supper.swap(swap)
  proof swapping_stays_honest(old @supper, @supper, swap, gained)
  partner = cooks.name(swap.partner)
  "You give {partner} {swap.gives.name}, and take {gained.name}.\n\n{@turn_page()}"
}
