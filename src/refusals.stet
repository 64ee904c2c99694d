// Every reason for which a move is refused, and what the player is told. A rule fails with one of
// these before it changes anything, and Game.respond catches it.
import ./recipes { Ingredient }

pub type Refusal =
  // Adding a card
  | not_in_pantry(Ingredient)
  | no_such_number(choice_count: Size)
  // Making a promise
  | last_turn
  | already_promised
  | not_partners
  | already_in_pot
  // Swapping
  | disbelieved
  | already_asked
  | not_agreed
  // Vetoing
  | already_vetoed

pub table message(refusal: Refusal) -> Text {
  :not_in_pantry(card)   => "You have no {card.name}."
  :no_such_number(count) => "Choose a number from 1 to {count}."
  :last_turn             => "This is your last turn, so it's too late to promise anything."
  :already_promised      => "One promise at a time, please."
  :not_partners          => "Those two don't combine. The cookbook shows what does."
  :already_in_pot        => "What you're asking for is in the pot already."
  :disbelieved           => "Nobody will swap with you, after your broken promise."
  :already_asked         => "You can ask for one card a turn."
  :not_agreed            => "Nobody has agreed to that swap."
  :already_vetoed        => "You have one veto a supper."
}
