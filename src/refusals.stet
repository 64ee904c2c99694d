// Every reason for which a move is refused, and what the player is told. A rule fails with one of
// these before it changes anything, and Game.respond catches it.
import ./recipes { Ingredient }

pub type Refusal =
  // Any move
  | already_served
  // Adding a card
  | not_in_pantry(Ingredient)
  | no_such_number(choice_count: Size)
  // Making a promise
  | unclear_offer
  | last_turn
  | already_promised
  | not_partners
  | already_in_pot
  // Swapping
  | unclear_swap
  | disbelieved
  | already_asked
  | not_agreed
  // Vetoing
  | unclear_veto
  | already_vetoed

pub table message(refusal: Refusal) -> Text {
  :already_served        => "This soup has been served.\n"
  :not_in_pantry(card)   => "You have no {card.name}.\n"
  :no_such_number(count) => "Choose a number from 1 to {count}.\n"
  :unclear_offer         => "Make an offer with two cards, as in \"offer basil for tomato\".\n"
  :last_turn             => "This is your last turn, so it's too late to promise anything.\n"
  :already_promised      => "One promise at a time, please.\n"
  :not_partners          => "Those two don't combine. The cookbook shows what does.\n"
  :already_in_pot        => "What you're asking for is in the pot already.\n"
  :unclear_swap          => "Ask with \"swap for basil\", and then agree with \"swap beans with otto\".\n"
  :disbelieved           => "Nobody will swap with you, after your broken promise.\n"
  :already_asked         => "You can ask for one card a turn.\n"
  :not_agreed            => "Nobody has agreed to that swap.\n"
  :unclear_veto          => "Veto one card, as in \"veto fish\".\n"
  :already_vetoed        => "You have one veto a supper.\n"
}
