// Reads the lines that the player types.
import ./cooks { player, seat_named }
import ./promises { Offer }
import ./recipes { Ingredient }
import ./shapley { Seat }
import ./swaps { Swap }

pub type Command = go_on | move(Move) | why(Seat) | look | cookbook | help | quit

// What the player can only do on their turn. An unclear move begins as one, but can't be read.
pub type Move =
  | add(Ingredient)
  | add_numbered(Int)
  | offer(Offer)
  | unclear_offer
  | ask_for(Ingredient)
  | swap(Swap)
  | unclear_swap
  | veto(Ingredient)
  | unclear_veto

pub const help: Text = """
  onion, 3   add that card from your pantry, by its name or its number
  pass       add water, which changes nothing
  look       see the pot and your pantry again
  offer basil for tomato
             promise to add basil on your next turn if anyone adds tomato.
             You may bluff, but if you break a promise, nobody believes you or
             swaps with you for the rest of that supper, or at the next
  swap for basil
             ask who would swap basil for a card of yours, once a turn
  swap beans with otto
             take one of those terms. Swapping doesn't use up your turn
  veto fish  keep the villagers from adding fish until your next turn, once a
             supper. You may still add it, and Otto will if he'd otherwise
             break a promise. Vetoing doesn't use up your turn
  why otto   see how a cook's share is worked out; why alone shows yours
  cookbook   see what combines and what clashes
  quit       leave the table

  """

pub fn parse(line: Str) -> Command? {
  lower = line.lower_ascii()
  words = lower.words().list()
  match words {
    [] => :go_on
    ["why"] => :why(player)
    ["why", cook] => :why(try seat_named(cook))
    ["look"] => :look
    ["cookbook"] => :cookbook
    ["help"] | ["?"] => :help
    ["quit"] | ["q"] => :quit
    else => :move(try parse_move(words))
  }
}

fn parse_move(words: [Str]) -> Move? {
  match words {
    ["pass"] => :add(:water)
    ["offer", gives, "for", wants] => {
      match (Ingredient.from_name(gives), Ingredient.from_name(wants)) {
        (some(given), some(wanted)) => :offer(Offer { gives: given, wants: wanted })
        else => :unclear_offer
      }
    }
    ["offer", ..] => :unclear_offer
    ["swap", "for", card] => :ask_for(card_named(card) else return :unclear_swap)
    ["swap", card, "with", cook] => {
      match (card_named(card), seat_named(cook)) {
        (some(gives), some(partner)) if partner != player => :swap(Swap { gives, partner })
        else => :unclear_swap
      }
    }
    ["swap", ..] => :unclear_swap
    ["veto", card] => :veto(card_named(card) else return :unclear_veto)
    ["veto", ..] => :unclear_veto
    [card] | ["add", card] => {
      if card.to_int() is some(number) { return :add_numbered(number) }
      :add(try Ingredient.from_name(card))
    }
    else => none
  }
}

// Water comes from the well, so there's no card of it to swap or veto.
fn card_named(word: Str) -> Ingredient? {
  card = try Ingredient.from_name(word)
  if card == :water { none } else { card }
}

test "a card is named or numbered, in any case and spacing" {
  expect parse(each("onion", "  Add  ONION ")) == :move(:add(:onion))
  expect parse(each("2", "add 2")) == :move(:add_numbered(2))
  expect parse(each("pass", "water")) == :move(:add(:water))
  expect parse("  ") == :go_on
  expect parse(each("turnip", "add", "onion leek", "99999999999999999999")) is none
}

test "why asks about a cook" {
  expect parse(each("why", "why me")) == :why(0)
  expect parse("Why Bram") == :why(4)
  expect parse("why not") is none
}

test "an offer names two cards" {
  expect parse("offer basil for tomato") == :move(:offer(Offer { gives: :basil, wants: :tomato }))
  expect parse(each("offer", "offer basil", "offer basil for turnip")) == :move(:unclear_offer)
  expect parse(each("offers", "add offer", "basil for tomato")) is none
}

test "asking for a swap names one card, which isn't water" {
  expect parse(each("swap for basil", "  SWAP\tFor  Basil ")) == :move(:ask_for(:basil))
  expect parse(each("swap", "swap for", "swap for water", "swap for 1", "swap for leek leek"))
    == :move(:unclear_swap)
  expect parse(each("swaps", "add swap", "for basil")) is none
}

test "agreeing to a swap names a card and a villager" {
  expect parse(" Swap  BEANS with Otto") == :move(:swap(Swap { gives: :beans, partner: 2 }))
  expect parse("swap beans with {each("", "me", "you", "leek", "otto bram")}")
    == :move(:unclear_swap)
  expect parse("swap {each("", "water", "1", "for", "otto")} with otto") == :move(:unclear_swap)
}

test "a veto names one card, which isn't water" {
  expect parse(each("veto fish", "  VETO\t Fish ")) == :move(:veto(:fish))
  expect parse("veto {each("", "water", "pass", "1", "turnip", "fish bacon")}")
    == :move(:unclear_veto)
  expect parse(each("vetoes", "add veto", "fish veto")) is none
}

test "quit has a short form" { expect parse(each("quit", "Q")) == :quit }
