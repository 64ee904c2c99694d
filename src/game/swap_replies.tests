import ../reading { cook_names, is_change }
import ../swap_model

const leek_answer: Text = """
  Adding leek now would change your share by +3.0.
  Otto would swap leek for your potato, tomato, beans or bacon.
  Fenna would swap leek for your potato, tomato, beans or bacon.

  """

// ---- Asking for a card ----

test "the player may ask once a turn, and look repeats the answer until a card is added" {
  var game = Game.new(5, 1), unasked = Game.new(5, 1)
  for line in ["swap", "swap for", "swap for water", "swap beans for leek", "swap beans with me"] {
    expect game.respond(line) == swap_advice + turn_prompt
  }

  expect game.respond("  SWAP for  Leek") == leek_answer + turn_prompt
  expect game.respond("swap for basil") == asked_already + turn_prompt

  asides: List<Str> = ["offer beans for bacon", "leek", "9", "", "look"]
  expect game.type_lines(asides) == "{unasked.type_lines(asides)}\n{leek_answer}"
  expect not game.type_lines([each("pass", "potato"), "look"]).contains("would swap")
  expect game.type_lines(["swap for leek"]) != asked_already
}

test "asking counts even if nobody will swap, and is too late once the soup is served" {
  var game = Game.new(5, 1)
  expect game.type_lines(["swap for carrot"]) == """
    Adding carrot now would change your share by +4.0.
    Otto would swap carrot for your bacon.

    """

  expect game.type_lines(["swap tomato with otto"]) == not_agreed

  nobody = "Nobody will swap fish for anything of yours.\n"
  expect game.type_lines(["1", "swap for fish"]) == nobody
  expect game.type_lines(["look"]).ends_with("changes nothing\n\n{nobody}")
  expect game.type_lines(["swap for leek"]) == asked_already
  expect game.type_lines(["bacon", "swap for celery"]) == """
    Adding celery now would change your share by +2.0.
    Otto would swap celery for your tomato or beans.
    Bram would swap celery for your tomato or beans.

    """

  expect game.type_lines(["beans", each("swap", "swap for leek", "swap beans with otto")])
    == "This soup has been served.\n{tally_prompt}"
}

test "nobody swaps with a player who broke a promise at this supper or the one before" {
  var game = Game.new(5, 3)
  expect game.type_lines(["offer basil for tomato", "potato", "tomato", "swap for leek"])
    == disbelieved
  expect game.type_lines(["swap for leek"]) == disbelieved
  expect game.type_lines(["swap for water"]) == swap_advice
  expect game.type_lines(["swap beans with otto"]) == not_agreed
  expect game.type_lines(["beans", "", "swap for basil"]) == disbelieved
  expect game.type_lines(["pass", "pass", "pass", "", "swap for tomato"])
    == "Nobody will swap tomato for anything of yours.\n"
}

test "a game goes just the same if the player asks for cards and never swaps" (
  seed: Int,
  picks: Picks,
  wanted: [Ingredient; 3],
) {
  var quiet = Game.new(seed, 2), asking = Game.new(seed, 2)
  while not quiet.is_over {
    for turn, pick in picks {
      _ = asking.respond("swap for {wanted[turn].name}")
      expect asking.play(pick) == quiet.play(pick)
    }

    expect asking.supper == quiet.supper and asking.respond("") == quiet.respond("")
  }
}

// ---- Taking a term ----

test "only the standing terms can be taken, and taking one ends them all" {
  var game = Game.new(5, 1)
  expect game.type_lines(["swap beans with otto"]) == not_agreed
  expect game.type_lines(["swap for leek"]) == leek_answer
  for line in ["swap chili with otto", "swap onion with otto", "swap beans with bram"] {
    expect game.type_lines([line]) == not_agreed
  }

  page = """
    There's nothing in the pot but the stone.

    Your pantry, on turn 1 of 3:
                 soup  share
      1  potato    +4   +4.0  wants fish+cream or leek
      2  leek      +3   +3.0  wants potato
      3  tomato    +4   +4.0  wants basil
      4  beans     +4   +4.0  wants bacon or chili
      5  chili     +3   +3.0  wants beans
      6  bacon     +7   +7.0  wants beans
      7  water      0    0.0  changes nothing

    """

  expect game.respond("swap beans with otto")
    == "You give Otto beans, and take leek.\n\n{page}{turn_prompt}"
  expect game.type_lines(["swap beans with fenna"]) == not_agreed
  expect game.type_lines(["swap for basil"]) == asked_already
  expect game.type_lines(["look"]) == page
}

test "Fenna swaps away the card that she's promised, and then breaks her word" {
  var game = Game.new(3, 1)
  expect game.type_lines(["potato", "swap for basil"]) == """
    Adding basil now would change your share by +6.0.
    Fenna would swap basil for your chili.

    """

  expect game.type_lines(["swap chili with fenna"])
    .contains("Fenna has promised basil, now that tomato is in.")
  expect game.type_lines(["basil"]).starts_with("""

    You add basil. That makes summer broth (+8). Your share: +6.0.
    Magda adds beans.
    Otto adds tomato. Your share: +1.3.
    Fenna adds chili, and not the promised basil. That makes firepot (+6) and
    scorch (-6). Your share: -3.0.

    """)
}

test "the player may swap away a card that they've promised, and the promise stands" {
  var game = Game.new(5, 1)
  expect game.type_lines(["swap for leek", "offer tomato for basil", "swap tomato with otto"])
    .starts_with("""
      You give Otto tomato, and take leek.

      There's nothing in the pot but the stone.

      You have promised tomato, if anyone adds basil.

      """)
  expect game.type_lines(["tomato"]) == "You have no tomato.\n"
}

test "Bram takes fewer cards than Fenna, and plays the one that he gets" {
  var game = Game.new(0, 1)
  expect game.type_lines(["onion", "leek", "swap for carrot"]) == """
    Adding carrot now would change your share by +2.7.
    Fenna would swap carrot for your beans, chili or cream.
    Bram would swap carrot for your chili or cream.

    """

  expect game.type_lines(["swap beans with bram"]) == not_agreed
  served = game.type_lines(["swap cream with bram", "carrot"])
  expect served.starts_with("\nYou add carrot. Your share: +2.7.\n")
  expect served.contains("Bram adds cream. That makes chowder (+9) and curdle (-8).")
  expect served.contains("The bowls, which add up to exactly 78:")
}

test "on the player's last turn, only a villager who plays after them will swap" {
  var game = Game.new(6, 3)
  expect game.type_lines(["1", "1", "1", "", "1", "1", "1", "", "1", "1", "swap for leek"]) == """
    Adding leek now would change your share by +5.0.
    Magda would swap leek for your bacon or fish.

    """

  expect game.type_lines(["swap fish with otto"]) == not_agreed
  expect game.type_lines(["swap fish with magda", "leek"])
    .starts_with("\nYou add leek. Your share: +5.0.\nMagda adds onion.\n")
}

// ---- Every answer and swap, in drawn games ----

// Asks for a card, and expects the model's answer.
fn Game.check_answer(edit self, wanted: Ingredient) {
  before = copy self
  reply = @type_lines(["swap for {wanted.name}"])
  terms = swap_model.terms(before.supper, wanted)
  if terms.is_empty() {
    expect reply == "Nobody will swap {wanted.name} for anything of yours.\n"
  } else {
    gifts = @supper.table.pot
    change = pot.share(gifts + [Gift { cook: 0, ingredient: wanted }], 0) - pot.share(gifts, 0)
    (effect, rest) = reply.cut_text(".\n")
    start = "Adding {wanted.name} now would change your share by "
    expect effect.strip_prefix(start) is some(amount) and is_change(amount, change)
    expect rest == "{terms.join("\n")}\n"
  }

  expect @pantries() == before.pantries() and @supper.table == before.supper.table
}

// Tries to take one term, and expects just those two cards to move, if the model allows it.
fn Game.check_swap(edit self, cook: Seat, wanted: Ingredient, card: Ingredient) -> Bool {
  before = copy self
  reply = @type_lines(["swap {card.name} with {cook_names[cook]}"])
  if not swap_model.would_swap(before.supper, cook, wanted, card) {
    expect reply == not_agreed and @supper == before.supper
    return false
  }

  var pantries = before.pantries()
  for (seat, lost, gained) in [(0, card, wanted), (cook, wanted, card)] {
    _ = pantries[seat].remove(pantries[seat].find(lost) else panic("it isn't held"))
    pantries[seat] = (pantries[seat] + [gained]).sorted_by(held => Int(held))
  }

  expect @pantries() == pantries
  expect @supper.table == before.supper.table and @scores == before.scores
  page = turn_screen.page(@supper.view(player))
  expect reply == "You give {cook_names[cook]} {card.name}, and take {wanted.name}.\n\n{page}"
  expect @type_lines(["look"]) == page
  true
}

// Checks every answer and every swap on this turn, and returns the games that the swaps lead to.
fn Game.after_each_swap(self) -> List<Game> {
  var swapped = List<Game>()
  for wanted in real_cards {
    var asked = copy self
    asked.check_answer(wanted)
    for cook in 1..5 {
      for card in real_cards {
        var tried = copy asked
        if tried.check_swap(cook, wanted, card) { swapped.push(tried) }
      }
    }
  }

  swapped
}

test "every answer and swap matches the model, in a game with a swap on each turn" (
  seed: Int,
  leader: Seat,
  turns: [(u8, Pick); 3],
) {
  var game = led_by(leader, seed)
  for (choice, pick) in turns {
    swapped = game.after_each_swap()
    if not swapped.is_empty() { game = copy swapped[Int(choice) % swapped.size] }
    _ = game.play(pick)
  }

  expect game.is_served()
}
