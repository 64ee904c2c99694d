import ../reading { cook_names }

test "in real games the villagers hint, keep their word, bluff and copy" {
  var story = "", hinters = Set<Int>()
  for seed in 0..20 {
    var game = Game.new(seed, 1)
    var told = game.begin()
    while not game.is_served() { told.add(game.respond("1")) }

    // Every promise is spoken once, in the order that they were made.
    made = game.supper.table.promises
    expect told.lines().filter(line => line.contains("If anyone has")).map(line => "{line.trim()}")
      == made.map(promise => {
        Offer { gives, wants } = promise.offer
        "\"If anyone has {wants.name}, I could find {gives.name} to go with it.\""
      })

    for promise in made { hinters.add(promise.cook) }
    story.add(told)
  }

  expect hinters.keys().map(cook => cook_names[cook]).sorted() == ["Fenna", "Otto"]
  for (cook, deed) in [("Otto", "as promised"), ("Fenna", "and not the promised")] {
    expect story.lines().any(line => line.starts_with("{cook} adds") and line.contains(deed))
  }

  expect story.contains("What a clever idea.")
}

test "a real supper replays from each cook's own pantry, and nothing else" (
  seed: Int,
  picks: Picks,
) {
  var game = Game.new(seed, 1)
  var pantries = game.pantries()
  for pick in picks { _ = game.play(pick) }

  var table = Table { first_cook: 0 }
  for gift in game.supper.table.pot {
    if gift.cook != player {
      view = View { cook: gift.cook, pantry: pantries[gift.cook], table }
      expect gift.ingredient == villagers.choose_card(view)
      if villagers.choose_offer(view, gift.ingredient) is some(offer) {
        table.promises.push(Promise { cook: gift.cook, offer, made_at: table.pot.size })
      }
    }

    held = pantries[gift.cook].find(gift.ingredient)
    expect held is not none or gift.ingredient == :water
    if held is some(at) { _ = pantries[gift.cook].remove(at) }
    table.pot.push(gift)
  }

  expect table == game.supper.table
  expect pantries == game.pantries()
}

// ---- Otto's word ----

test "Otto won't swap the card that he's promised, and the terms end when a card is added" {
  var game = Game.new(2, 1)
  expect game.type_lines(["onion", "swap for celery"]) == """
    Adding celery now would change your share by +2.0.
    Fenna would swap celery for your carrot, beans, chili or lemon.

    """

  expect game.type_lines(["swap beans with otto"]) == not_agreed
  expect game.type_lines(["celery", "swap beans with fenna"]) == not_agreed
  expect game.type_lines(["look"]).ends_with("changes nothing\n")
}

test "Otto swaps a spare copy of the card that he's promised, and keeps his word" {
  var game = Game.new(16, 1)
  expect game.type_lines(["onion", "swap for basil"]) == """
    Adding basil now would change your share by +6.0.
    Otto would swap basil for your beans.

    """

  expect game.type_lines(["swap beans with otto"])
    .starts_with("You give Otto beans, and take basil")
  expect game.type_lines(["pass"]).contains("Otto adds basil, as promised.")
}

test "Otto keeps his word though its card is vetoed, even if it falls due after the veto" {
  var due = Game.new(124, 1)
  expect due.type_lines(["bacon"]).contains("Otto has promised fish, now that potato is in.")
  expect due.type_lines(["veto fish"])
    == "You veto fish for this round.\nOtto will still add fish, as he promised.\n"
  expect due.respond("pass").contains("Otto adds fish, as promised.")

  var waiting = Game.new(2, 1)
  expect waiting.type_lines(["onion"]).contains("Otto has promised celery, if anyone adds carrot.")
  expect waiting.type_lines(["veto celery", "carrot"]).contains("Otto adds celery, as promised.")
}

// Plays this many games of five suppers, and expects Otto to break no promise. While he has one
// open, `take_turn` plays for the player. Returns how many he kept.
fn check_ottos_word(game_count: Int, take_turn: fn(edit Game, Offer)) -> Int {
  var kept = 0
  for seed in 0..game_count {
    var game = Game.new(seed, 5)
    while not game.is_over {
      while not game.is_served() {
        match promises.open_promises(game.supper.table).first_where(made => made.cook == otto) {
          some(made) => take_turn(edit game, made.offer)
          none => _ = game.respond("1")
        }
      }

      table = game.supper.table
      expect not promises.liars(table).has(otto)
      kept += table.promises.count(made => made.cook == otto and made.standing(table) == :kept)
      _ = game.respond("")
    }
  }

  kept
}

// Adds the card that an offer asks for if the player holds it, and otherwise their first.
fn Game.take_up(edit self, offer: Offer) -> Text {
  @respond(if @supper.view(player).pantry.has(offer.wants) { offer.wants.name } else { "1" })
}

test "Otto keeps his word to a player who takes him up on it" {
  kept = check_ottos_word(10, (edit game, offer) => { _ = game.take_up(offer) })
  expect kept >= 10
}

test "Otto keeps his word to a player who tries to swap for the card that he's promised" {
  var refused = 0, swapped = 0
  _ = check_ottos_word(60, (edit game, offer) => {
    pantry = game.supper.view(player).pantry
    _ = game.respond("swap for {offer.gives.name}")
    for card in pantry { _ = game.respond("swap {card.name} with otto") }
    if game.supper.bargain == :swapped { swapped += 1 } else { refused += 1 }
    _ = game.take_up(offer)
  })

  expect refused >= 10 and swapped >= 3
}

test "Otto keeps his word to a player who vetoes the card that he's promised" {
  var kept = 0
  _ = check_ottos_word(30, (edit game, offer) => {
    is_vetoed = game.respond("veto {offer.gives.name}").starts_with("You veto")
    told = game.take_up(offer)
    if is_vetoed and told.contains("Otto adds {offer.gives.name}, as promised") { kept += 1 }
  })

  expect kept >= 10
}
