import ../reading { cook_names }

// ---- The veto and its round ----

test "a veto keeps Magda from copying for one round, and the player may add the card" {
  expect Game.new(9, 1).type_lines(["fish"]).contains("Magda adds fish.")

  var game = Game.new(9, 1)
  expect game.respond("veto fish") == "You veto fish for this round.\n{turn_prompt}"
  expect game.respond("fish").starts_with("""

    You add fish. Your share: +7.0.
    Magda adds lemon. That makes fresh catch (+8). Your share: +4.0.
    Otto adds beans.

    """)
  expect game.respond("onion").contains("Magda adds fish. Your share: -4.5.")
  expect game.respond("carrot").contains("The bowls, which add up to exactly 79:")
  expect game.respond("").contains("4.  You    11 1/2")
}

test "a refusal doesn't spend the veto, and there's no second one at that supper" {
  var game = Game.new(256, 1)
  page = game.respond("look")
  for line in ["veto", "veto water", "veto 1", "veto turnip", "veto fish bacon"] {
    expect game.respond(line) == veto_advice + turn_prompt
  }

  expect game.type_lines(["vetoes"]) == unknown
  expect game.type_lines(["  VETO   Onion "]) == "You veto onion for this round.\n"
  for line in ["veto onion", "veto fish"] { expect game.type_lines([line]) == vetoed_already }
  expect game.type_lines(["veto water"]) == veto_advice
  expect game.respond("look") == page
  expect game.respond("onion").contains("Bram adds fish.")
  expect game.type_lines(["veto bacon"]) == vetoed_already
  expect game.respond("lemon").contains("Bram adds onion.")
  expect game.type_lines(["veto leek"]) == vetoed_already
}

test "a veto ends when the soup is served, and the next supper brings another" {
  var game = Game.new(124, 2)
  expect game.type_lines(["bacon", "beans", "veto carrot"]) == "You veto carrot for this round.\n"
  expect game.respond("carrot").starts_with("""

    You add carrot. Your share: +4.0.
    Magda adds celery. That makes stock (+12). Your share: +5.0.
    Otto adds leek. That makes pottage (+6).
    Fenna adds cream.
    Bram adds fish. Your share: -0.5.

    """)
  for line in ["veto onion", "veto"] {
    expect game.respond(line) == "This soup has been served.\n{supper_prompt}"
  }

  expect game.respond("").contains("Fenna adds carrot.")
  expect game.type_lines(["veto chili"]) == "You veto chili for this round.\n"
  expect game.respond("chili").contains("The soup is worth 61.")
}

test "the player may veto a card that they don't hold, and a villager adds it afterwards" {
  var game = Game.new(7, 1)
  expect game.type_lines(["veto fish"]) == "You veto fish for this round.\n"
  expect game.respond("bacon").contains("Fenna adds onion.")
  expect game.respond("pass").contains("Fenna adds fish. That makes brine (-6).")
}

test "a veto that isn't used can't be saved for the next supper" {
  var game = Game.new(14, 2)
  expect game.type_lines(["cream", "beans", "chili", "", "veto lemon"])
    == "You veto lemon for this round.\n"
  expect game.respond("cream").contains("Otto adds cream, as promised.")
  expect game.type_lines(["veto fish"]) == vetoed_already
}

test "a veto ends no terms, and covers a card that's swapped to a villager" {
  var game = Game.new(187, 1)
  page = game.type_lines(["swap for basil", "look"])
  expect page.contains("Magda would swap basil for your leek, tomato, bacon or fish.")
  expect game.type_lines(["veto bacon", "look"]) == page
  expect game.respond("swap bacon with magda").starts_with("You give Magda bacon, and take basil.")
  expect game.respond("tomato").contains("Magda adds beans.")
  expect game.respond("basil").contains("Magda adds bacon.")
}

test "the player may swap for a vetoed card, and add it" {
  var game = Game.new(1540, 1)
  expect game.type_lines(["carrot", "veto cream", "swap for cream"]) == """
    Adding cream now would change your share by +5.0.
    Magda would swap cream for your beans.
    Fenna would swap cream for your beans.

    """

  expect game.type_lines(["swap beans with magda", "cream"])
    .starts_with("\nYou add cream. Your share: +5.0.\nMagda adds beans.\n")
}

test "Fenna breaks her word if a veto keeps her from it" {
  var game = Game.new(1540, 1)
  expect game.type_lines(["carrot"]).contains("Fenna has promised lemon, now that fish is in.")
  var unvetoed = copy game
  expect unvetoed.respond("pass").contains("Fenna adds lemon, as promised.")
  expect game.type_lines(["veto lemon", "pass"]).contains("and not the promised lemon")
  expect promises.liars(game.supper.table) == [3]
}

// ---- The warning of Otto's promise ----

test "a veto's reply warns that Otto will add the card if the one that he asked for goes in" {
  var game = Game.new(119, 1)
  expect game.type_lines(["celery", "veto beans"]) == """
    You veto beans for this round.
    Otto will still add beans, as he promised, if chili goes in before his turn.

    """

  expect game.respond("beans").contains("Otto adds beans, as promised. Your share: -6.5.")
}

test "Otto heeds the veto if that card doesn't go in, and Fenna's like promise gets no warning" {
  var game = Game.new(2, 1)
  expect game.type_lines(["onion"]).contains("Fenna has promised celery, if anyone adds carrot.")
  expect game.type_lines(["veto celery"]) == """
    You veto celery for this round.
    Otto will still add celery, as he promised, if carrot goes in before his turn.

    """

  expect not game.respond("beans").contains("adds celery")
}

test "neither look nor a refused veto repeats the warning" {
  var game = Game.new(124, 1)
  page = game.type_lines(["bacon", "look"])
  expect game.type_lines(["veto fish", "look"]) == page
  expect game.type_lines(["veto fish"]) == vetoed_already
}

test "there's no warning for Fenna's promise, or for the card that Otto asked for" {
  var fennas = Game.new(1, 2)
  expect fennas.type_lines(["carrot"]).contains("Fenna has promised fish, now that lemon is in.")
  expect fennas.type_lines(["veto fish"]) == "You veto fish for this round.\n"

  var asked_for = Game.new(119, 1)
  expect asked_for.type_lines(["celery", "veto chili"]) == "You veto chili for this round.\n"
  expect asked_for.respond("beans").contains("Magda adds basil.\nOtto adds onion.\n")
}

test "there's no warning for a promise that Otto has kept, or that has lapsed" {
  var kept = Game.new(13, 1)
  expect kept.type_lines(["1", "1"]).contains("Otto adds carrot, as promised.")
  expect kept.type_lines(["veto carrot"]) == "You veto carrot for this round.\n"

  var lapsed = Game.new(24, 2)
  expect lapsed.type_lines(["1", "1", "1", "", "1"])
    .contains("Otto has promised tomato, if anyone adds basil.")
  expect lapsed.type_lines(["1", "veto tomato"]) == "You veto tomato for this round.\n"
  expect lapsed.respond("basil").contains("-1.0.\n\n----- Supper is served -----\n")
}

// ---- Every veto, in drawn games ----

// Expects the villagers' turns from this one on to go as they would with no veto, had they not held
// this card. Only a card that Otto owes is let off. `pantries` are as they were before those turns.
fn check_turns(table: Table, first: Size, pantries: [List<Ingredient>], vetoed: Ingredient?) {
  for turn in first..table.pot.size {
    gift = table.pot[turn]
    made = table.promises.filter(promise => promise.made_at < turn)
    then = Table { ..table, pot: table.pot[..turn], promises: made, veto: none }
    is_owed = cook_names[gift.cook] == "Otto" and made.any(promise => {
      promise.cook == gift.cook and promise.offer.gives == vetoed and promise.standing(then) == :due
    })

    whole = View { cook: gift.cook, pantry: pantries[gift.cook], table: then }
    others = View { ..whole, pantry: whole.pantry.filter(card => card != vetoed) }
    expect gift.ingredient == if is_owed { vetoed } else { villagers.choose_card(others) }

    spoken = table.promises.first_where(promise => promise.made_at == turn)
    expect spoken?.offer == villagers.choose_offer(whole, gift.ingredient)
  }
}

// The warning that a veto should get, worked out from just the page that the player can see.
fn warning_for(card: Ingredient, page: Str) -> Text {
  start = "Otto has promised {card.name}, "
  terms = page.lines().first_where(line => line.starts_with(start)) else return ""
  will_add = "Otto will still add {card.name}, as he promised"
  (_, some(wanted)) = terms.cut_text("if anyone adds ") else return "{will_add}.\n"
  "{will_add}, if {wanted.trim_suffix(".")} goes in before his turn.\n"
}

// Vetoes a card, and expects only the villagers' turns of this round to heed it.
fn Game.check_veto(edit self, card: Ingredient, picks: [Pick]) {
  before = copy self
  warning = warning_for(card, page: @respond("look"))
  expect @respond("veto {card.name}")
    == "You veto {card.name} for this round.\n{warning}{turn_prompt}"
  expect @pantries() == before.pantries() and @scores == before.scores
  expect @supper.table.pot == before.supper.table.pot

  for round, pick in picks {
    expect @type_lines(["veto {card.name}"]) == vetoed_already
    pantries = @pantries()
    first = @supper.table.pot.size + 1
    expect not @play(pick).trim_suffix(turn_prompt).contains("veto")
    check_turns(@supper.table, first, pantries, vetoed: if round == 0 { card } else { none })
  }

  expect @is_served() and not promises.liars(@supper.table).has(otto)
}

test "any veto on any turn takes just that card from the villagers' choices, for just that round" (
  seed: Int,
  leader: Seat,
  picks: Picks,
) {
  var game = led_by(leader, seed)
  for turn, pick in picks {
    for card in real_cards {
      var tried = copy game
      tried.check_veto(card, picks[turn..])
    }

    _ = game.play(pick)
  }
}

// The villagers who a veto's reply says will add the card, given how its round went.
fn foretold(reply: Str, card: Ingredient, round: [Gift]) -> List<Int> {
  var cooks = List<Int>()
  for line in reply.lines() {
    (name, some(terms)) = line.cut_text(" will still add {card.name}, as he promised") else continue
    cook = cook_names.find(name) else panic("no such cook: {name}")
    is_met = round.any(gift => {
      gift.cook < cook and terms == ", if {gift.ingredient.name} goes in before his turn."
    })

    if terms == "." or is_met { cooks.push(cook) }
  }

  cooks
}

test "a villager adds a vetoed card in its round just when the reply said so, whatever I add" (
  seed: Int,
  leader: Seat,
  picks: Picks,
) {
  var game = led_by(leader, seed)
  for pick in picks {
    for card in real_cards {
      var vetoing = copy game
      reply = vetoing.respond("veto {card.name}")
      for choice in game.supper.view(player).choices() {
        var played = copy vetoing
        _ = played.respond(choice.name)
        round = played.supper.table.pot[game.supper.table.pot.size..]
        added = round[1..].filter(gift => gift.ingredient == card)
        expect added.map(gift => Int(gift.cook)) == foretold(reply, card, round)
      }
    }

    _ = game.play(pick)
  }
}

test "a veto changes nothing that's shown on that turn, nor who would swap what" (
  seed: Int,
  leader: Seat,
  picks: Picks,
  cards: [Ingredient; 3],
) {
  var game = led_by(leader, seed)
  for turn, pick in picks {
    for wanted in real_cards {
      var plain = copy game, vetoing = copy game
      _ = vetoing.respond("veto {cards[turn].name}")
      for line in ["swap for {wanted.name}", "look", "swap {cards[turn].name} with otto"] {
        expect vetoing.respond(line) == plain.respond(line)
      }
    }

    _ = game.play(pick)
  }
}

test "a veto on the player's last turn doesn't reach those who lead the next supper" {
  for seed in 0..10 {
    var plain = Game.new(seed, 2)
    _ = plain.type_lines(["pass", "pass"])
    for card in real_cards {
      var vetoing = copy plain
      _ = vetoing.type_lines(["veto {card.name}", "pass", ""])

      // Each of the four has played one card, which goes back to show what they chose from.
      var pantries = vetoing.pantries()
      for gift in vetoing.supper.table.pot { pantries[gift.cook].push(gift.ingredient) }
      check_turns(vetoing.supper.table, 0, pantries, vetoed: none)
    }
  }
}
