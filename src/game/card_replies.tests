import ../reading { rows_below }

test "a number adds the card that's printed beside it, as its name does" (seed: Int, picks: Picks) {
  var game = led_by(1, seed)
  for pick in picks {
    at = game.supper.table.pot.size
    for row in rows_below(game.respond("look"), "Your pantry")[1..] {
      (card, _) = row[1].cut(' ')
      var by_number = copy game, by_name = copy game
      reply = by_number.respond(row[0])
      expect reply.starts_with("\nYou add {card}") and reply == by_name.respond(card)
      gift = by_number.supper.table.pot[at]
      expect gift.cook == 0 and gift.ingredient.name == card
    }

    _ = game.play(pick)
  }
}

test "a card may be named in other ways, and one that isn't held is refused" {
  var game = Game.new(5, 1)
  for line in ["0", "7"] {
    expect game.type_lines([line]) == "Choose a number from 1 to 6.\n"
  }

  expect game.type_lines(["onion"]) == "You have no onion.\n"
  expect game.type_lines(["add leek"]) == "You have no leek.\n"
  expect game.respond("add 1").starts_with("\nYou add potato. Your share: +4.0.\n")
  expect game.respond("Add  Bacon")
    .starts_with("\nYou add bacon. That makes brine (-6). Your share: +4.0.\n")
  expect game.respond("water").starts_with("\nYou add water.\n")
  expect game.respond("add 1") == "This soup has been served.\n{tally_prompt}"
  expect game.respond("").contains("5.  You    7 1/2\n")
}

test "a player who only adds water gets nothing" (seed: Int) {
  var game = Game.new(seed, 1)
  game.finish_supper("pass")
  expect game.scores[player] == 0
}

test "a loss of less than a twentieth is told as a fraction" {
  var game = Game.new(1916, 1)
  for line in ["celery", "potato"] { _ = game.respond(line) }
  expect game.respond("tomato").starts_with("""

    You add tomato. Your share: +3.2.
    Magda adds cream. Your share: -1/30.
    Otto adds onion.

    """)
}
