test "an offer without two cards is shown how to make one" {
  var game = Game.new(5, 1)
  for line in ["offer", "offer basil", "offer basil for turnip", "  OFFER beans chili"] {
    expect game.respond(line) == offer_advice + turn_prompt
  }

  expect game.respond("offer beans for bacon")
    == "You promise beans if anyone adds bacon. Ears prick up.\n{turn_prompt}"
}

// Half of these are words of a whole offer, so that drawn lines often come close to one.
table Word | typed: Str | is_card: Bool {
  basil    | "basil"    | true
  tomato   | "Tomato"   | true
  link     | "FOR"      | false
  turnip   | "turnip"   | false
  number   | "1"        | false
  offer    | "offer"    | false
}

test "any line that begins with offer is a whole offer, or is shown one and changes nothing" (
  seed: Int,
  words: [Word; 4],
) {
  var game = Game.new(seed, 1)
  for turn in 0..=3 {
    before = copy game
    for size in 0..=4 {
      is_whole = size == 3 and words[0].is_card and words[1] == :link and words[2].is_card
      for (start, gap) in [("offer", " "), ("\t OFFER", "  "), (" oFFer", "\t")] {
        var tried = copy before
        reply = tried.respond(start + words[..size].map(word => gap + word.typed).join(""))
        if turn == 3 {
          expect reply == "This soup has been served.\n{tally_prompt}"
        } else {
          expect (reply == offer_advice + turn_prompt) == not is_whole
        }

        expect is_whole or tried.supper == before.supper
      }
    }

    _ = game.respond("1")
  }
}

test "an offer that's refused is told why" {
  var game = Game.new(5, 1)
  for line in ["offer basil for lemon", "offer cream for lemon"] {
    expect game.type_lines([line]) == "Those two don't combine. The cookbook shows what does.\n"
  }

  expect game.type_lines(["potato", "offer leek for potato"])
    == "What you're asking for is in the pot already.\n"
  expect game.type_lines(["offer beans for chili"])
    == "You promise beans if anyone adds chili. Ears prick up.\n"
  expect game.type_lines(["offer bacon for beans"]) == "One promise at a time, please.\n"
  expect game.type_lines(["pass", "offer chili for beans"])
    == "This is your last turn, so it's too late to promise anything.\n"
}

test "the player can bluff, and is doubted at the next supper but not the one after" {
  var seed = 0
  while not Game.new(seed, 3).supper.view(player).pantry.has(:carrot) { seed += 1 }
  var game = Game.new(seed, 3)
  expect game.respond("offer lemon for cream").starts_with("Those two don't combine.")
  expect game.respond("offer celery for carrot")
    .starts_with("You promise celery if anyone adds carrot. Ears prick up.\n")
  expect game.respond("carrot").contains("You have promised celery, now that carrot is in.")

  for is_believed in [false, true] {
    game.finish_supper("pass")
    _ = game.respond("")
    expect promises.is_believed(game.supper.table, player) == is_believed
  }
}

test "a player who breaks a promise is told so, and that the next isn't believed" {
  var seed = 0
  while not Game.new(seed, 2).supper.view(player).pantry.has(:carrot) { seed += 1 }
  var game = Game.new(seed, 2)
  for line in ["offer celery for carrot", "carrot"] { _ = game.respond(line) }
  expect game.respond("pass").starts_with("\nYou add water, and not the promised celery.")
  for line in ["pass", ""] { _ = game.respond(line) }

  // Four villagers can't have added all five of these.
  offers = [
    "leek for potato", "basil for tomato", "fish for lemon", "beans for chili", "onion for celery",
  ]
  replies = offers.map(offer => game.respond("offer {offer}"))
  expect replies.count(reply => reply.contains("After last time, nobody believes you.")) == 1
}

test "a liar's offer stands, though nobody believes it" {
  var game = Game.new(3, 2)
  expect game.type_lines([
    "offer basil for tomato",
    "celery",
    "potato",
    "1",
    "",
    "offer fish for lemon",
  ]) == "You promise fish if anyone adds lemon. After last time, nobody believes you.\n"
  expect game.type_lines(["offer beans for chili"]) == "One promise at a time, please.\n"
  expect game.respond("look")
    .contains("\nYou have promised fish, if anyone adds lemon. Nobody believes it.\n")
}
