import ../reading { cook_names, in_120ths, rows_below, unwrapped }

// ---- Deals and scores ----

test "each supper is a fresh deal from the whole deck" (seed: Int) {
  var game = Game.new(seed, 7), deals = Set<List<Text>>()
  while not game.is_over {
    // Villagers who sit before the player have played a card already, unless they added water.
    dealt = List.filled_by(5, cook => {
      played = game.supper.table.pot.filter(gift => gift.cook == cook and gift.ingredient != :water)
      game.supper.view(cook).pantry + played.map(gift => gift.ingredient)
    })

    expect dealt.map(pantry => Int(pantry.size)) == [6, 5, 5, 5, 5]
    cards = dealt.flat_map(pantry => pantry)
    expect Ingredient.all.all(card => cards.count(other => other == card) <= card.cards)
    deals.add(cards.map(card => "{card.name}").sorted() + dealt[0].map(card => "{card.name}"))
    game.finish_supper("1")
    _ = game.respond("")
  }

  expect deals.size == 7
}

test "the scores add up to all the soups, and each cook leads one supper in five" (seed: Int) {
  var game = Game.new(seed, 5), soup = 0, leaders = List<Int>()
  while not game.is_over {
    game.finish_supper("1")
    soup += pot.worth(game.supper.table.pot)
    leaders.push(game.supper.table.pot[0].cook)
    _ = game.respond("look")
    _ = game.respond("")
  }

  expect game.scores.sum() == 120 * soup
  expect leaders == [0, 1, 2, 3, 4]
}

test "each cook is served their own share, and the tally adds up their bowls" (
  seed: Int,
  picks: Picks,
) {
  var game = Game.new(seed, 3), totals = [0; 5], screen = ""
  while not game.is_over {
    for pick in picks { screen = game.play(pick) }
    bowls = rows_below(screen, "The bowls")[1..]
    expect bowls.map(row => row[0]) == cook_names
    for cook, row in bowls {
      expect in_120ths(row[2]) == pot.share(game.supper.table.pot, cook)
      totals[cook] += in_120ths(row[2])
      score = row[1].to_float() else panic("not a score")
      expect (120.0 * score - F64(totals[cook])).abs() < 6.001  // That's half of a tenth.
    }

    screen = game.respond("")
  }

  tally = rows_below(screen, "Spoonfuls in all")
  for cook, name in cook_names {
    expect tally.filter(row => row[1] == name).map(row => in_120ths(row[2])) == [totals[cook]]
  }
}

test "a share can be negative, and comes off the score" {
  var game = Game.new(388, 1)
  expect game.type_lines(["2", "2", "2"]).contains("\n  You     -1.7  -1 2/3   (owes the pot)\n")
  expect game.respond("").contains("\n  5.  You    -1 2/3\n")
}

test "twins get the same share, and can share the win" {
  var game = Game.new(1417, 1)
  expect unwrapped(game.type_lines(["1", "1", "1"]))
    .contains("Fenna and Bram added the same things, and so get the same share.")
  expect game.respond("") == """

    Spoonfuls in all:
      1.  Fenna  12 3/4
      1.  Bram   12 3/4
      3.  Otto   8 1/2
      4.  Magda  8 1/4
      5.  You    7 3/4

    Fenna and Bram share the stone.

    """
}

// ---- What's shown ----

// The cards that a screen lists in the player's pantry, with "leek x2" as two.
fn pantry_on(screen: Str) -> List<Text> {
  rows_below(screen, "Your pantry")[1..].flat_map(row => {
    (card, count) = row[1].cut_text(" x")
    List.filled((count else "1").to_int() else panic("not a count"), "{card}")
  })
}

test "every screen shows the player's own pantry, and look repeats it" (seed: Int, picks: Picks) {
  var game = Game.new(seed, 2)
  var screen = game.begin()
  for _ in 0..2 {
    for pick in picks {
      held = game.supper.view(0).pantry.map(card => "{card.name}")
      expect pantry_on(screen) == held + ["water"]
      expect screen.ends_with(game.respond("look"))
      screen = game.play(pick)
    }

    expect screen.ends_with(game.respond("look"))
    screen = game.respond("")
  }
}

const marks = ascii_set(".,")

test "every supper is numbered, and each of its turns is told once, in order" (
  seed: Int,
  picks: Picks,
) {
  var game = Game.new(seed, 3)
  var told = game.begin()
  for number in 1..=3 {
    expect told.contains("===== Supper {number} of 3 =====")
    for pick in picks { told.add(game.play(pick)) }
    turns = told.lines().filter_map(line => match line.words().list() {
      [cook, "add" | "adds", card, ..] if cook_names.has(cook) => "{cook} {card.trim_chars(marks)}"
      else => none
    })

    gifts = game.supper.table.pot
    expect turns == gifts.map(gift => "{cook_names[gift.cook]} {gift.ingredient.name}")
    expect told.contains("The bowls, which add up to exactly {pot.worth(gifts)}:")
    expect told.contains("Press Enter for the next supper") == (number < 3)
    told = game.respond("")
  }
}

// Plays the supper whose opening is given, and expects each screen to be made of just its parts.
// Those have their own tests, and aren't told which supper it is. Returns what the next line gets.
fn Game.check_supper(edit self, opening: Str, number: Int, count: Int, picks: Picks) -> Text {
  var screen = "{opening}", start = "\n===== Supper {number} of {count} =====\n", told = 0
  var totals = copy @scores
  for pick in picks {
    story = narration.turns_since(@supper.table, told)
    page = turn_screen.page(@supper.view(player)) + turn_prompt
    expect screen == "{start}{story}\n{page}" and @respond("look") == page
    start = "\n"
    told = @supper.table.pot.size
    screen = @play(pick)
  }

  gifts = @supper.table.pot
  for cook in 0..5 { totals[cook] += pot.share(gifts, cook) }
  story = narration.turns_since(@supper.table, told)
  prompt = if number < count { supper_prompt } else { tally_prompt }
  page = "{explanation.page(gifts)}\n{serving.bowls(gifts, totals)}{prompt}"
  expect screen == "\n{story}\n----- Supper is served -----\n{page}" and @respond("look") == page

  next = @respond("")
  expect (next == "\n{serving.final_tally(totals)}") == (number == count)
  next
}

test "each supper of a long game is numbered and told, with nothing added or left out" (
  seed: Int,
  picks: Picks,
) {
  var game = Game.new(seed, 12)
  var screen = "{game.begin().trim_prefix(welcome)}"
  for number in 1..=12 { screen = game.check_supper(screen, number, 12, picks) }
}

test "so is any supper of a game that's too long to play through" (
  seed: Int,
  picks: Picks,
  earlier: u32,
  later: u32,
  scores: [i32; 5],
) {
  number = Int(earlier) + 2
  var game = Game.new(seed, number + later)
  game.finish_supper("1")
  game.supper_number = number - 1
  for cook in 0..5 { game.scores[cook] = scores[cook] }
  opening = game.respond("")
  _ = game.check_supper(opening, number, number + later, picks)
}
