fn begun(seed: Int, supper_count: SupperCount) -> Game {
  var game = Game.new(seed, supper_count)
  _ = game.begin()
  game
}

fn Game.finish_supper(edit self, line: Str) {
  while not @is_served() { _ = @respond(line) }
}

test "the scores add up to all the soups, and each cook leads one supper in five" (seed: Int) {
  var game = begun(seed, 5), soup = 0, leaders = List<Int>()
  while not game.is_over {
    game.finish_supper("1")
    soup += pot.worth(game.supper.table.pot)
    leaders.push(game.supper.table.pot[0].cook)
    _ = game.respond("look")
    _ = game.respond("")
  }

  expect game.scores.sum() == 120 * soup
  expect leaders == [0, 1, 2, 3, 4]
}

test "a player who only adds water gets nothing" (seed: Int) {
  var game = begun(seed, 1)
  game.finish_supper("pass")
  expect game.scores[player] == 0
}

test "a line that's refused doesn't cost the turn" {
  var game = begun(1, 1)
  before = game.supper.view(player)
  missing = Ingredient.all.first_where(card => not before.choices().has(card)) else panic("6 cards")
  expect game.respond(missing.name).starts_with("You have no {missing.name}.\n")
  expect game.respond(each("0", "8", "-9223372036854775808")).starts_with("Choose a number from 1")
  expect game.respond("turnip").starts_with("I don't know that one.")
  expect game.respond("").starts_with("\nWhat will you add?")
  expect game.supper.view(player) == before
}

test "nothing can be added to a soup that's been served" {
  var game = begun(1, 1)
  game.finish_supper("1")
  expect game.respond(each("1", "water", "offer basil for tomato"))
    == "This soup has been served.\n{game.prompt()}"
  expect game.prompt().starts_with("\nPress Enter for the final tally")
}

test "Otto never breaks a promise" (seed: Int, picks: List<Pick>) {
  var game = begun(seed, 1)
  for pick in picks { _ = game.respond("{pick}") }
  game.finish_supper("1")
  expect not promises.liars(game.supper.table).has(2)
}

type Pick = Int where 1 <= it <= 7

test "the player can bluff, and is doubted at the next supper but not the one after" {
  var seed = 0
  while not begun(seed, 3).supper.view(player).pantry.has(:carrot) { seed += 1 }
  var game = begun(seed, 3)
  expect game.respond("offer lemon for cream").starts_with("Those two don't combine.")
  expect game.respond("offer celery for carrot")
    .starts_with("You promise celery if anyone adds carrot. Ears prick up.\n")
  expect game.respond("carrot").contains("You have promised celery, now that carrot is in.")

  for is_believed in [false, true] {
    game.finish_supper("pass")
    _ = game.respond("")
    expect promises.is_believed(game.supper.table, player) == is_believed
  }
}

type Line =
  | pick(Pick)
  | card(Ingredient)
  | offer(Ingredient, Ingredient)
  | enter
  | why
  | other(Text)

test "no lines crash a game, cheat the scores or overflow the terminal" (
  seed: Int,
  lines: List<Line>,
) {
  var game = begun(seed, 2), soups = Map<Int, Int>()
  for line in lines {
    if game.is_over { break }
    reply = game.respond(match line {
      :pick(number) => "{number}"
      :card(card) => "add {card.name}"
      :offer(gives, wants) => "offer {gives.name} for {wants.name}"
      :enter => ""
      :why => "why"
      :other(text) => text
    })

    expect reply.lines().all(printed => printed.size <= 80)
    expect reply.ends_with("\n")
    if game.is_served() { soups[game.supper_number] = pot.worth(game.supper.table.pot) }
    expect game.scores.sum() == 120 * soups.values().sum()
  }
}
