import ./reading { cook_names, in_120ths, rows_below, unwrapped }

// ---- The prompts and refusals that are expected ----

const turn_prompt: Text =
  "\nWhat will you add? (a name or a number; swap, veto, offer, why, cookbook, help)\n"

const supper_prompt: Text = "\nPress Enter for the next supper, or ask why, as in \"why magda\".\n"
const tally_prompt: Text = "\nPress Enter for the final tally, or ask why, as in \"why magda\".\n"

const unknown: Text = "I don't know that one. Type help for the commands.\n"
const offer_advice: Text = "Make an offer with two cards, as in \"offer basil for tomato\".\n"

const swap_advice: Text =
  "Ask with \"swap for basil\", and then agree with \"swap beans with otto\".\n"

const asked_already: Text = "You can ask for one card a turn.\n"
const disbelieved: Text = "Nobody will swap with you, after your broken promise.\n"
const not_agreed: Text = "Nobody has agreed to that swap.\n"
const veto_advice: Text = "Veto one card, as in \"veto fish\".\n"
const vetoed_already: Text = "You have one veto a supper.\n"

// ---- Playing a game ----

const real_cards: List<Ingredient> = Ingredient.all.filter(card => card != :water)

type Pick = Int where 1 <= it <= 7

// Each pick is one of the player's turns, and wraps round to a card that they hold.
type Picks = [Pick; 3]

fn Game.play(edit self, pick: Pick) -> Text {
  @respond("{1 + (pick - 1) % @supper.view(player).choices().size}")
}

// Types these lines, and returns the reply to the last, without the prompt of a turn.
fn Game.type_lines(edit self, lines: [Str]) -> Text {
  var reply = ""
  for line in lines { reply = @respond(line) }
  reply.trim_suffix(turn_prompt)
}

fn Game.finish_supper(edit self, line: Str) {
  while not @is_served() { _ = @respond(line) }
}

// A game at the supper that this cook leads.
fn led_by(leader: Seat, seed: Int) -> Game {
  var game = Game.new(seed, 5)
  for _ in 0..leader { _ = game.type_lines(["pass", "pass", "pass", ""]) }
  game
}

fn Game.pantries(self) -> List<List<Ingredient>> {
  List.filled_by(5, cook => @supper.view(cook).pantry)
}

// ---- Any line ----

test "the scores add up to all the soups, and each cook leads one supper in five" (seed: Int) {
  var game = Game.new(seed, 5), soup = 0, leaders = List<Int>()
  while not game.is_over {
    game.finish_supper("1")
    soup += pot.worth(game.supper.table.pot)
    leaders.push(game.supper.table.pot[0].cook)
    _ = game.respond("look")
    _ = game.respond("")
  }

  expect game.scores.sum() == 120 * soup
  expect leaders == [0, 1, 2, 3, 4]
}

test "a line that's refused doesn't cost the turn" {
  var game = Game.new(1, 1)
  before = game.supper.view(player)
  missing = Ingredient.all.first_where(card => not before.choices().has(card)) else panic("6 cards")
  expect game.respond(missing.name).starts_with("You have no {missing.name}.\n")
  expect game.respond(each("0", "8", "-9223372036854775808")).starts_with("Choose a number from 1")
  expect game.respond("turnip").starts_with("I don't know that one.")
  expect game.respond("").starts_with("\nWhat will you add?")
  expect game.supper.view(player) == before
}

test "an unknown line is followed by the prompt, and an offer after supper is too late" {
  var game = Game.new(5, 1)
  for line in ["turnip", "why not"] { expect game.respond(line) == unknown + turn_prompt }
  for line in ["potato", "tomato", "beans"] { _ = game.respond(line) }
  expect game.respond("offer") == "This soup has been served.\n{tally_prompt}"
  expect game.respond("turnip") == unknown + tally_prompt
}

test "the game knows every word that its prompt lists" {
  var game = Game.new(5, 1)
  listed = game.begin().lines().last()?.cut(';').1 else panic("the prompt lists no words")
  for word in listed.trim_suffix(")").split(',') {
    expect not game.respond(word).contains("don't know")
  }
}

test "nothing can be added to a soup that's been served" {
  var game = Game.new(1, 1)
  game.finish_supper("1")
  expect game.respond(each("1", "water", "offer basil for tomato"))
    == "This soup has been served.\n{game.prompt()}"
  expect game.prompt().starts_with("\nPress Enter for the final tally")
}

type Line =
  | pick(Pick)
  | card(Ingredient)
  | offer(Ingredient, Ingredient)
  | ask_for(Ingredient)
  | swap(Ingredient, cooks.Villager)
  | veto(Ingredient)
  | enter
  | why
  | other(Text)

test "no lines crash a game, cheat the scores or overflow the terminal" (
  seed: Int,
  lines: List<Line>,
) {
  var game = Game.new(seed, 2), soups = Map<Int, Int>()
  for line in lines {
    if game.is_over { break }
    reply = game.respond(match line {
      :pick(number) => "{number}"
      :card(card) => "add {card.name}"
      :offer(gives, wants) => "offer {gives.name} for {wants.name}"
      :ask_for(card) => "swap for {card.name}"
      :swap(card, villager) => "swap {card.name} with {villager.name}"
      :veto(card) => "veto {card.name}"
      :enter => ""
      :why => "why"
      :other(text) => text
    })

    expect reply.lines().all(printed => printed.size <= 80)
    expect reply.ends_with("\n")
    expect game.is_over
      or [turn_prompt, supper_prompt, tally_prompt].any(end => reply.ends_with(end))
    if game.is_served() { soups[game.supper_number] = pot.worth(game.supper.table.pot) }
    expect game.scores.sum() == 120 * soups.values().sum()
  }
}

// The cards that a screen lists in the player's pantry, with "leek x2" as two.
fn pantry_on(screen: Str) -> List<Text> {
  rows_below(screen, "Your pantry")[1..].flat_map(row => {
    (card, count) = row[1].cut_text(" x")
    List.filled((count else "1").to_int() else panic("not a count"), "{card}")
  })
}

test "every screen shows the player's own pantry, and look repeats it" (seed: Int, picks: Picks) {
  var game = Game.new(seed, 2)
  var screen = game.begin()
  for _ in 0..2 {
    for pick in picks {
      held = game.supper.view(0).pantry.map(card => "{card.name}")
      expect pantry_on(screen) == held + ["water"]
      expect screen.ends_with(game.respond("look"))
      screen = game.play(pick)
    }

    expect screen.ends_with(game.respond("look"))
    screen = game.respond("")
  }
}

test "each cook is served their own share, and the tally adds up their bowls" (
  seed: Int,
  picks: Picks,
) {
  var game = Game.new(seed, 3), totals = [0; 5], screen = ""
  while not game.is_over {
    for pick in picks { screen = game.play(pick) }
    bowls = rows_below(screen, "The bowls")[1..]
    expect bowls.map(row => row[0]) == cook_names
    for cook, row in bowls {
      expect in_120ths(row[2]) == pot.share(game.supper.table.pot, cook)
      totals[cook] += in_120ths(row[2])
      score = row[1].to_float() else panic("not a score")
      expect (120.0 * score - F64(totals[cook])).abs() < 6.001  // That's half of a tenth.
    }

    screen = game.respond("")
  }

  tally = rows_below(screen, "Spoonfuls in all")
  for cook, name in cook_names {
    expect tally.filter(row => row[1] == name).map(row => in_120ths(row[2])) == [totals[cook]]
  }
}

test "why explains the share of the cook who's named" (seed: Int, picks: Picks) {
  var game = led_by(1, seed)
  for pick in picks {
    _ = game.play(pick)
    for cook, name in cook_names {
      reply = game.respond("why {name}")
      expect reply.contains(if cook == 0 { "what your" } else { "what {name}'s" })
      average = rows_below(reply, "in each place:")[5]
      expect average[0] == "THE AVERAGE"
      expect in_120ths(average[1]) == pot.share(game.supper.table.pot, cook)
    }
  }
}

test "each supper is a fresh deal from the whole deck" (seed: Int) {
  var game = Game.new(seed, 7), deals = Set<List<Text>>()
  while not game.is_over {
    // Villagers who sit before the player have played a card already, unless they added water.
    dealt = List.filled_by(5, cook => {
      played = game.supper.table.pot.filter(gift => gift.cook == cook and gift.ingredient != :water)
      game.supper.view(cook).pantry + played.map(gift => gift.ingredient)
    })

    expect dealt.map(pantry => Int(pantry.size)) == [6, 5, 5, 5, 5]
    cards = dealt.flat_map(pantry => pantry)
    expect Ingredient.all.all(card => cards.count(other => other == card) <= card.cards)
    deals.add(cards.map(card => "{card.name}").sorted() + dealt[0].map(card => "{card.name}"))
    game.finish_supper("1")
    _ = game.respond("")
  }

  expect deals.size == 7
}

// Besides catching a leak by example, this shows that real games meet the condition of the proof
// in proofs/pantries_stay_hidden.stet.
test "two deals with the same pantry for the player read the same, until a card is added" {
  var lines: List<Text> = ["", "look", "help", "cookbook", "0", "turnip", "offer leek for potato"]
  lines += cook_names.map(name => "why {name}") + ["look", "quit"]

  var earlier = Map<List<Text>, Game>(), pair_count = 0
  for seed in 0..600 {
    var game = Game.new(seed, 1)
    pantry = game.supper.view(player).pantry
    hand = pantry.map(card => "{card.name}")
    var twin = copy earlier.get_or_insert(hand, game)
    if twin.supper == game.supper { continue }

    pair_count += 1
    expect game.begin() == twin.begin()
    missing = Ingredient.all.filter(card => card != :water and not pantry.has(card))
    for line in missing.map(card => "{card.name}") + lines {
      expect game.respond(line) == twin.respond(line)
    }
  }

  expect pair_count >= 10
}

test "help and the cookbook are shown, and change nothing" {
  var game = led_by(1, 1)
  before = game.respond("look")
  expect game.respond(each("help", "?")) == commands.help + game.prompt()
  expect game.respond("cookbook").starts_with(cookbook.page())
  expect game.respond("look") == before
}

test "help warns that a bluff costs the player their swaps, even at the last supper" {
  var game = Game.new(3, 1)
  expect game.respond("help").contains("""

    offer basil for tomato
               promise to add basil on your next turn if anyone adds tomato.
               You may bluff, but if you break a promise, nobody believes you or
               swaps with you for the rest of that supper, or at the next
    swap for basil

    """)
  expect game.type_lines(["offer basil for tomato", "celery", "potato", "swap for fish"])
    == disbelieved
}

// Whether help says that a bluff has this cost, this many suppers after the promise is broken.
fn help_warns(cost: Str, suppers_later: Int) -> Bool {
  (_, some(rest)) = commands.help.cut_text("You may bluff") else panic("help has no bluff")
  price = unwrapped(rest.cut_text("swap for basil").0)
  price.contains(cost) and match suppers_later {
    0 => price.contains("the rest of that supper")
    1 => price.contains("at the next")
    else => false
  }
}

test "on every later turn, a broken promise costs just what help says" (seed: Int, leader: Seat) {
  start = led_by(leader, seed)
  for wants in start.supper.view(player).choices() {
    for gives in real_cards {
      var game = copy start
      if not game.respond("offer {gives.name} for {wants.name}").starts_with("You promise") {
        continue
      }

      expect game.type_lines([wants.name, "pass"]).contains("and not the promised {gives.name}")

      while not game.is_over {
        later = game.supper_number - start.supper_number
        is_doubted = not promises.is_believed(game.supper.table, player)
        is_shunned = game.type_lines(["swap for fish"]) == disbelieved
        expect is_doubted == help_warns("nobody believes you", later)
        expect is_shunned == help_warns("swaps with you", later)
        _ = game.respond("pass")
        if game.is_served() { _ = game.respond("") }
      }
    }
  }
}

test "help shows both ways to use swap" {
  examples = commands.help.lines().filter_map(line => commands.parse(line))
  expect examples.any(command => command is :ask_for(_))
  expect examples.any(command => command is :swap(_))
}

test "help shows how to veto, and warns of Otto's promise" {
  (_, some(advice)) = commands.help.cut_text("veto fish") else panic("help has no veto")
  expect advice.contains("Otto")
}

test "every supper is numbered, and each of its turns is told once, in order" (
  seed: Int,
  picks: Picks,
) {
  var game = Game.new(seed, 3)
  var told = game.begin()
  for number in 1..=3 {
    expect told.contains("===== Supper {number} of 3 =====")
    for pick in picks { told.add(game.play(pick)) }
    turns = told.lines().filter_map(line => match line.words().list() {
      [cook, "add" | "adds", card, ..] if cook_names.has(cook) => "{cook} {card.trim_chars(marks)}"
      else => none
    })

    gifts = game.supper.table.pot
    expect turns == gifts.map(gift => "{cook_names[gift.cook]} {gift.ingredient.name}")
    expect told.contains("The bowls, which add up to exactly {pot.worth(gifts)}:")
    expect told.contains("Press Enter for the next supper") == (number < 3)
    told = game.respond("")
  }
}

const marks = ascii_set(".,")

// Plays the supper whose opening is given, and expects each screen to be made of just its parts.
// Those have their own tests, and aren't told which supper it is. Returns what the next line gets.
fn Game.check_supper(edit self, opening: Str, number: Int, count: Int, picks: Picks) -> Text {
  var screen = "{opening}", start = "\n===== Supper {number} of {count} =====\n", told = 0
  var totals = copy @scores
  for pick in picks {
    story = narration.turns_since(@supper.table, told)
    page = turn_screen.page(@supper.view(player)) + turn_prompt
    expect screen == "{start}{story}\n{page}" and @respond("look") == page
    start = "\n"
    told = @supper.table.pot.size
    screen = @play(pick)
  }

  gifts = @supper.table.pot
  for cook in 0..5 { totals[cook] += pot.share(gifts, cook) }
  story = narration.turns_since(@supper.table, told)
  prompt = if number < count { supper_prompt } else { tally_prompt }
  page = "{explanation.page(gifts)}\n{serving.bowls(gifts, totals)}{prompt}"
  expect screen == "\n{story}\n----- Supper is served -----\n{page}" and @respond("look") == page

  next = @respond("")
  expect (next == "\n{serving.final_tally(totals)}") == (number == count)
  next
}

test "each supper of a long game is numbered and told, with nothing added or left out" (
  seed: Int,
  picks: Picks,
) {
  var game = Game.new(seed, 12)
  var screen = "{game.begin().trim_prefix(welcome)}"
  for number in 1..=12 { screen = game.check_supper(screen, number, 12, picks) }
}

test "so is any supper of a game that's too long to play through" (
  seed: Int,
  picks: Picks,
  earlier: u32,
  later: u32,
  scores: [i32; 5],
) {
  number = Int(earlier) + 2
  var game = Game.new(seed, number + later)
  game.finish_supper("1")
  game.supper_number = number - 1
  for cook in 0..5 { game.scores[cook] = scores[cook] }
  opening = game.respond("")
  _ = game.check_supper(opening, number, number + later, picks)
}
