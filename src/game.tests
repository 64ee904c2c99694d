// The helpers that all the tests in game/ share, and then the tests of lines that aren't one move.
import ./reading { cook_names, in_120ths, rows_below, unwrapped }

// ---- The prompts and refusals that are expected ----

const turn_prompt: Text =
  "\nWhat will you add? (a name or a number; swap, veto, offer, why, cookbook, help)\n"

const supper_prompt: Text = "\nPress Enter for the next supper, or ask why, as in \"why magda\".\n"
const tally_prompt: Text = "\nPress Enter for the final tally, or ask why, as in \"why magda\".\n"

const unknown: Text = "I don't know that one. Type help for the commands.\n"
const offer_advice: Text = "Make an offer with two cards, as in \"offer basil for tomato\".\n"

const swap_advice: Text =
  "Ask with \"swap for basil\", and then agree with \"swap beans with otto\".\n"

const asked_already: Text = "You can ask for one card a turn.\n"
const disbelieved: Text = "Nobody will swap with you, after your broken promise.\n"
const not_agreed: Text = "Nobody has agreed to that swap.\n"
const veto_advice: Text = "Veto one card, as in \"veto fish\".\n"
const vetoed_already: Text = "You have one veto a supper.\n"

// ---- Playing a game ----

const real_cards: List<Ingredient> = Ingredient.all.filter(card => card != :water)

type Pick = Int where 1 <= it <= 7

// Each pick is one of the player's turns, and wraps round to a card that they hold.
type Picks = [Pick; 3]

fn Game.play(edit self, pick: Pick) -> Text {
  @respond("{1 + (pick - 1) % @supper.view(player).choices().size}")
}

// Types these lines, and returns the reply to the last, without the prompt of a turn.
fn Game.type_lines(edit self, lines: [Str]) -> Text {
  var reply = ""
  for line in lines { reply = @respond(line) }
  reply.trim_suffix(turn_prompt)
}

fn Game.finish_supper(edit self, line: Str) {
  while not @is_served() { _ = @respond(line) }
}

// A game at the supper that this cook leads.
fn led_by(leader: Seat, seed: Int) -> Game {
  var game = Game.new(seed, 5)
  for _ in 0..leader { _ = game.type_lines(["pass", "pass", "pass", ""]) }
  game
}

fn Game.pantries(self) -> List<List<Ingredient>> {
  List.filled_by(5, cook => @supper.view(cook).pantry)
}

// ---- Any line ----

test "a line that's refused doesn't cost the turn" {
  var game = Game.new(1, 1)
  before = game.supper.view(player)
  missing = Ingredient.all.first_where(card => not before.choices().has(card)) else panic("6 cards")
  expect game.respond(missing.name).starts_with("You have no {missing.name}.\n")
  expect game.respond(each("0", "8", "-9223372036854775808")).starts_with("Choose a number from 1")
  expect game.respond("turnip").starts_with("I don't know that one.")
  expect game.respond("").starts_with("\nWhat will you add?")
  expect game.supper.view(player) == before
}

test "an unknown line is followed by the prompt, and an offer after supper is too late" {
  var game = Game.new(5, 1)
  for line in ["turnip", "why not"] { expect game.respond(line) == unknown + turn_prompt }
  for line in ["potato", "tomato", "beans"] { _ = game.respond(line) }
  expect game.respond("offer") == "This soup has been served.\n{tally_prompt}"
  expect game.respond("turnip") == unknown + tally_prompt
}

test "nothing can be added to a soup that's been served" {
  var game = Game.new(1, 1)
  game.finish_supper("1")
  expect game.respond(each("1", "water", "offer basil for tomato"))
    == "This soup has been served.\n{game.prompt()}"
  expect game.prompt().starts_with("\nPress Enter for the final tally")
}

type Line =
  | pick(Pick)
  | card(Ingredient)
  | offer(Ingredient, Ingredient)
  | ask_for(Ingredient)
  | swap(Ingredient, cooks.Villager)
  | veto(Ingredient)
  | enter
  | why
  | other(Text)

test "no lines crash a game, cheat the scores or overflow the terminal" (
  seed: Int,
  lines: List<Line>,
) {
  var game = Game.new(seed, 2), soups = Map<Int, Int>()
  for line in lines {
    if game.is_over { break }
    reply = game.respond(match line {
      :pick(number) => "{number}"
      :card(card) => "add {card.name}"
      :offer(gives, wants) => "offer {gives.name} for {wants.name}"
      :ask_for(card) => "swap for {card.name}"
      :swap(card, villager) => "swap {card.name} with {villager.name}"
      :veto(card) => "veto {card.name}"
      :enter => ""
      :why => "why"
      :other(text) => text
    })

    expect reply.lines().all(printed => printed.size <= 80)
    expect reply.ends_with("\n")
    expect game.is_over
      or [turn_prompt, supper_prompt, tally_prompt].any(end => reply.ends_with(end))
    if game.is_served() { soups[game.supper_number] = pot.worth(game.supper.table.pot) }
    expect game.scores.sum() == 120 * soups.values().sum()
  }
}

// Besides catching a leak by example, this shows that real games meet the condition of the proof
// in proofs/pantries_stay_hidden.stet.
test "two deals with the same pantry for the player read the same, until a card is added" {
  var lines: List<Text> = ["", "look", "help", "cookbook", "0", "turnip", "offer leek for potato"]
  lines += cook_names.map(name => "why {name}") + ["look", "quit"]

  var earlier = Map<List<Text>, Game>(), pair_count = 0
  for seed in 0..600 {
    var game = Game.new(seed, 1)
    pantry = game.supper.view(player).pantry
    hand = pantry.map(card => "{card.name}")
    var twin = copy earlier.get_or_insert(hand, game)
    if twin.supper == game.supper { continue }

    pair_count += 1
    expect game.begin() == twin.begin()
    missing = Ingredient.all.filter(card => card != :water and not pantry.has(card))
    for line in missing.map(card => "{card.name}") + lines {
      expect game.respond(line) == twin.respond(line)
    }
  }

  expect pair_count >= 10
}

// ---- Why, the cookbook and help ----

test "why explains the share of the cook who's named" (seed: Int, picks: Picks) {
  var game = led_by(1, seed)
  for pick in picks {
    _ = game.play(pick)
    for cook, name in cook_names {
      reply = game.respond("why {name}")
      expect reply.contains(if cook == 0 { "what your" } else { "what {name}'s" })
      average = rows_below(reply, "in each place:")[5]
      expect average[0] == "THE AVERAGE"
      expect in_120ths(average[1]) == pot.share(game.supper.table.pot, cook)
    }
  }
}

test "why answers during a supper, for the pot so far" {
  var game = Game.new(5, 1)
  expect game.type_lines(["why"]).ends_with("THE AVERAGE      0\nIt's 0, whoever came before.\n")
  expect game.type_lines(["potato", "why me"]).ends_with("""
      arriving first   4
      arriving second  5
      arriving third   5
      arriving fourth  4
      arriving last    2
      THE AVERAGE      4
    At best it's +10, after Otto.
    At worst it's +2, after Magda.

    """)
  expect game.type_lines(["why otto"])
    .ends_with("7\nAt best it's +9, after you.\nAt worst it's +3, alone with the stone.\n")
  expect game.type_lines(["why fenna"]).ends_with("4\nIt's +4, whoever came before.\n")
}

test "the game knows every word that its prompt lists" {
  var game = Game.new(5, 1)
  listed = game.begin().lines().last()?.cut(';').1 else panic("the prompt lists no words")
  for word in listed.trim_suffix(")").split(',') {
    expect not game.respond(word).contains("don't know")
  }
}

test "help and the cookbook are shown, and change nothing" {
  var game = led_by(1, 1)
  before = game.respond("look")
  expect game.respond(each("help", "?")) == commands.help + game.prompt()
  expect game.respond("cookbook").starts_with(cookbook.page())
  expect game.respond("look") == before
}

test "the cookbook is the same during a supper and after it" {
  page = """
    INGREDIENT  first  second  cards
    onion          +6      +2      5
    carrot         +4      +1      4
    celery         +2      +1      4
    potato         +4      +2      4
    leek           +3      +1      3
    tomato         +4      +1      4
    basil          +2       0      3
    beans          +4      +1      4
    chili          +3       0      3
    bacon          +7      +2      3
    fish           +7      +2      3
    cream          +5      +1      3
    lemon          +2       0      3
    water           0       0    any

    COMBINE
    stock         +12  onion + carrot + celery
    chowder        +9  potato + fish + cream
    summer broth   +8  tomato + basil
    fresh catch    +8  fish + lemon
    pottage        +6  potato + leek
    hotpot         +6  beans + bacon
    firepot        +6  beans + chili

    CLASH
    curdle  -8  cream + lemon
    brine   -6  bacon + fish
    scorch  -6  basil + chili
    split   -4  tomato + cream

    A third helping adds nothing, and each combination or clash counts once.

    """

  var game = Game.new(5, 1)
  expect game.respond("cookbook") == page + turn_prompt
  game.finish_supper("1")
  expect game.respond("cookbook") == page + tally_prompt
}

test "help shows both ways to use swap" {
  examples = commands.help.lines().filter_map(line => commands.parse(line))
  expect examples.any(command => command is :move(:ask_for(_)))
  expect examples.any(command => command is :move(:swap(_)))
}

test "help shows how to veto, and warns of Otto's promise" {
  (_, some(advice)) = commands.help.cut_text("veto fish") else panic("help has no veto")
  expect advice.contains("Otto")
}

test "help warns that a bluff costs the player their swaps, even at the last supper" {
  var game = Game.new(3, 1)
  expect game.respond("help").contains("""

    offer basil for tomato
               promise to add basil on your next turn if anyone adds tomato.
               You may bluff, but if you break a promise, nobody believes you or
               swaps with you for the rest of that supper, or at the next
    swap for basil

    """)
  expect game.type_lines(["offer basil for tomato", "celery", "potato", "swap for fish"])
    == disbelieved
}

// Whether help says that a bluff has this cost, this many suppers after the promise is broken.
fn help_warns(cost: Str, suppers_later: Int) -> Bool {
  (_, some(rest)) = commands.help.cut_text("You may bluff") else panic("help has no bluff")
  price = unwrapped(rest.cut_text("swap for basil").0)
  price.contains(cost) and match suppers_later {
    0 => price.contains("the rest of that supper")
    1 => price.contains("at the next")
    else => false
  }
}

test "on every later turn, a broken promise costs just what help says" (seed: Int, leader: Seat) {
  start = led_by(leader, seed)
  for wants in start.supper.view(player).choices() {
    for gives in real_cards {
      var game = copy start
      if not game.respond("offer {gives.name} for {wants.name}").starts_with("You promise") {
        continue
      }

      expect game.type_lines([wants.name, "pass"]).contains("and not the promised {gives.name}")

      while not game.is_over {
        later = game.supper_number - start.supper_number
        is_doubted = not promises.is_believed(game.supper.table, player)
        is_shunned = game.type_lines(["swap for fish"]) == disbelieved
        expect is_doubted == help_warns("nobody believes you", later)
        expect is_shunned == help_warns("swaps with you", later)
        _ = game.respond("pass")
        if game.is_served() { _ = game.respond("") }
      }
    }
  }
}
