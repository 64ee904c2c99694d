import ./reading { cook_names, in_120ths, rows_below, unwrapped }
import ./sample_pots { gifts_in_turn, gifts_of }

test "a supper with a copy, a partnership, twins and a bystander" {
  gifts = gifts_of([(0, :tomato), (1, :tomato), (2, :basil), (3, :water), (4, :chili)])
  expect page(gifts) == """
    Who gets the credit for each flavor, in spoonfuls:
                      worth    You  Magda   Otto  Fenna  Bram
      tomato x2           5  2 1/2  2 1/2      .      .     .
      basil               2      .      .      2      .     .
      chili               3      .      .      .      .     3
      * summer broth      8  1 1/3  1 1/3  5 1/3      .     .
      * scorch           -6      .      .     -3      .    -3
      IN ALL             12  3 5/6  3 5/6  4 1/3      0     0

    Magda also added tomato, which cost you 4 1/6. You and Magda added the same
    things, and so get the same share. Fenna made no difference to anyone's
    soup, and that earns nothing.

    """
}

test "the table leaves out no flavor that anyone gets credit for" (gifts: List<Gift>, cook: Seat) {
  for flavor in flavors {
    expect flavor.worth(pot.helpings(gifts, everybody)) != 0 or pot.credit(gifts, cook, flavor) == 0
  }
}

test "why shows that an onion matters less once there's another" {
  gifts = gifts_of([(0, :onion), (1, :onion), (2, :leek)])
  expect why(gifts, 1) == """
    Imagine the cooks arriving one by one, each with all their gifts. They could
    do so in 120 orders, with 24 for each place in the line. Here's what Magda's
    gifts add to the soup, on average, in each place:
      arriving first   6
      arriving second  5
      arriving third   4
      arriving fourth  3
      arriving last    2
      THE AVERAGE      4
    At best it's +6, alone with the stone.
    At worst it's +2, after you.

    """
  expect why(gifts, 2).ends_with("It's +3, whoever came before.\n")
}

type FullPot = [Gift; 15]

test "the printed table adds up, across to each flavor and down to each share" (gifts: FullPot) {
  rows = rows_below(page(gifts), "Who gets the credit")
  expect rows[0][1..] == cook_names

  amounts = rows[1..].map(row => row[1..].map(cell => in_120ths(cell)))
  for row in amounts { expect row[0] == row[1..].sum() }

  totals = amounts[amounts.size - 1]
  for column, total in totals {
    expect amounts[..amounts.size - 1].sum(row => row[column]) == total
  }

  expect totals[1..] == List.filled_by(5, cook => pot.share(gifts, cook))

  for card in Ingredient.all {
    count = gifts.count(gift => gift.ingredient == card)
    if count > 1 and card != :water { expect rows.any(row => row[0] == "{card.name} x{count}") }
  }
}

test "why prints what the cook adds in each place, and the average" (gifts: FullPot, cook: Seat) {
  // What the cook adds to each set of the others, by how many of them there are.
  var gains = List.filled(5, List<Int>())
  for bits in 0..32 {
    earlier = List.filled_by(5, seat => seat).filter(seat => ((bits >> seat) & 1) == 1)
    if earlier.has(cook) { continue }
    before = gifts.filter(gift => earlier.has(gift.cook))
    after = before + gifts.filter(gift => gift.cook == cook)
    gains[earlier.size].push(pot.worth(after) - pot.worth(before))
  }

  screen = why(gifts, cook)
  amounts = rows_below(screen, "in each place:").map(row => in_120ths(row[1]))
  expect amounts[..5] == gains.map(place => 120 * place.sum() / place.size)
  expect amounts[..5].sum() == 5 * amounts[5] and amounts[5] == pot.share(gifts, cook)

  sorted = gains.flat_map(place => place).sorted()
  (most, least) = (signed(sorted[15]), signed(sorted[0]))
  expect if most == least {
    screen.contains("It's {most},")
  } else {
    screen.contains("At best it's {most},") and screen.contains("At worst it's {least},")
  }

  // The cook really adds that much after the company that's named.
  for line in screen.lines().filter(line => line.starts_with("At ")) {
    before = gifts.filter(gift => line.lower_ascii().contains(cook_names[gift.cook].lower_ascii()))
    after = before + gifts.filter(gift => gift.cook == cook)
    expect line.contains("it's {signed(pot.worth(after) - pot.worth(before))},")
  }
}

test "a copy that raises the player's share isn't called a loss" {
  // Magda's tomato makes her own cream split, which takes the blame for that off the player.
  gifts = gifts_of([(1, :cream), (0, :tomato), (1, :tomato)])
  expect pot.share(gifts, 0) - pot.share(gifts[..2], 0) == 60
  expect unwrapped(page(gifts)).contains("Magda also added tomato, which gained you 1/2.")
}

// With so few cards, pots often have copies, blends, clashes, twins and cooks who add only water.
type CommonCard = Ingredient where it is :tomato | :basil | :cream | :lemon | :water

test "the remarks are all true, and none is left out" (turns: [CommonCard; 15]) {
  for size in [5, 10, 15] {
    gifts = gifts_in_turn(turns[..size])
    remarks = copies_in(gifts) + twins_in(gifts) + bystanders_in(gifts)
    (_, after_table) = page(gifts).cut_text("\n\n")
    expect unwrapped(after_table else "") == remarks.join(" ")
  }
}

const seats: List<Seat> = [0, 1, 2, 3, 4]

fn cards_of(gifts: [Gift], cook: Seat) -> List<Text> {
  gifts.filter(gift => gift.cook == cook).map(gift => "{gift.ingredient.name}").sorted()
}

fn named(cooks: [Seat]) -> Text { listed(cooks.map(cook => cook_names[cook])) }

fn players_total(gifts: [Gift]) -> Int {
  totals = rows_below(page(gifts), "Who gets the credit").last() else panic("no totals")
  in_120ths(totals[2])
}

// What a copy did is the change in the player's total, had water been added in its place.
fn copies_in(gifts: [Gift]) -> List<Text> {
  Ingredient.all.filter_map(card => {
    bringers = seats.filter(cook => cards_of(gifts, cook).has(card.name))
    if card == :water or bringers.size < 2 or bringers[0] != 0 { return none }
    watered = gifts.map(gift => {
      if gift.cook != 0 and gift.ingredient == card {
        Gift { ..gift, ingredient: :water }
      } else {
        gift
      }
    })

    cost = players_total(watered) - players_total(gifts)
    amount = if cost == 0 { "nothing" } else { exact(cost.abs()) }
    verb = if cost < 0 { "gained" } else { "cost" }
    "{named(bringers[1..])} also added {card.name}, which {verb} you {amount}."
  })
}

fn adds_only_water(gifts: [Gift], cook: Seat) -> Bool {
  cards_of(gifts, cook).all(card => card == "water")
}

fn twins_in(gifts: [Gift]) -> List<Text> {
  seats.filter_map(cook => {
    alike = seats.filter(other => cards_of(gifts, other) == cards_of(gifts, cook))
    if alike.size < 2 or alike[0] != cook or adds_only_water(gifts, cook) { return none }
    "{named(alike)} added the same things, and so get the same share."
  })
}

// With this cookbook, water is the only card that never changes a soup.
fn bystanders_in(gifts: [Gift]) -> List<Text> {
  idle = seats.filter(cook => adds_only_water(gifts, cook))
  if idle.is_empty() { return [] }
  ["{named(idle)} made no difference to anyone's soup, and that earns nothing."]
}
