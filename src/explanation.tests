import ./reading { cook_names, in_120ths, rows_below }

fn gifts_of(pairs: [(Seat, Ingredient)]) -> List<Gift> {
  pairs.map(((cook, ingredient)) => Gift { cook, ingredient })
}

test "a supper with a copy, a partnership, twins and a bystander" {
  gifts = gifts_of([(0, :tomato), (1, :tomato), (2, :basil), (3, :water), (4, :chili)])
  expect page(gifts) == """
    Who gets the credit for each flavor, in spoonfuls:
                      worth    You  Magda   Otto  Fenna  Bram
      tomato x2           5  2 1/2  2 1/2      .      .     .
      basil               2      .      .      2      .     .
      chili               3      .      .      .      .     3
      * summer broth      8  1 1/3  1 1/3  5 1/3      .     .
      * scorch           -6      .      .     -3      .    -3
      IN ALL             12  3 5/6  3 5/6  4 1/3      0     0

    Your tomato earned 2 1/2 and not 4, since Magda added some too. You and
    Magda added the same things, and so get the same share. Fenna made no
    difference to anyone's soup, and that earns nothing.

    """
}

test "the table leaves out no flavor that anyone gets credit for" (gifts: List<Gift>, cook: Seat) {
  for flavor in flavors {
    expect flavor.worth(pot.helpings(gifts, everybody)) != 0 or pot.credit(gifts, cook, flavor) == 0
  }
}

test "why shows that an onion matters less once there's another" {
  gifts = gifts_of([(0, :onion), (1, :onion), (2, :leek)])
  expect why(gifts, 1) == """
    Imagine the cooks arriving one by one, each with all their gifts. They could
    do so in 120 orders, with 24 for each place in the line. Here's what Magda's
    gifts add to the soup, on average, in each place:
      arriving first   6
      arriving second  5
      arriving third   4
      arriving fourth  3
      arriving last    2
      THE AVERAGE      4
    At best it's +6, alone with the stone.
    At worst it's +2, after you.

    """
  expect why(gifts, 2).ends_with("It's +3, whoever came before.\n")
}

type FullPot = [Gift; 15]

test "the printed table adds up, across to each flavor and down to each share" (gifts: FullPot) {
  rows = rows_below(page(gifts), "Who gets the credit")
  expect rows[0][1..] == cook_names

  amounts = rows[1..].map(row => row[1..].map(cell => in_120ths(cell)))
  for row in amounts { expect row[0] == row[1..].sum() }

  totals = amounts[amounts.size - 1]
  for column, total in totals {
    expect amounts[..amounts.size - 1].sum(row => row[column]) == total
  }

  expect totals[1..] == List.filled_by(5, cook => pot.share(gifts, cook))
}

test "why prints what the cook adds in each place, and the average" (gifts: FullPot, cook: Seat) {
  // What the cook adds to each set of the others, by how many of them there are.
  var gains = List.filled(5, List<Int>())
  for bits in 0..32 {
    earlier = List.filled_by(5, seat => seat).filter(seat => ((bits >> seat) & 1) == 1)
    if earlier.has(cook) { continue }
    before = gifts.filter(gift => earlier.has(gift.cook))
    after = before + gifts.filter(gift => gift.cook == cook)
    gains[earlier.size].push(pot.worth(after) - pot.worth(before))
  }

  screen = why(gifts, cook)
  amounts = rows_below(screen, "in each place:").map(row => in_120ths(row[1]))
  expect amounts[..5] == gains.map(place => 120 * place.sum() / place.size)
  expect amounts[..5].sum() == 5 * amounts[5] and amounts[5] == pot.share(gifts, cook)

  sorted = gains.flat_map(place => place).sorted()
  (most, least) = (signed(sorted[15]), signed(sorted[0]))
  expect if most == least {
    screen.contains("It's {most},")
  } else {
    screen.contains("At best it's {most},") and screen.contains("At worst it's {least},")
  }
}

// The page with its wrapping undone.
fn prose(gifts: [Gift]) -> Text { page(gifts).words().list().join(" ") }

test "a copy that raises the player's share isn't called a loss" {
  // Magda's tomato makes her own cream split, which takes the blame for that off the player.
  gifts = gifts_of([(1, :cream), (0, :tomato), (1, :tomato)])
  expect pot.share(gifts, 0) - pot.share(gifts[..2], 0) == 60
  expect prose(gifts).contains("Magda also added tomato, which gained you 1/2.")
}
