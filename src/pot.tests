import random
import ./sample_pots { gifts_of }

fn shares(pot: [Gift]) -> List<Int> { List.filled_by(5, cook => share(pot, cook)) }

test "an onion's cook keeps all of its worth, until there's a second onion" {
  expect shares(gifts_of([(0, :onion)])) == [6 * 120, 0, 0, 0, 0]
  expect shares(gifts_of([(0, :onion), (3, :onion)])) == [4 * 120, 0, 0, 4 * 120, 0]
}

test "partners split their blend, and the scarcer ingredient earns more of it" {
  expect shares(gifts_of([(0, :tomato), (1, :basil)])) == [8 * 120, 6 * 120, 0, 0, 0]

  // The tomato earns 4 and two thirds of 8. Each basil earns half of 2 and a sixth of 8.
  expect shares(gifts_of([(0, :tomato), (1, :basil), (2, :basil)])) == [1120, 280, 280, 0, 0]
}

test "a clash is blamed on both cooks, and can leave one in debt" {
  expect shares(gifts_of([(0, :cream), (1, :lemon)])) == [120, -240, 0, 0, 0]
}

test "an empty pot and a pot of water earn nothing" {
  expect shares([]) == [0, 0, 0, 0, 0]
  expect shares(gifts_of([(0, :water), (0, :water), (1, :leek)])) == [0, 360, 0, 0, 0]
}

// The spec's own words, slowly: the cooks really do join in each of the orders.
fn model_shares(pot: [Gift]) -> List<Int> {
  var totals = List.filled(5, 0)
  for order in orders_of([0, 1, 2, 3, 4]) {
    var soup: Helpings = [0; 14]
    for cook in order {
      before = recipes.worth(soup)
      for gift in pot {
        if gift.cook == cook { soup[Int(gift.ingredient)] += 1 }
      }

      totals[cook] += recipes.worth(soup) - before
    }
  }

  totals
}

fn orders_of(cooks: [Int]) -> List<List<Int>> {
  if cooks.is_empty() { return [[]] }
  var orders = List<List<Int>>()
  for first in cooks {
    for rest in orders_of(cooks.filter(cook => cook != first)) { orders.push([first] + rest) }
  }

  orders
}

test "shares match walking through all 120 orders, however the pot is stirred" (
  pot: List<Gift>,
  seed: u32,
) {
  var stirred = copy pot, rng = random.new(seed)
  rng.shuffle(edit stirred)
  expect shares(stirred) == model_shares(pot)
}

test "credits add up to each cook's share, and to each flavor's worth" (pot: List<Gift>) {
  for cook in 0..5 {
    expect recipes.flavors.sum(flavor => credit(pot, cook, flavor)) == share(pot, cook)
  }

  for flavor in recipes.flavors {
    expect List.filled_by(5, cook => credit(pot, cook, flavor)).sum()
      == 120 * flavor.worth(helpings(pot, everybody))
  }
}

// The lemmas' trial runs are cut short, so this runs them on real pots.
test "shares add up, a mimic gets the same, and water gets nothing" (others: List<Gift>) {
  var pot = others.filter(gift => gift.cook < 3)
  for gift in others {
    if gift.cook == 0 { pot.push(Gift { cook: 3, ingredient: gift.ingredient }) }
  }

  pot.push(Gift { cook: 4, ingredient: :water })
  expect shares(pot).sum() == 120 * worth(pot)
  expect share(pot, 3) == share(pot, 0)
  expect share(pot, 4) == 0
}
