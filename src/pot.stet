// Divides a pot among its cooks. A pot is the list of gifts that have gone into it.
part proofs/pot_lemmas

import ./recipes { Flavor, Helpings, Ingredient, flavors }
import ./shapley { Group, Seat, Worths, everybody, has, joined, nobody, order_count }

pub data Gift { cook: Seat, ingredient: Ingredient }

// What the soup would have in it if only this group had come.
pub fn helpings(pot: [Gift], group: Group) -> Helpings {
  claim every kind in 0..14 { result[kind] == given(pot, group, kind) }

  var counts: Helpings = [0; 14]
  for gift in pot {
    if has(group, gift.cook) { counts[Int(gift.ingredient)] += 1 }
  }

  counts
}

// How many helpings of one kind of ingredient a group has added.
pub spec fn given(pot: [Gift], group: Group, kind: Int) -> Int {
  pot.count(gift => has(group, gift.cook) and Int(gift.ingredient) == kind)
}

// What the soup would be worth if only this group had come.
pub fn group_worth(pot: [Gift], group: Group) -> Int {
  claim never panics
  claim terminates

  recipes.worth(helpings(pot, group))
}

pub fn worth(pot: [Gift]) -> Int {
  claim never panics
  claim terminates

  group_worth(pot, everybody)
}

pub fn worths(pot: [Gift]) -> Worths {
  claim every group in 0..32 { result[group] == group_worth(pot, group) }

  var all: Worths = [0; 32]
  for group in 0..32 { all[group] = i32(group_worth(pot, group)) }
  all
}

// Returns a cook's share, in 120ths of a spoonful.
pub fn share(pot: [Gift], cook: Seat) -> Int {
  // A lemma only covers the calls that return, so these make the ones below cover every pot.
  claim never panics
  claim terminates

  // It's the cook's gain, added up over all the orders.
  claim result == shapley.total_over_orders(worths(pot), cook, nobody, 5)

  shapley.share(worths(pot), cook)
}

// The part of a cook's share that comes from one flavor. A soup's worth is a sum over the flavors,
// and an average of sums is a sum of averages, so these parts add up to the share.
pub fn credit(pot: [Gift], cook: Seat, flavor: Flavor) -> Int {
  claim never panics
  claim terminates

  shapley.share(flavor_worths(pot, flavor), cook)
}

// What one flavor would be worth in each group's soup.
fn flavor_worths(pot: [Gift], flavor: Flavor) -> Worths {
  claim every group in 0..32 { result[group] == flavor.worth(helpings(pot, group)) }

  var all: Worths = [0; 32]
  for group in 0..32 { all[group] = i32(flavor.worth(helpings(pot, group))) }
  all
}

pub proof fn credits_add_up_to_the_share(pot: [Gift], cook: Seat) {
  claim flavors.sum(flavor => credit(pot, cook, flavor)) == share(pot, cook)

  shapley.shares_of_parts_add_up(
    flavors.map(flavor => flavor_worths(pot, flavor)),
    worths(pot),
    cook,
  )
}

pub proof fn credits_add_up_to_the_flavor(pot: [Gift], flavor: Flavor) {
  claim credit(pot, 0, flavor)
      + credit(pot, 1, flavor)
      + credit(pot, 2, flavor)
      + credit(pot, 3, flavor)
      + credit(pot, 4, flavor)
    == order_count * flavor.worth(helpings(pot, everybody))

  shapley.shares_add_up(flavor_worths(pot, flavor))
  prove helpings(pot, nobody) == [0; 14]
}

// So the explanation can leave such a flavor out.
pub proof fn missing_flavors_earn_nothing(pot: [Gift], cook: Seat, flavor: Flavor) {
  claim if flavor.worth(helpings(pot, everybody)) == 0 { credit(pot, cook, flavor) == 0 }

  if flavor.worth(helpings(pot, everybody)) == 0 {
    prove every group in 0..32 { flavor.worth(helpings(pot, group)) == 0 } by {
      prove every kind in 0..14 { given(pot, group, kind) <= given(pot, everybody, kind) }
    }

    shapley.no_difference_earns_nothing(flavor_worths(pot, flavor), cook)
  }
}

pub proof fn shares_add_up_to_the_soup(pot: [Gift]) {
  claim share(pot, 0) + share(pot, 1) + share(pot, 2) + share(pot, 3) + share(pot, 4)
    == order_count * worth(pot)

  // Shares add up to what the cooks add to the stone, and the stone alone is worth nothing.
  shapley.shares_add_up(worths(pot))
  prove helpings(pot, nobody) == [0; 14]
  prove group_worth(pot, nobody) == 0
}

pub proof fn identical_gifts_earn_identical_shares(pot: [Gift], a: Seat, b: Seat) {
  require every kind in 0..14 { given_by(pot, a, kind) == given_by(pot, b, kind) }

  claim share(pot, a) == share(pot, b)

  prove every group in 0..32 {
    has(group, a)
      or has(group, b)
      or helpings(pot, joined(group, a)) == helpings(pot, joined(group, b))
  } by {
    same_helpings(pot, group, a, b)
  }

  shapley.interchangeable_cooks_share_alike(worths(pot), a, b)
}

// How many helpings of one kind of ingredient a cook has added.
spec fn given_by(pot: [Gift], cook: Seat, kind: Int) -> Int {
  pot.count(gift => gift.cook == cook and Int(gift.ingredient) == kind)
}

pub proof fn changing_nothing_earns_nothing(pot: [Gift], cook: Seat) {
  require every group in 0..32 {
    group_worth(pot, joined(group, cook)) == group_worth(pot, group)
  }

  claim share(pot, cook) == 0

  shapley.no_difference_earns_nothing(worths(pot), cook)
}

pub proof fn order_never_matters(pot: [Gift], stirred: [Gift], cook: Seat) {
  require is_permutation(pot, stirred)

  claim share(pot, cook) == share(stirred, cook)

  prove every group in 0..32 { helpings(pot, group) == helpings(stirred, group) }
}

// Three of those lemmas have a `require`, and would say nothing if no pot met it. Trial runs can't
// show that one does, since a share takes more steps than they're allowed. So each of the three is
// used here to prove a plain case, which includes proving its `require`.
pub proof fn two_of_a_kind_share_alike(a: Seat, b: Seat, ingredient: Ingredient) {
  spec pair = [Gift { cook: a, ingredient }, Gift { cook: b, ingredient }]
  claim share(pair, a) == share(pair, b)

  identical_gifts_earn_identical_shares(pair, a, b)
}

pub proof fn water_earns_nothing(pot: [Gift], cook: Seat) {
  require every gift in pot { gift.cook != cook or gift.ingredient == :water }

  claim share(pot, cook) == 0

  prove every group in 0..32 {
    group_worth(pot, joined(group, cook)) == group_worth(pot, group)
  } by {
    water_changes_no_group(pot, group, cook)
  }

  changing_nothing_earns_nothing(pot, cook)
}

pub proof fn backward_is_the_same(pot: [Gift], cook: Seat) {
  claim share(pot, cook) == share(pot.reversed(), cook)

  order_never_matters(pot, pot.reversed(), cook)
}
