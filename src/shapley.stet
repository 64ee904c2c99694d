// Shapley values for five cooks. This knows nothing of soup: only what each group of cooks is
// worth.
part proofs/shapley_lemmas

pub type Seat = Int where 0 <= it < 5

// A set of cooks, with one bit for each seat.
pub type Group = Int where 0 <= it < 32

pub const nobody: Group = 0
pub const everybody: Group = 31

// What each group would make without the others, indexed by the group.
pub type Worths = [i32; 32]

// Five cooks can join in 120 orders. A share is kept as a total over all of them, which is to say
// in 120ths, so it's never rounded.
pub const order_count = 120

pub fn has(group: Group, seat: Seat) -> Bool { ((group >> seat) & 1) == 1 }

pub fn joined(group: Group, seat: Seat) -> Group { group | (1 << seat) }

// The other claims are written in terms of `has` and `joined`, so this says what those mean.
pub proof fn groups_are_sets(group: Group, seat: Seat, other: Seat) {
  claim has(everybody, seat) and not has(nobody, seat)
  claim has(joined(group, seat), other) == (has(group, other) or other == seat)
}

fn size(group: Group) -> Int {
  (group & 1) + ((group >> 1) & 1) + ((group >> 2) & 1) + ((group >> 3) & 1) + (group >> 4)
}

// What a cook adds by joining a group. It's 0 if they're in it already.
pub fn gain(worths: Worths, group: Group, seat: Seat) -> Int {
  Int(worths[joined(group, seat)]) - worths[group]
}

// The number of orders in which a cook finds one particular group of this size already at the pot.
// That's the ways to order the group, times the ways to order those still to come.
table orders_after(group_size: Int) -> Int {
  0 or 4 => 24
  1 or 3 => 6
  2      => 4
  else   => 0
}

// Returns a cook's Shapley value, in 120ths.
pub fn share(worths: Worths, seat: Seat) -> Int {
  claim result == total_over_orders(worths, seat, nobody, 5) by {
    groups_cover_orders(worths, seat)
  }

  claim result == total_over_groups(worths, seat, 32)
  claim result.abs() <= 1 << 42  // This leaves callers room for their arithmetic.

  var total = 0
  for group in 0..32 {
    total += orders_after(size(group)) * gain(worths, group, seat)
  }

  total
}

// A cook's average gain, in 120ths, over the 24 orders in which `earlier` cooks join before them.
pub fn average_gain_after(worths: Worths, seat: Seat, earlier: Int) -> Int {
  claim result == 5 * total_after(worths, seat, earlier, 32)

  var total = 0
  for group in 0..32 {
    if size(group) == earlier { total += orders_after(earlier) * gain(worths, group, seat) }
  }

  total * (order_count / 24)
}

// The definition of a share: a cook's gain, added up over every order in which the `waiting` cooks
// who aren't in `group` might join it.
pub spec fn total_over_orders(worths: Worths, seat: Seat, group: Group, waiting: Int) -> Int {
  decreases (waiting, 1)

  total_if_next(worths, seat, group, waiting, 0)
    + total_if_next(worths, seat, group, waiting, 1)
    + total_if_next(worths, seat, group, waiting, 2)
    + total_if_next(worths, seat, group, waiting, 3)
    + total_if_next(worths, seat, group, waiting, 4)
}

// The same, for just the orders in which `next` is the next to join.
spec fn total_if_next(worths: Worths, seat: Seat, group: Group, waiting: Int, next: Seat) -> Int {
  decreases (waiting, 0)

  if waiting <= 0 or has(group, next) { return 0 }
  if next != seat {
    return total_over_orders(worths, seat, joined(group, next), waiting - 1)
  }

  // The cook's gain is now settled, in whichever order the rest follow.
  factorial(waiting - 1) * (worths[joined(group, seat)] - worths[group])
}

spec fn factorial(n: Int) -> Int {
  if n <= 1 { 1 } else { n * factorial(n - 1) }
}

pub proof fn shares_add_up(worths: Worths) {
  claim share(worths, 0) + share(worths, 1) + share(worths, 2) + share(worths, 3) + share(worths, 4)
    == order_count * (worths[everybody] - worths[nobody])
}

pub proof fn interchangeable_cooks_share_alike(worths: Worths, a: Seat, b: Seat) {
  require every group in 0..32 {
    has(group, a) or has(group, b) or worths[joined(group, a)] == worths[joined(group, b)]
  }

  claim share(worths, a) == share(worths, b)
}

pub proof fn no_difference_earns_nothing(worths: Worths, seat: Seat) {
  require every group in 0..32 { worths[joined(group, seat)] == worths[group] }

  claim share(worths, seat) == 0
}

// Someone who never makes a group worse off is never left owing soup.
pub proof fn harmless_cooks_owe_nothing(worths: Worths, seat: Seat) {
  require every group in 0..32 { worths[joined(group, seat)] >= worths[group] }

  claim share(worths, seat) >= 0
}

// If a game is the sum of several others, a cook's share of it is the sum of their shares of those.
pub proof fn shares_of_parts_add_up(parts: [Worths], whole: Worths, seat: Seat) {
  require every group in 0..32 { whole[group] == parts.sum(worths => worths[group]) }

  claim share(whole, seat) == parts.sum(worths => share(worths, seat))

  totals_of_parts_add_up(parts, whole, seat, 32)
}

// A share is the average over the five places in the line.
pub proof fn places_average_to_the_share(worths: Worths, seat: Seat) {
  claim average_gain_after(worths, seat, 0)
      + average_gain_after(worths, seat, 1)
      + average_gain_after(worths, seat, 2)
      + average_gain_after(worths, seat, 3)
      + average_gain_after(worths, seat, 4)
    == 5 * share(worths, seat)

  places_cover_groups(worths, seat, 32)
}
