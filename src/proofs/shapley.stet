part of shapley

// What `share` has added up after the groups below `end`.
spec fn total_over_groups(worths: Worths, seat: Seat, end: Int) -> Int {
  if end <= 0 or end > 32 { return 0 }
  group = end - 1
  total_over_groups(worths, seat, group) + orders_after(size(group)) * gain(worths, group, seat)
}

// With five cooks, both sides can be written out in full.
proof fn groups_cover_orders(worths: Worths, seat: Seat) {
  claim total_over_groups(worths, seat, 32) == total_over_orders(worths, seat, nobody, 5)
}
