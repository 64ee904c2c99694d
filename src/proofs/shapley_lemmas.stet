// The lemmas behind the claims in shapley.stet.
part of shapley

// What `share` has added up after the groups below `end`.
spec fn total_over_groups(worths: Worths, seat: Seat, end: Int) -> Int {
  if end <= 0 or end > 32 { return 0 }
  group = end - 1
  total_over_groups(worths, seat, group) + orders_after(size(group)) * gain(worths, group, seat)
}

// With five cooks, both sides can be written out in full.
proof fn groups_cover_orders(worths: Worths, seat: Seat) {
  claim total_over_groups(worths, seat, 32) == total_over_orders(worths, seat, nobody, 5)
}

// What `average_gain_after` has added up after the groups below `end`.
spec fn total_after(worths: Worths, seat: Seat, earlier: Int, end: Int) -> Int {
  if end <= 0 or end > 32 { return 0 }
  group = end - 1
  added = if size(group) == earlier { orders_after(earlier) * gain(worths, group, seat) } else { 0 }
  total_after(worths, seat, earlier, group) + added
}

proof fn places_cover_groups(worths: Worths, seat: Seat, end: Int) {
  require 0 <= end <= 32
  claim total_after(worths, seat, 0, end)
      + total_after(worths, seat, 1, end)
      + total_after(worths, seat, 2, end)
      + total_after(worths, seat, 3, end)
      + total_after(worths, seat, 4, end)
    == total_over_groups(worths, seat, end)

  if end > 0 { places_cover_groups(worths, seat, end - 1) }
}

proof fn totals_of_parts_add_up(parts: [Worths], whole: Worths, seat: Seat, end: Int) {
  require 0 <= end <= 32
  require every group in 0..32 { whole[group] == parts.sum(worths => worths[group]) }
  claim total_over_groups(whole, seat, end)
    == parts.sum(worths => total_over_groups(worths, seat, end))

  if end > 0 {
    totals_of_parts_add_up(parts, whole, seat, end - 1)
    one_more_group(parts, seat, end - 1)
  }
}

proof fn one_more_group(parts: [Worths], seat: Seat, group: Group) {
  spec gained =
    parts.sum(worths => worths[joined(group, seat)]) - parts.sum(worths => worths[group])
  claim parts.sum(worths => total_over_groups(worths, seat, group + 1))
    == parts.sum(worths => total_over_groups(worths, seat, group))
      + orders_after(size(group)) * gained
  if parts.size > 0 { one_more_group(parts[..parts.size - 1], seat, group) }
}
