// The lemmas behind the claims in pot.stet.
part of pot

proof fn joining_adds_gifts(pot: [Gift], group: Group, cook: Seat, kind: Int) {
  claim has(group, cook)
    or given(pot, joined(group, cook), kind) == given(pot, group, kind) + given_by(pot, cook, kind)
}

proof fn same_helpings(pot: [Gift], group: Group, a: Seat, b: Seat) {
  require every kind in 0..14 { given_by(pot, a, kind) == given_by(pot, b, kind) }
  claim has(group, a)
    or has(group, b)
    or helpings(pot, joined(group, a)) == helpings(pot, joined(group, b))
  prove every kind in 0..14 {
    has(group, a)
      or has(group, b)
      or given(pot, joined(group, a), kind) == given(pot, joined(group, b), kind)
  } by {
    joining_adds_gifts(pot, group, a, kind)
    joining_adds_gifts(pot, group, b, kind)
  }
}

proof fn water_changes_no_group(pot: [Gift], group: Group, cook: Seat) {
  require every gift in pot { gift.cook != cook or gift.ingredient == :water }
  claim group_worth(pot, joined(group, cook)) == group_worth(pot, group)

  recipes.water_is_worthless(helpings(pot, joined(group, cook)), helpings(pot, group))
}
