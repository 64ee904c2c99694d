// A game that's worth 1 to the groups that pass the test, and nothing to the rest.
fn won_by(wins: fn(Group) -> Bool) -> Worths {
  var worths: Worths = [0; 32]
  for group in 0..32 {
    if wins(group) { worths[group] = 1 }
  }

  worths
}

fn shares(worths: Worths) -> List<Int> { List.filled_by(5, seat => share(worths, seat)) }

test "a left glove earns two thirds of a pair when two cooks bring right gloves" {
  worths = won_by(group => has(group, 0) and (has(group, 1) or has(group, 2)))
  expect shares(worths) == [80, 20, 20, 0, 0]
}

test "a vote that needs four of five, one of whom has a veto" {
  worths = won_by(group => has(group, 4) and size(group) >= 4)
  expect shares(worths) == [18, 18, 18, 18, 48]
}

test "a share is the average over the five places in the line" (worths: Worths, seat: Seat) {
  expect List.filled_by(5, earlier => average_gain_after(worths, seat, earlier)).sum()
    == 5 * share(worths, seat)
}
