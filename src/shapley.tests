import arrays

fn shares(worths: Worths) -> List<Int> { List.filled_by(5, seat => share(worths, seat)) }

test "a left glove earns two thirds of a pair when two cooks bring right gloves" {
  worths: Worths = arrays.filled_by(group => {
    if has(group, 0) and (has(group, 1) or has(group, 2)) { 1 } else { 0 }
  })

  expect shares(worths) == [80, 20, 20, 0, 0]
}

test "a vote that needs four of five, one of whom has a veto" {
  worths: Worths = arrays.filled_by(group => if has(group, 4) and size(group) >= 4 { 1 } else { 0 })
  expect shares(worths) == [18, 18, 18, 18, 48]
}

test "a share is the average over the five places in the line" (worths: Worths, seat: Seat) {
  expect List.filled_by(5, earlier => average_gain_after(worths, seat, earlier)).sum()
    == 5 * share(worths, seat)
}
