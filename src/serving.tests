import ./reading { cook_names, in_120ths, is_rounded, rows_below }

test "the bowls are exact, and a debt is named" {
  gifts: List<Gift> = [
    Gift { cook: 0, ingredient: :cream },
    Gift { cook: 1, ingredient: :lemon },
    Gift { cook: 2, ingredient: :cream },
  ]

  expect bowls(gifts, [1400, -400, 200, 0, 0]) == """
    The bowls, which add up to exactly 0:
             score  tonight
      You     11.7  1 2/3    #
      Magda   -3.3  -3 1/3   (owes the pot)
      Otto     1.7  1 2/3    #
      Fenna    0.0  0
      Bram     0.0  0

    """
}

test "the highest exact score wins, however close" {
  expect final_tally([1202, 1200, 0, 0, 0]).ends_with("You win, and carry the stone home!\n")
  expect final_tally([1200, 1202, 0, 0, 0]).ends_with("Magda wins, and carries the stone home.\n")
}

test "cooks who tie share a place" {
  expect final_tally([240, -60, 240, 120, 120]) == """
    Spoonfuls in all:
      1.  You    2
      1.  Otto   2
      3.  Fenna  1
      3.  Bram   1
      5.  Magda  -1/2

    You and Otto share the stone.

    """
}

type Score = Int where -1 <= it <= 1

test "the winners are just the cooks whom nobody beat" (scores: [Score; 5]) {
  tally = final_tally([scores[0], scores[1], scores[2], scores[3], scores[4]])
  rows = rows_below(tally, "Spoonfuls in all")
  verdict = tally.lines().last() else panic("no verdict")
  for cook, cook_name in cook_names {
    ahead = scores.count(score => score > scores[cook])
    expect rows.filter(row => row[1] == cook_name).map(row => row[0]) == ["{ahead + 1}."]
    expect verdict.contains(cook_name) == (ahead == 0)
  }
}

test "the bowls and the tally show scores of any size, and nothing more" (
  gifts: [Gift; 15],
  drawn: [i32; 5],
) {
  scores: Scores = [drawn[0], drawn[1], drawn[2], drawn[3], drawn[4]]
  served = bowls(gifts, scores)
  tally = final_tally(scores)
  expect served.lines().size == 7 and tally.lines().size == 8
  for cook, name in cook_names {
    row = rows_below(served, "The bowls")[cook + 1]
    expect row[0] == name and is_rounded(row[1], scores[cook])
    ranked = rows_below(tally, "Spoonfuls in all").filter(place => place[1] == name)
    expect ranked.map(place => in_120ths(place[2])) == [scores[cook]]
  }
}
