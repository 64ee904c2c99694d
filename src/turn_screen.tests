import ./narration
import ./promises { Offer, Promise }
import ./reading { cook_names, is_change, is_rounded, rows_below, unwrapped }
import ./sample_pots { gifts_in_turn, table_of }

test "each card shows what it would do to the soup and to the player's share" {
  gifts: List<Gift> = [Gift { cook: 3, ingredient: :onion }, Gift { cook: 4, ingredient: :cream }]
  view = View {
    cook: 0,
    pantry: [:onion, :leek, :leek, :fish, :lemon],
    table: Table { first_cook: 3, pot: gifts },
  }

  expect page(view) == """
    The soup is worth 11. If it were served now:
      You    0.0
      Magda  0.0
      Otto   0.0
      Fenna  6.0  onion
      Bram   5.0  cream

    Your pantry, on turn 1 of 3:
                  soup  share
      1  onion      +2   +4.0  a repeat, wants carrot+celery
      2  leek x2    +3   +3.0  wants potato
      3  fish       +7   +7.0  wants potato or lemon
      4  lemon      -6   -2.0  curdle -8, wants fish
      5  water       0    0.0  changes nothing

    """
}

test "the pot begins with a stone" {
  view = View { cook: 0, pantry: [], table: Table { first_cook: 0 } }
  expect page(view).starts_with("There's nothing in the pot but the stone.\n")
}

test "open promises are listed, with a warning about a known liar" {
  table = Table {
    first_cook: 2,
    pot: [Gift { cook: 2, ingredient: :onion }, Gift { cook: 3, ingredient: :tomato }],
    promises: [
      Promise { cook: 2, offer: Offer { gives: :basil, wants: :tomato }, made_at: 0 },
      Promise { cook: 3, offer: Offer { gives: :leek, wants: :potato }, made_at: 1 },
    ],
    earlier_liars: [3],
  }

  expect promise_lines(table) == """

    Otto has promised basil, now that tomato is in.
    Fenna has promised leek, if anyone adds potato. Nobody believes it.

    """
}

test "the shares, previews and notes are right for any pot" (
  turns: [Ingredient; 14],
  first_cook: Seat,
) {
  for turn in 1..=3 {
    size = (5 - first_cook) % 5 + 5 * (turn - 1)
    gifts = gifts_in_turn(turns[..size], first_cook)
    cards = Ingredient.all.filter(card => card != :water)
    screen = page(View { cook: 0, pantry: cards, table: Table { first_cook, pot: gifts } })
    if size > 0 {
      for cook, row in rows_below(screen, "The soup is worth {pot.worth(gifts)}.") {
        expect row[0] == cook_names[cook] and is_rounded(row[1], pot.share(gifts, cook))
      }
    }

    rows = rows_below(screen, "Your pantry, on turn {turn} of 3")[1..]
    for at, card in cards {
      after = gifts + [Gift { cook: 0, ingredient: card }]
      expect rows[at][1] == card.name
      expect rows[at][2].to_int() == pot.worth(after) - pot.worth(gifts)
      expect is_change(rows[at][3], pot.share(after, 0) - pot.share(gifts, 0))

      note = rows[at].get(4) else ""
      is_repeat = turns[..size].has(card)
      expect note.contains("a repeat") == is_repeat
      for blend in Blend.all {
        missing = blend.needs.filter(needed => not turns[..size].has(needed))
        expect note.contains("{blend.title} {signed(blend.worth)}") == (missing == [card])
      }
    }
  }
}

fn preview_of_cream(table: Table) -> Text {
  rows_below(page(View { cook: 0, pantry: [:cream], table }), "Your pantry")[1][3]
}

test "a change of less than a twentieth is previewed as a fraction" {
  loss = table_of([:lemon, :cream, :fish, :tomato, :tomato, :tomato, :cream], first_cook: 3)
  expect preview_of_cream(loss) == "-1/30"

  gain = table_of([:lemon, :lemon, :cream, :tomato, :cream, :cream, :lemon, :cream], first_cook: 2)
  expect preview_of_cream(gain) == "+1/60"
}

// Drawn pots seldom change a share by so little. It's commonest where cream's two clashes all but
// cancel its worth, so this tries every such pot of seven cards.
test "a change near zero is previewed and told as zero only if it is zero" {
  clashing: List<Ingredient> = [:cream, :lemon, :tomato]
  var tried = Set<Int>()
  for own_card in clashing + [:fish] {
    for number in 0..3.pow(6) {
      var turns = List.filled_by(6, at => clashing[number / 3.pow(at) % 3])
      turns.insert(2, own_card)
      before = table_of(turns, first_cook: 3)
      after = table_of(turns + [:cream], first_cook: 3)
      change = pot.share(after.pot, 0) - pot.share(before.pot, 0)
      if change.abs() > 12 { continue }

      tried.add(change)
      preview = preview_of_cream(before)
      expect is_change(preview, change)
      (_, effect) = unwrapped(narration.turns_since(after, 7)).cut_text("Your share: ")
      expect if change == 0 { effect is none } else { effect == "{preview}." }
    }
  }

  expect tried.keys().sorted() == [-8, -4, 0, 2, 12]
}

test "an answer has a line for each willing villager, with each kind of card that they'd take" {
  view = View {
    cook: 0,
    pantry: [:celery, :potato, :beans, :beans, :bacon],
    table: Table { first_cook: 0 },
  }

  expect answer_text(view, Answer { wanted: :basil, is_willing: [false, true, false, false, true] })
    == """
      Adding basil now would change your share by +2.0.
      Magda would swap basil for your potato, beans or bacon.
      Bram would swap basil for your potato, beans or bacon.

      """
  expect answer_text(view, Answer { wanted: :basil, is_willing: [false; 5] })
    == "Nobody will swap basil for anything of yours.\n"
}

test "the longest line of an answer fits the terminal unwrapped" {
  view = View {
    cook: 0,
    pantry: [:onion, :carrot, :potato, :tomato, :beans, :bacon],
    table: Table { first_cook: 0 },
  }

  answer = Answer { wanted: :celery, is_willing: [false, false, false, true, false] }
  expect answer_text(view, answer).lines()[1]
    == "Fenna would swap celery for your onion, carrot, potato, tomato, beans or bacon."
}
