import ./promises { Offer }
import ./reading { is_change, unwrapped }
import ./recipes { Ingredient }
import ./sample_pots { gifts_in_turn, table_of }

// The player goes first, and these go in, one for each turn.
fn told(turns: [Ingredient], made: [Promise] = []) -> Text {
  last_turn(Table { ..table_of(turns), promises: made })
}

test "a turn says what it did to the player's share" {
  expect told([:onion]) == "You add onion. Your share: +6.0.\n"
  expect told([:onion, :leek]) == "Magda adds leek.\n"
  expect told([:potato, :leek]) == "Magda adds leek. That makes pottage (+6). Your share: +3.0.\n"
}

test "a villager remarks on copying or spoiling the player's gift" {
  expect told([:onion, :onion]) == """
    Magda adds onion. Your share: -2.0.
        "Oh, onion! What a clever idea. I was just about to have it."

    """
  expect told([:fish, :water, :water, :water, :bacon]) == """
    Bram adds bacon. That makes brine (-6). Your share: -3.0.
        "That's how I like it."

    """
}

test "a promise is told when it's made, and when it's kept or broken" {
  made = [Promise { cook: 2, offer: Offer { gives: :basil, wants: :tomato }, made_at: 2 }]
  expect told([:water, :water, :leek], made)
    == "Otto adds leek.\n    \"If anyone has tomato, I could find basil to go with it.\"\n"

  taken_up: List<Ingredient> = [:water, :water, :leek, :tomato, :water, :water, :water]
  expect told(taken_up, made) == "Magda adds water.\n"
  expect told(taken_up + [:basil], made)
    == "Otto adds basil, as promised. That makes summer broth (+8).\n"
  expect told(taken_up + [:onion], made) == "Otto adds onion, and not the promised basil.\n"
}

test "a long turn doesn't split the change in share across lines" {
  made = [Promise { cook: 2, offer: Offer { gives: :basil, wants: :tomato }, made_at: 2 }]
  expect told([:water, :water, :leek, :water, :water, :tomato, :water, :basil], made)
    == "Otto adds basil, as promised. That makes summer broth (+8).\nYour share: +4.0.\n"
}

test "earlier turns are told as they happened, without the promises that came later" {
  table = Table {
    ..table_of([:onion, :water, :leek, :fish]),
    promises: [
      Promise { cook: 2, offer: Offer { gives: :basil, wants: :tomato }, made_at: 2 },
      Promise { cook: 3, offer: Offer { gives: :bacon, wants: :beans }, made_at: 3 },
    ],
  }

  expect turns_since(table, 1) == """
    Magda adds water.
    Otto adds leek.
        "If anyone has tomato, I could find basil to go with it."
    Fenna adds fish.
        "If anyone has beans, I could find bacon to go with it."

    """
  expect turns_since(table, 4) == ""
}

test "any turn names just the blends that it completes, and any change in the player's share" (
  turns: [Ingredient; 15],
) {
  gifts = gifts_in_turn(turns)
  for at, card in turns {
    story = unwrapped(told(turns[..=at]))
    for blend in Blend.all {
      missing = blend.needs.filter(needed => not turns[..at].has(needed))
      expect story.contains("{blend.title} ({signed(blend.worth)})") == (missing == [card])
    }

    change = pot.share(gifts[..=at], 0) - pot.share(gifts[..at], 0)
    (_, effect) = story.cut_text("Your share: ")
    expect (effect is none) == (change == 0)
    if effect is some(rest) { expect is_change(rest.cut(' ').0.trim_suffix("."), change) }
  }
}
