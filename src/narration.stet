// Tells what happened on a turn, from what everyone at the table can see.
import ./cooks { Villager, name, player, villager_at }
import ./pot { Gift }
import ./promises { Promise }
import ./recipes { Blend }
import ./shapley { everybody }
import ./supper { Table }
import ./words { listed, paragraph, signed, signed_change }

// Tells of each gift in the pot, from the one at `first` on.
pub fn turns_since(table: Table, first: Size) -> Text {
  var story = ""
  for turn in first..table.pot.size { story.add(last_turn(table_as_of(table, turn))) }
  story
}

// The table as it was just after this turn.
fn table_as_of(table: Table, turn: Size) -> Table {
  made = table.promises.filter(promise => promise.made_at <= turn)
  Table { ..table, pot: table.pot[..=turn], promises: made }
}

// Tells of the latest gift in the pot.
fn last_turn(table: Table) -> Text {
  gift = table.pot.last() else panic("nothing has been added")
  before = Table { ..table, pot: table.pot[..table.pot.size - 1] }
  verb = if gift.cook == player { "add" } else { "adds" }
  var story = "{name(gift.cook)} {verb} {gift.ingredient.name}{promise_outcome(before, table)}."

  blends = new_blends(before.pot, table.pot)
  if not blends.is_empty() {
    story.add(" That makes {listed(blends.map(blend => "{blend.title} ({signed(blend.worth)})"))}.")
  }

  change = pot.share(table.pot, player) - pot.share(before.pot, player)
  effect = if change == 0 { "" } else { "Your share: {signed_change(change)}." }
  quotes = speech(before, gift, blends, change).map(line => "    \"{line}\"\n")
  with_effect(story, effect) + quotes.join("")
}

// If the effect doesn't fit, it moves to the next line whole, so its number isn't left alone there.
fn with_effect(story: Str, effect: Str) -> Text {
  together = paragraph("{story} {effect}")
  if together.contains(effect) { together } else { paragraph(story) + paragraph(effect) }
}

fn new_blends(before: [Gift], after: [Gift]) -> List<Blend> {
  earlier = pot.helpings(before, everybody)
  now = pot.helpings(after, everybody)
  Blend.all.filter(blend => blend.is_in(now) and not blend.is_in(earlier))
}

fn promise_outcome(before: Table, after: Table) -> Text {
  for promise in promises.open_promises(before) {
    match promise.standing(after) {
      :kept => return ", as promised"
      :broken => return ", and not the promised {promise.offer.gives.name}"
      :waiting | :due | :lapsed => {}
    }
  }

  ""
}

// What a villager says while adding a gift, which changes the player's share by `change`.
fn speech(before: Table, gift: Gift, blends: [Blend], change: Int) -> List<Text> {
  if gift.cook == player { return [] }
  villager = villager_at(gift.cook)
  var lines = List<Text>()
  if change < 0 and before.pot.has(Gift { cook: player, ingredient: gift.ingredient }) {
    lines.push(copy_remark(villager, gift.ingredient.name))
  } else if change < 0 and blends.any(blend => blend.worth < 0) {
    lines.push(clash_remark(villager))
  }

  if before.promises.last() is some(promise) and promise.made_at == before.pot.size {
    lines.push(hint(promise))
  }

  lines
}

table copy_remark(villager: Villager, card: Str) -> Text {
  :magda | _ => "Oh, {card}! What a clever idea. I was just about to have it."
  :otto  | _ => "Your {card} smelled so good, I thought we'd want more."
  :fenna | _ => "Were you the one with the {card}? I quite forget."
  :bram  | _ => "Anybody can bring {card}."
}

table clash_remark(villager: Villager) -> Str {
  :magda => "Well, it was your ingredient that started it."
  :otto  => "Oh dear. It tasted better in my head."
  :fenna => "How odd. One of us must have made a mistake."
  :bram  => "That's how I like it."
}

// Honest and sly cooks hint in the same words, so the words give no bluff away.
fn hint(promise: Promise) -> Text {
  "If anyone has {promise.offer.wants.name}, I could find {promise.offer.gives.name} to go with it."
}
