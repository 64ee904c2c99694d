// What the player sees on their turn: the pot so far, and what each of their cards would do to it.
import unicode
import ./cooks { name, player, villager_at }
import ./pot { Gift }
import ./promises
import ./recipes { Blend, Ingredient }
import ./shapley { Seat, everybody }
import ./supper { Table, View, turns_each }
import ./swaps { Answer }
import ./words { indented, listed, rounded, signed, signed_change }

pub fn page(view: View) -> Text {
  "{pot_so_far(view.table.pot)}{promise_lines(view.table)}\n{pantry(view)}"
}

// What the villagers say when the player asks for a card.
pub fn answer_text(view: View, answer: Answer) -> Text {
  wanted = answer.wanted.name
  if not answer.is_willing.has(true) { return "Nobody will swap {wanted} for anything of yours.\n" }

  change = signed_change(share_change(view, answer.wanted))
  var lines = "Adding {wanted} now would change your share by {change}.\n"
  for cook in 1..5 {
    if not answer.is_willing[cook] { continue }
    cards: List<Text> = swaps.cards_taken(view, cook, answer.wanted).map(card => card.name)
    lines.add("{name(cook)} would swap {wanted} for your {listed(cards, "or")}.\n")
  }

  lines
}

// An honest cook's word outranks a veto, so the player is told if one has promised the vetoed card.
pub fn veto_warning(table: Table, card: Ingredient) -> Text {
  promise = promises.open_promises(table).first_where(made => {
    made.cook != player and villager_at(made.cook).talk == :honest and made.offer.gives == card
  }) else return ""

  warning = "{name(promise.cook)} will still add {card.name}, as he promised"
  if promise.standing(table) == :due { return "{warning}.\n" }
  "{warning}, if {promise.offer.wants.name} goes in before his turn.\n"
}

fn share_change(view: View, card: Ingredient) -> Int {
  pot.share(view.pot_with(card), view.cook) - pot.share(view.table.pot, view.cook)
}

// A line for each open promise.
fn promise_lines(table: Table) -> Text {
  var lines = ""
  for promise in promises.open_promises(table) {
    gives = promise.offer.gives.name
    wants = promise.offer.wants.name
    terms = if promise.standing(table) == :due {
      "now that {wants} is in"
    } else {
      "if anyone adds {wants}"
    }

    verb = if promise.cook == player { "have" } else { "has" }
    doubt = if promises.is_believed(table, promise.cook) { "" } else { " Nobody believes it." }
    lines.add("{name(promise.cook)} {verb} promised {gives}, {terms}.{doubt}\n")
  }

  if lines.is_empty() { "" } else { "\n{lines}" }
}

fn pot_so_far(gifts: [Gift]) -> Text {
  if gifts.is_empty() { return "There's nothing in the pot but the stone.\n" }
  rows: List<List<Text>> = List.filled_by(5, cook => {
    [name(cook), rounded(pot.share(gifts, cook)), gift_list(gifts, cook)]
  })

  "The soup is worth {pot.worth(gifts)}. If it were served now:\n"
    + indented(unicode.format_table(rows, [:left, :right, :left]))
}

fn gift_list(gifts: [Gift], cook: Seat) -> Text {
  gifts.filter(gift => gift.cook == cook).map(gift => gift.ingredient.name).join(", ")
}

fn pantry(view: View) -> Text {
  gifts = view.table.pot
  var rows: List<List<Text>> = [["", "", "soup", "share"]]
  for at, card in view.choices() {
    held = view.pantry.count(other => other == card)
    rows.push([
      "{at + 1}",
      if held > 1 { "{card.name} x{held}" } else { card.name },
      signed(pot.worth(view.pot_with(card)) - pot.worth(gifts)),
      signed_change(share_change(view, card)),
      notes(view, card).join(", "),
    ])
  }

  turn = turns_each - view.table.turns_left(view.cook) + 1
  "Your pantry, on turn {turn} of {turns_each}:\n"
    + indented(unicode.format_table(rows, [:right, :left, :right, :right, :left]))
}

// Names the blends that a card would complete, and the partners that it would still be missing.
fn notes(view: View, card: Ingredient) -> List<Text> {
  if card == :water { return ["changes nothing"] }
  before = pot.helpings(view.table.pot, everybody)
  after = pot.helpings(view.pot_with(card), everybody)
  var found = List<Text>(), partners = List<Text>()
  if before[Int(card)] > 0 { found.push("a repeat") }
  for blend in Blend.all {
    if not blend.needs.has(card) or blend.is_in(before) { continue }
    if blend.is_in(after) {
      found.push("{blend.title} {signed(blend.worth)}")
    } else if blend.worth > 0 {
      missing = blend.needs.filter(needed => after[Int(needed)] == 0)
      partners.push(missing.map(needed => needed.name).join("+"))
    }
  }

  if not partners.is_empty() { found.push("wants {partners.join(" or ")}") }
  found
}
