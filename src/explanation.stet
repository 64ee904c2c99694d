// Explains how a soup was divided.
import unicode
import ./cooks { name, object_name, player }
import ./pot { Gift }
import ./recipes { Ingredient, flavors }
import ./shapley { Group, Seat, everybody, has, joined, nobody }
import ./words { exact, indented, listed, paragraph, signed }

pub fn page(gifts: [Gift]) -> Text {
  remarks = copied_gifts(gifts) + twins(gifts) + bystanders(gifts)
  table = "Who gets the credit for each flavor, in spoonfuls:\n{indented(credit_table(gifts))}"
  if remarks.is_empty() { table } else { "{table}\n{paragraph(remarks.join(" "))}" }
}

// Each row adds up to a flavor's worth, and each column to a cook's share.
fn credit_table(gifts: [Gift]) -> Text {
  soup = pot.helpings(gifts, everybody)
  var rows = List<List<Text>>()
  rows.push(row("", "worth", cook => name(cook)))
  for flavor in flavors {
    if flavor.worth(soup) == 0 { continue }
    title: Text = match flavor {
      :plain(card) => if soup[Int(card)] > 1 { "{card.name} x{soup[Int(card)]}" } else { card.name }
      :blend(blend) => "* {blend.title}"
    }

    rows.push(row(title, "{flavor.worth(soup)}", cook => {
      credit = pot.credit(gifts, cook, flavor)
      if credit == 0 { "." } else { exact(credit) }
    }))
  }

  rows.push(row("IN ALL", "{pot.worth(gifts)}", cook => exact(pot.share(gifts, cook))))
  unicode.format_table(rows, [:left, :right, :right, :right, :right, :right, :right])
}

fn row(title: Str, worth: Str, cell: fn(Seat) -> Text) -> List<Text> {
  var cells: List<Text> = [title, worth]
  for cook in 0..5 { cells.push(cell(cook)) }
  cells
}

fn own_helpings(gifts: [Gift], cook: Seat) -> recipes.Helpings {
  pot.helpings(gifts, joined(nobody, cook))
}

// Says what each copy did to the player's whole share, with the blends that the card is in. That
// can be a gain, since a copy also takes some of the blame for a clash.
fn copied_gifts(gifts: [Gift]) -> List<Text> {
  Ingredient.all.filter_map(card => {
    if card == :water or not gifts.has(Gift { cook: player, ingredient: card }) { return none }
    rivals = cooks_where(cook => cook != player and gifts.has(Gift { cook, ingredient: card }))
    if rivals.is_empty() { return none }

    uncopied = gifts.filter(gift => gift.cook == player or gift.ingredient != card)
    change = pot.share(gifts, player) - pot.share(uncopied, player)
    "{names(rivals)} also added {card.name}, which {effect_on_player(change)}."
  })
}

fn effect_on_player(change: Int) -> Text {
  if change == 0 { return "cost you nothing" }
  if change > 0 { "gained you {exact(change)}" } else { "cost you {exact(-change)}" }
}

fn twins(gifts: [Gift]) -> List<Text> {
  var remarks = List<Text>()
  for cook in 0..5 {
    alike = cooks_where(other => own_helpings(gifts, other) == own_helpings(gifts, cook))
    if alike.size > 1 and alike[0] == cook and makes_a_difference(gifts, cook) {
      remarks.push("{names(alike)} added the same things, and so get the same share.")
    }
  }

  remarks
}

fn bystanders(gifts: [Gift]) -> List<Text> {
  idle = cooks_where(cook => not makes_a_difference(gifts, cook))
  if idle.is_empty() { return [] }
  ["{names(idle)} made no difference to anyone's soup, and that earns nothing."]
}

fn makes_a_difference(gifts: [Gift], cook: Seat) -> Bool {
  worths = pot.worths(gifts)
  for group in 0..32 {
    if shapley.gain(worths, group, cook) != 0 { return true }
  }

  false
}

// Shows one cook's share as the average that defines it.
pub fn why(gifts: [Gift], cook: Seat) -> Text {
  worths = pot.worths(gifts)
  var rows = List<List<Text>>()
  for earlier, place in ["first", "second", "third", "fourth", "last"] {
    rows.push(["arriving {place}", exact(shapley.average_gain_after(worths, cook, earlier))])
  }

  rows.push(["THE AVERAGE", exact(pot.share(gifts, cook))])
  whose = if cook == player { "your" } else { "{name(cook)}'s" }
  introduction = "Imagine the cooks arriving one by one, each with all their gifts. "
    + "They could do so in 120 orders, with 24 for each place in the line. "
    + "Here's what {whose} gifts add to the soup, on average, in each place:"

  paragraph(introduction) + indented(unicode.format_table(rows, [])) + best_and_worst(gifts, cook)
}

fn best_and_worst(gifts: [Gift], cook: Seat) -> Text {
  worths = pot.worths(gifts)
  var best: Group = nobody, worst: Group = nobody
  for group in 0..32 {
    if has(group, cook) { continue }
    gain = shapley.gain(worths, group, cook)
    if gain > shapley.gain(worths, best, cook) { best = group }
    if gain < shapley.gain(worths, worst, cook) { worst = group }
  }

  most = signed(shapley.gain(worths, best, cook))
  least = signed(shapley.gain(worths, worst, cook))
  if best == worst { return "It's {most}, whoever came before.\n" }
  "At best it's {most}, {company(best)}.\nAt worst it's {least}, {company(worst)}.\n"
}

fn company(group: Group) -> Text {
  if group == nobody { return "alone with the stone" }
  "after {listed(cooks_where(cook => has(group, cook)).map(cook => object_name(cook)))}"
}

fn cooks_where(test: fn(Seat) -> Bool) -> List<Seat> {
  var cooks = List<Seat>()
  for cook in 0..5 {
    if test(cook) { cooks.push(cook) }
  }

  cooks
}

fn names(cooks: [Seat]) -> Text { listed(cooks.map(cook => name(cook))) }
