// A slow model of who would swap what, written from the rules. It sees every pantry, and shares no
// code with villagers.stet or swaps.stet.
import ./pot { Gift }
import ./reading { cook_names }
import ./recipes { Ingredient }
import ./supper { Supper }

fn share_after(supper: Supper, cook: Int, ingredient: Ingredient) -> Int {
  pot.share(supper.table.pot + [Gift { cook, ingredient }], cook)
}

pub fn would_swap(supper: Supper, cook: Int, theirs: Ingredient, mine: Ingredient) -> Bool {
  table = supper.table
  copies = supper.view(cook).pantry.count(card => card == theirs)
  if copies == 0 or not supper.view(0).pantry.has(mine) { return false }
  cooks_to_come = List.filled_by(15, turn => (table.first_cook + turn) % 5)[table.pot.size..]
  if not cooks_to_come.has(cook) { return false }
  if share_after(supper, cook, mine) <= share_after(supper, cook, theirs) { return false }

  match cook_names[cook] {
    "Otto" => copies > 1 or not table.promises.any(promise => {
      promise.cook == cook
        and promise.offer.gives == theirs
        and promise.standing(table) is :waiting | :due
    })
    "Bram" => share_after(supper, 0, theirs) <= share_after(supper, 0, mine)
    else => true
  }
}

// The lines of an answer that name the willing villagers.
pub fn terms(supper: Supper, wanted: Ingredient) -> List<Text> {
  var lines = List<Text>()
  for cook in 1..5 {
    var cards = supper.view(0).pantry
      .filter(mine => would_swap(supper, cook, wanted, mine))
      .map(card => "{card.name}")
    cards.dedup()
    last = cards.pop() else continue
    others = if cards.is_empty() { "" } else { "{cards.join(", ")} or " }
    lines.push("{cook_names[cook]} would swap {wanted.name} for your {others}{last}.")
  }

  lines
}
