// The page that lists what each ingredient and blend is worth.
import unicode
import ./recipes { Blend, Ingredient }
import ./words { signed }

pub fn page() -> Text {
  var ingredients: List<List<Text>> = [["INGREDIENT", "first", "second", "cards"]]
  for ingredient in Ingredient.all {
    cards = if ingredient == :water { "any" } else { "{ingredient.cards}" }
    ingredients.push([ingredient.name, signed(ingredient.first), signed(ingredient.second), cards])
  }

  [
    unicode.format_table(ingredients, [:left, :right, :right, :right]),
    blend_table("COMBINE", Blend.all.filter(blend => blend.worth > 0)),
    blend_table("CLASH", Blend.all.filter(blend => blend.worth < 0)),
    "A third helping adds nothing, and each combination or clash counts once.",
  ].join("\n")
}

fn blend_table(heading: Str, blends: [Blend]) -> Text {
  var rows: List<List<Text>> = [[heading]]
  for blend in blends {
    needs = blend.needs.map(ingredient => ingredient.name).join(" + ")
    rows.push([blend.title, signed(blend.worth), needs])
  }

  unicode.format_table(rows, [:left, :right, :left])
}

test "the page has ingredients, combinations and clashes" {
  expect page().contains("\nonion          +6      +2      5\n")
  expect page().contains("\nstock         +12  onion + carrot + celery\n")
  expect page().contains("\ncurdle  -8  cream + lemon\n")
}
