// What a soup is worth, in spoonfuls. This depends only on what's in it, and not on who added it.

// `first` is what an ingredient adds to a soup that lacks it, and `second` is what another helping
// adds. Any more add nothing. `cards` is how many the deck has. Water comes from the well.
pub table Ingredient | first: Int | second: Int | cards: Size {
  onion              | 6          | 2           | 5
  carrot             | 4          | 1           | 4
  celery             | 2          | 1           | 4
  potato             | 4          | 2           | 4
  leek               | 3          | 1           | 3
  tomato             | 4          | 1           | 4
  basil              | 2          | 0           | 3
  beans              | 4          | 1           | 4
  chili              | 3          | 0           | 3
  bacon              | 7          | 2           | 3
  fish               | 7          | 2           | 3
  cream              | 5          | 1           | 3
  lemon              | 2          | 0           | 3
  water              | 0          | 0           | 0
}

// A blend counts once if the soup has all that it needs. One that's worth less than 0 is a clash.
pub table Blend | title: Str     | worth: Int | needs: [Ingredient] {
  stock         | "stock"        | 12         | [:onion, :carrot, :celery]
  chowder       | "chowder"      | 9          | [:potato, :fish, :cream]
  summer        | "summer broth" | 8          | [:tomato, :basil]
  fresh_catch   | "fresh catch"  | 8          | [:fish, :lemon]
  pottage       | "pottage"      | 6          | [:potato, :leek]
  hotpot        | "hotpot"       | 6          | [:beans, :bacon]
  firepot       | "firepot"      | 6          | [:beans, :chili]
  curdle        | "curdle"       | -8         | [:cream, :lemon]
  brine         | "brine"        | -6         | [:bacon, :fish]
  scorch        | "scorch"       | -6         | [:basil, :chili]
  split         | "split"        | -4         | [:tomato, :cream]
}

// How many helpings of each ingredient a soup has, indexed by the ingredient's position.
pub type Helpings = [Size; 14]

expect Ingredient.all.size == 14

pub fn Blend.is_in(self, helpings: Helpings) -> Bool {
  @needs.all(ingredient => helpings[Int(ingredient)] > 0)
}

// One of the things that a soup's worth is the sum of.
pub type Flavor = plain(Ingredient) | blend(Blend)

pub const flavors: List<Flavor> = Ingredient.all.map(ingredient => Flavor.plain(ingredient))
  + Blend.all.map(blend => Flavor.blend(blend))

pub fn Flavor.worth(self, helpings: Helpings) -> Int {
  match self {
    :plain(ingredient) => match helpings[Int(ingredient)] {
      0 => 0
      1 => ingredient.first
      else => ingredient.first + ingredient.second
    }
    :blend(blend) => if blend.is_in(helpings) { blend.worth } else { 0 }
  }
}

pub fn worth(helpings: Helpings) -> Int { flavors.sum(flavor => flavor.worth(helpings)) }

pub proof fn water_is_worthless(a: Helpings, b: Helpings) {
  require every kind in 0..14 { kind == Int(Ingredient.water) or a[kind] == b[kind] }

  claim worth(a) == worth(b)

  sum_same(flavors, flavor => flavor.worth(a), flavor => flavor.worth(b))
}
