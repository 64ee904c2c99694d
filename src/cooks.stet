// Who sits at the table: the player and the four villagers, with their names and characters.
import ./shapley { Seat }

pub const player: Seat = 0

// The villagers sit in this order after the player. `envy` is how much of their own share they'd
// give up to cut the player's, as a percentage of the cut. One who `copies` duplicates the player's
// best gift whenever that costs nothing, even with a better card in hand. One who `begrudges` won't
// swap if that would leave the player with a better card.
pub table Villager | title: Str | envy: Int | copies: Bool | begrudges: Bool | talk: Talk {
  magda            | "Magda"    | 25        | true         | false           | :silent
  otto             | "Otto"     | 0         | false        | false           | :honest
  fenna            | "Fenna"    | 10        | false        | false           | :sly
  bram             | "Bram"     | 50        | false        | true            | :silent
}

// An honest cook keeps every promise. A sly one bluffs, and keeps a promise only if it pays.
pub type Talk = silent | honest | sly

pub fn villager_at(seat: Seat) -> Villager {
  require seat != player

  Villager.all[seat - 1]
}

pub fn name(seat: Seat) -> Str {
  if seat == player { "You" } else { villager_at(seat).title }
}

// The name as it's written in the middle of a sentence.
pub fn object_name(seat: Seat) -> Str {
  if seat == player { "you" } else { name(seat) }
}

// Finds a cook by their name in lower case.
pub fn seat_named(word: Str) -> Seat? {
  if word == "me" or word == "you" { player } else { Int(try Villager.from_name(word)) + 1 }
}
