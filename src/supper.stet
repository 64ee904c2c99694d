// One supper: the deal, the hidden pantries, and whose turn it is.
import random
import ./cooks { player }
import ./pot { Gift }
import ./promises { Offer, Promise }
import ./recipes { Ingredient }
import ./refusals { Refusal }
import ./shapley { Seat }
import ./swaps { Answer, Bargain, Swap }
import ./vetoes { Veto }
import ./villagers

pub const turns_each = 3
const turns_in_all = 5 * turns_each

// The player gets an extra card, since theirs are the gifts that everyone envies.
fn pantry_size(seat: Seat) -> Size {
  if seat == player { 6 } else { 5 }
}

// What everyone at the table knows.
pub data Table {
  first_cook: Seat,
  pot: List<Gift> = [],
  promises: List<Promise> = [],
  earlier_liars: List<Seat> = [],  // These broke a promise at the supper before this one.
  veto: Veto? = none,  // This stays after its round, since it's the only one at this supper.
} where every promise in promises { promise.made_at <= pot.size }

// Returns the cook whose turn it is, or none if the soup is ready.
pub fn Table.next_cook(self) -> Seat? {
  if @pot.size >= turns_in_all { none } else { (@first_cook + @pot.size) % 5 }
}

// This counts the cook's present turn, if it's theirs.
pub fn Table.turns_left(self, cook: Seat) -> Int {
  // The claims about promises are written in terms of this, so this says when it runs out.
  claim (result == 0) == (@pot.count(gift => gift.cook == cook) == 3)

  turns_each - @pot.count(gift => gift.cook == cook)
}

// All that one cook knows. The screens and the computer cooks are given this, and never a Supper.
pub data View { cook: Seat, pantry: List<Ingredient>, table: Table }

// What the cook can add: each kind of card that they hold, and then water.
pub fn View.choices(self) -> List<Ingredient> {
  claim every card: Ingredient { result.has(card) == (card == :water or @pantry.has(card)) }

  Ingredient.all.filter(ingredient => ingredient == :water or @pantry.has(ingredient))
}

// The pot as it would be if the cook added this.
pub fn View.pot_with(self, ingredient: Ingredient) -> List<Gift> {
  @table.pot + [Gift { cook: @cook, ingredient }]
}

pub type Supper {
  pantries: [List<Ingredient>; 5],
  pub readonly table: Table,
  pub readonly bargain: Bargain = :unasked,  // This is in no View, so asking sways no villager.
}
  // The turns go round the table from the first cook, three times at most.
  claim @table.pot.size <= 15
  claim every turn, gift in @table.pot { gift.cook == (@table.first_cook + turn) % 5 }

  // A veto was made on one of the player's turns.
  claim if @table.veto is some(veto) {
    veto.made_at <= @table.pot.size and (@table.first_cook + veto.made_at) % 5 == player
  }

  // Terms only stand on the player's turn, and while those who gave them can spare the card.
  claim if @bargain is :answered(answer) {
    @table.next_cook() == player and every cook in 1..5 {
      not answer.is_willing[cook]
        or villagers.has_spare(@table, cook, @pantries[cook], answer.wanted)
    }
  }

// The soup is ready just when every cook has had three turns.
pub proof fn everyone_gets_three_turns(supper: Supper) {
  claim (supper.table.next_cook() is none)
    == every cook in 0..5 { supper.table.pot.count(gift => gift.cook == cook) == 3 }
  claim if supper.table.next_cook() is some(cook) { supper.table.turns_left(cook) > 0 }

  prove every cook in 0..5 {
    supper.table.pot.count(gift => gift.cook == cook)
      == (supper.table.pot.size + 4 - (cook + 5 - supper.table.first_cook) % 5) / 5
  } by {
    turns_taken(supper.table.pot, supper.table.first_cook, cook)
  }
}

pub proof fn turns_taken(pot: [Gift], first_cook: Seat, cook: Seat) {
  require every turn, gift in pot { gift.cook == (first_cook + turn) % 5 }
  claim pot.count(gift => gift.cook == cook) == (pot.size + 4 - (cook + 5 - first_cook) % 5) / 5

  if pot.size > 0 { turns_taken(pot[..pot.size - 1], first_cook, cook) }
}

pub fn Supper.deal(edit rng: random.Rng, first_cook: Seat, earlier_liars: [Seat] = []) -> Supper {
  claim result.table == Table { first_cook, earlier_liars } and result.bargain == :unasked

  var deck = Ingredient.all.flat_map(ingredient => List.filled(ingredient.cards, ingredient))
  rng.shuffle(edit deck)
  var pantries: [List<Ingredient>; 5] = [[], [], [], [], []]
  for seat in 0..5 {
    pantries[seat] = deck.split_off(deck.size - pantry_size(seat))
    pantries[seat].sort_by(ingredient => Int(ingredient))
  }

  Supper { pantries, table: Table { first_cook, earlier_liars } }
}

pub fn Supper.view(self, cook: Seat) -> View {
  claim result.cook == cook and result.pantry == @pantries[cook] and result.table == @table

  View { cook, pantry: @pantries[cook], table: @table }
}

pub proof fn other_pantries_are_hidden(a: Supper, b: Supper, cook: Seat) {
  require a.table == b.table, a.pantries[cook] == b.pantries[cook]

  claim a.view(cook) == b.view(cook)
}

// The cook whose turn it is adds a card from their pantry, or water.
pub fn Supper.add(edit self, ingredient: Ingredient) {
  require @table.next_cook() is not none

  spec cook = (old @table).next_cook() else 0
  claim succeeds == (ingredient == :water or (old @pantries)[cook].has(ingredient))
  claim if fails { fails Refusal.not_in_pantry(ingredient) and self == old self }
  claim if succeeds { @table.pot == (old @table).pot + [Gift { cook, ingredient }] }
  claim if succeeds { @bargain == :unasked }
  claim @table == Table { ..old @table, pot: @table.pot }
  claim every seat in 0..5 { seat == cook or @pantries[seat] == (old @pantries)[seat] }

  // No card appears, vanishes or changes hands.
  claim every seat in 0..5 {
    every card: Ingredient {
      card == :water or @cards(seat, card) == (old self).cards(seat, card)
    }
  }

  giver = @table.next_cook() else panic("the soup is ready")
  if ingredient != :water {
    at = @pantries[giver].find(ingredient) else fail Refusal.not_in_pantry(ingredient)
    _ = @pantries[giver].remove(at)
  }

  @table.pot.push(Gift { cook: giver, ingredient })
  @bargain = :unasked
}

// The cook whose turn it is makes a promise. They needn't hold the card.
pub fn Supper.promise(edit self, offer: Offer) {
  require @table.next_cook() is not none
  claim @pantries == old @pantries and @table == Table { ..old @table, promises: @table.promises }
  claim @bargain == old @bargain
  claim if fails { self == old self }

  spec speaker = (old @table).next_cook() else 0
  claim if promises.refusal(old @table, speaker, offer) is some(reason) {
    fails reason
  } else {
    succeeds
  }

  claim if succeeds {
    @table.promises
      == (old @table).promises + [Promise { cook: speaker, offer, made_at: @table.pot.size }]
  }

  cook = @table.next_cook() else panic("the soup is ready")
  if promises.refusal(@table, cook, offer) is some(reason) { fail reason }
  @table.promises.push(Promise { cook, offer, made_at: @table.pot.size })
}

// The player vetoes a card. Nobody need hold it.
pub fn Supper.veto(edit self, card: Ingredient) {
  require @table.next_cook() == player, card != :water
  claim succeeds == ((old @table).veto is none)
  claim @pantries == old @pantries and @table == Table { ..old @table, veto: @table.veto }
  claim @bargain == old @bargain
  claim if fails {
    fails Refusal.already_vetoed and self == old self
  } else {
    @table.veto == Veto { card, made_at: @table.pot.size }
  }

  if @table.veto is not none { fail Refusal.already_vetoed }
  @table.veto = Veto { card, made_at: @table.pot.size }
}

// The player asks the table for a card.
pub fn Supper.ask_for(edit self, wanted: Ingredient) -> Answer {
  require @table.next_cook() == player
  claim if not promises.is_believed(old @table, player) {
    fails Refusal.disbelieved
  } else if old @bargain != :unasked {
    fails Refusal.already_asked
  } else {
    succeeds
  }

  claim @pantries == old @pantries and @table == old @table
  claim if fails { self == old self } else { @bargain == :answered(result) }

  claim if succeeds {
    result.wanted == wanted and every cook in 0..5 {
      result.is_willing[cook] == swaps.would_swap(@view(cook), @view(player), wanted)
    }
  }

  if swaps.refusal_to_answer(@table, @bargain) is some(reason) { fail reason }
  var is_willing = [false; 5]
  for cook in 1..5 {
    is_willing[cook] = swaps.is_willing(@view(cook), @view(player), wanted)
  }

  answer = Answer { wanted, is_willing }
  @bargain = :answered(answer)
  answer
}

// The player takes one of the standing terms. Returns the card that they get.
pub fn Supper.swap(edit self, swap: Swap) -> Ingredient {
  claim succeeds == swaps.is_standing((old self).view(player), old @bargain, swap)
  claim @table == old @table
  claim if fails { fails Refusal.not_agreed and self == old self } else { @bargain == :swapped }

  // The card that was asked for and the one that's given change hands, and no others do.
  claim if succeeds {
    old @bargain is :answered(answer)
      and result == answer.wanted
      and is_swapped(old self, self, swap, result)
  }

  gained = swaps.card_gained(@view(player), @bargain, swap) else fail Refusal.not_agreed
  exchange(edit @pantries[player], swap.gives, gained)
  exchange(edit @pantries[swap.partner], gained, swap.gives)
  @bargain = :swapped
  gained
}

fn exchange(edit pantry: List<Ingredient>, lost: Ingredient, gained: Ingredient) {
  proved require pantry.has(lost)
  claim is_exchanged(old pantry, pantry, lost, gained)

  at = pantry.find(lost) else panic("only a card that's held is swapped")
  pantry[at] = gained
  pantry.sort_by(ingredient => Int(ingredient))
}

// Whether the pantries differ just by this swap, in which the player gets `gained`.
pub spec fn is_swapped(before: Supper, after: Supper, swap: Swap, gained: Ingredient) -> Bool {
  opaque

  every seat in 0..5 {
    if seat == player {
      is_exchanged(before.pantries[seat], after.pantries[seat], swap.gives, gained)
    } else if seat == swap.partner {
      is_exchanged(before.pantries[seat], after.pantries[seat], gained, swap.gives)
    } else {
      after.pantries[seat] == before.pantries[seat]
    }
  }
}

pub spec fn is_exchanged(
  before: [Ingredient],
  after: [Ingredient],
  lost: Ingredient,
  gained: Ingredient,
) -> Bool {
  every card: Ingredient {
    after.count(held => held == card) - before.count(held => held == card)
      == (if card == gained { 1 } else { 0 }) - (if card == lost { 1 } else { 0 })
  }
}

// How many of a card a cook has, between their pantry and the pot.
spec fn Supper.cards(self, cook: Seat, card: Ingredient) -> Int {
  @pantries[cook].count(held => held == card)
    + @table.pot.count(gift => gift.cook == cook and gift.ingredient == card)
}
