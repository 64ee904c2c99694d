import ./cooks { Villager }
import ./promises { Promise }
import ./sample_pots { gifts_in_turn, gifts_of }
import ./vetoes { Veto }

fn view_for(villager: Villager, pantry: [Ingredient], pairs: [(Seat, Ingredient)]) -> View {
  View { cook: Int(villager) + 1, pantry, table: Table { first_cook: 0, pot: gifts_of(pairs) } }
}

const basil_for_tomato = Offer { gives: :basil, wants: :tomato }

// The view of a villager after this speaker has promised basil for tomato.
fn after_promise(take view: View, speaker: Seat) -> View {
  view.table.promises.push(Promise { cook: speaker, offer: basil_for_tomato, made_at: 0 })
  view
}

// ---- Choosing a card ----

test "the best gift is the one that earns most, and not the one that's worth most alone" {
  expect best_gift(gifts_of([(0, :bacon), (0, :leek)])) == :bacon
  expect best_gift(gifts_of([(0, :onion), (0, :tomato), (2, :basil)])) == :tomato
  expect best_gift(gifts_of([(0, :water), (1, :fish)])) is none
  expect best_gift(gifts_of([(0, :lemon), (1, :cream)])) is none
}

// With so few cards, the player often adds one twice, and it often blends or clashes.
type CommonCard = Ingredient where it is :tomato | :basil | :cream | :chili

// How much the player's share would fall, had they added water whenever they added this card.
fn missed(gifts: [Gift], card: Ingredient) -> Int {
  watered = gifts.map(gift => {
    if gift.cook == 0 and gift.ingredient == card {
      Gift { cook: 0, ingredient: :water }
    } else {
      gift
    }
  })

  pot.share(gifts, 0) - pot.share(watered, 0)
}

test "no card would be missed more than the best gift, and more of it is still best" (
  turns: [CommonCard; 11],
) {
  for size in 0..=11 {
    gifts = gifts_in_turn(turns[..size])
    best = best_gift(gifts)
    highest = if best is some(card) { missed(gifts, card) } else { 0 }
    expect Ingredient.all.all(card => missed(gifts, card) <= highest)
    if best is some(card) {
      expect highest > 0
      expect best_gift(gifts + [Gift { cook: 0, ingredient: card }]) == card
    }
  }
}

test "Magda copies the player's best gift, where Otto plays his best card" {
  expect choose_card(view_for(:magda, [:carrot, :fish], [(0, :carrot)])) == :carrot
  expect choose_card(view_for(:otto, [:carrot, :fish], [(0, :carrot)])) == :fish
}

test "adding a gift twice doesn't hide it from Magda" {
  // The two leeks earn 7 with their half of the pottage, and the chili earns 3.
  pairs: List<(Seat, Ingredient)> = [(0, :chili), (3, :potato), (0, :leek), (0, :leek)]
  expect choose_card(view_for(:magda, [:leek, :fish], pairs)) == :leek
  expect best_gift(gifts_of([(0, :basil), (0, :basil), (2, :tomato)])) == :basil
}

test "Magda doesn't copy at a loss, or twice" {
  expect choose_card(view_for(:magda, [:lemon, :leek], [(0, :lemon), (0, :fish), (1, :cream)]))
    == :leek
  expect choose_card(view_for(:magda, [:onion, :leek], [(0, :onion), (1, :onion)])) == :leek
}

test "envy tips a close choice toward a copy or a clash" {
  expect choose_card(view_for(:fenna, [:onion, :potato], [(0, :onion)])) == :onion
  expect choose_card(view_for(:bram, [:bacon, :cream], [(0, :fish)])) == :bacon
  expect choose_card(view_for(:otto, [:bacon, :cream], [(0, :fish)])) == :cream
}

test "a villager with only harmful cards adds water" {
  expect choose_card(view_for(:otto, [:lemon], [(0, :cream)])) == :water
}

test "Otto keeps his word when another card would pay better, and Fenna doesn't" {
  (villager, expected) = each((Villager.otto, Ingredient.basil), (Villager.fenna, Ingredient.fish))
  var view = view_for(villager, [:basil, :fish], [(4, :tomato)])
  view.table.promises.push(Promise { cook: view.cook, offer: basil_for_tomato, made_at: 0 })
  expect choose_card(view) == expected
}

test "a villager takes up a promise, unless it comes from a liar" {
  var view = view_for(:otto, [:tomato, :onion], [(0, :water)])
  expect choose_card(view) == :onion
  view.table.promises.push(Promise { cook: 0, offer: basil_for_tomato, made_at: 0 })
  expect choose_card(view) == :tomato
  view.table.earlier_liars.push(0)
  expect choose_card(view) == :onion
}

test "a villager counts on a promise that's due, if it's someone else's" {
  // With the promised basil coming, chili would scorch.
  (speaker, expected) = each((0, Ingredient.celery), (3, Ingredient.chili))
  var view = view_for(:fenna, [:celery, :chili], [(1, :tomato)])
  view.table.promises.push(Promise { cook: speaker, offer: basil_for_tomato, made_at: 0 })
  expect choose_card(view) == expected
}

// The view of a villager in the round that began with the player's veto of this card.
fn after_veto(take view: View, card: Ingredient) -> View {
  view.table.veto = Veto { card, made_at: 0 }
  view
}

test "a villager passes over a vetoed card for their next best, or for water" {
  villager = each(Villager.all)
  view = view_for(villager, [:celery, :potato, :fish, :fish], [(0, :water)])
  expect choose_card(after_veto(view, :fish)) == :potato
  expect choose_card(after_veto(view, each(Ingredient.potato, Ingredient.leek))) == :fish
  expect choose_card(after_veto(view_for(villager, [:fish], [(0, :water)]), :fish)) == :water
}

test "Magda doesn't copy a vetoed gift, or turn to the next best one" {
  view = view_for(:magda, [:carrot, :celery, :bacon], [(0, :carrot), (0, :celery)])
  expect choose_card(view) == :carrot
  expect choose_card(after_veto(view, :carrot)) == :bacon
  expect choose_card(after_veto(view, :bacon)) == :carrot
}

test "Otto adds a vetoed card if his promise of it is due, and Fenna doesn't" {
  (villager, expected) = each((Villager.otto, Ingredient.basil), (Villager.fenna, Ingredient.water))
  view = after_promise(view_for(villager, [:basil], [(0, :tomato)]), Int(villager) + 1)
  expect choose_card(view) == :basil
  expect choose_card(after_veto(view, :basil)) == expected
}

test "Otto heeds the veto if the promise isn't due, or isn't his" {
  (gift, speaker) = each((Ingredient.water, 2), (Ingredient.tomato, 3))
  view = after_promise(view_for(:otto, [:basil], [(0, gift)]), speaker)
  expect choose_card(view) == :basil
  expect choose_card(after_veto(view, :basil)) == :water
}

// ---- Hinting at a partnership ----

test "Otto hints at a partnership that he can complete, and Bram says nothing" {
  expect choose_offer(view_for(:otto, [:onion, :basil], []), :onion) == basil_for_tomato
  expect choose_offer(view_for(:otto, [:onion, :basil, :tomato], []), :onion) is none
  expect choose_offer(view_for(:bram, [:onion, :basil], []), :onion) is none
}

test "Fenna promises bacon that she doesn't have, to lure beans to her chili" {
  expect choose_offer(view_for(:fenna, [:chili], []), :chili)
    == Offer { gives: :bacon, wants: :beans }
  expect choose_offer(view_for(:otto, [:chili], []), :chili) is none
}

test "a villager may promise a vetoed card, and counts on another's promise of it" {
  expect choose_offer(after_veto(view_for(:otto, [:onion, :basil], []), :basil), :onion)
    == basil_for_tomato

  view = after_promise(view_for(:otto, [:tomato, :onion], [(0, :water)]), 0)
  expect choose_card(after_veto(view, :basil)) == :tomato
}

// ---- Judging a swap ----

test "a villager can spare a card that they hold, while they have a turn left" {
  villager = each(Villager.all)
  for turns_taken in 0..=3 {
    pairs: List<(Seat, Ingredient)> = List.filled(turns_taken, (Int(villager) + 1, :water))
    view = view_for(villager, [:basil], pairs)
    expect can_spare(view, :basil) == (turns_taken < 3)
    expect not can_spare(view, :leek)
  }
}

test "Otto keeps back one copy of a card that he's promised, and Fenna doesn't" {
  pairs: List<(Seat, Ingredient)> = [(4, each(Ingredient.onion, Ingredient.tomato))]
  otto = after_promise(view_for(:otto, [:basil, :fish], pairs), 2)
  expect not can_spare(otto, :basil) and can_spare(otto, :fish)
  expect can_spare(after_promise(view_for(:otto, [:basil, :basil], pairs), 2), :basil)
  expect can_spare(after_promise(view_for(:fenna, [:basil], pairs), 3), :basil)
}

test "Otto keeps nothing back for a promise that he's kept, or for someone else's" {
  expect can_spare(after_promise(view_for(:otto, [:basil], [(2, :basil)]), 2), :basil)
  expect can_spare(after_promise(view_for(:otto, [:basil], []), each(0, 3)), :basil)
}

test "a villager takes a card that would earn them more in this pot, and not one that ties" {
  cook = each(1..4)
  expect would_take([], cook, offered: :bacon, own: :basil)
  expect not would_take([], cook, offered: :basil, own: :bacon)
  expect not would_take([], cook, offered: each(Ingredient.fish, Ingredient.bacon), own: :bacon)

  // With half of the summer broth, basil earns 6.
  expect would_take(gifts_of([(0, :tomato)]), cook, offered: :basil, own: :carrot)
}

test "only Bram refuses a swap because it would help the player" {
  // The tomato is the player's, so basil would earn them all 10. Bacon would earn anyone 7.
  cook = each(1..5)
  expect would_take(gifts_of([(0, :tomato)]), cook, offered: :bacon, own: :basil) == (cook != 4)

  // Chili or a second potato would each earn the player 3, but a second potato earns its cook 2.
  expect would_take(gifts_of([(cook, :potato)]), cook, offered: :chili, own: :potato)
}
