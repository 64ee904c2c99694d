// How the computer cooks choose. Each decides from its own View of the supper, and by its character
// in cooks.stet.
//
// The code asks for a trait, such as `talk == :honest`. A claim about a rule that names Otto or
// Bram asks for his name instead, on purpose. If a slip in the table of characters gave his trait
// to someone else, a claim that read the same table would go along with it.
import ./cooks { name, player, villager_at }
import ./pot { Gift }
import ./promises { Offer }
import ./recipes { Blend, Ingredient }
import ./shapley { Seat }
import ./supper { Table, View }
import ./vetoes

// ---- Choosing a card ----

pub fn choose_card(view: View) -> Ingredient {
  require view.cook != player
  claim result == :water or view.pantry.has(result)

  // An honest cook whose promise is due adds its card, if they hold it.
  spec due = view.table.promises.filter(promise => {
    promise.cook == view.cook and promise.standing(view.table) == :due
  })

  claim if villager_at(view.cook).talk == :honest and due is [promise, ..] {
    result == promise.offer.gives or not view.pantry.has(promise.offer.gives)
  }

  // That's the only way in which a villager adds a vetoed card.
  claim if result == vetoes.vetoed_card(view.table) {
    name(view.cook) == "Otto" and due.any(promise => promise.offer.gives == result)
  }

  // Otto never breaks a promise, so a card that he owes comes before the veto.
  villager = villager_at(view.cook)
  if villager.talk == :honest and card_owed(view) is some(card) { return card }

  vetoed = vetoes.vetoed_card(view.table)
  if villager.copies and card_to_copy(view) is some(card) and card != vetoed { return card }

  // Water comes last, so a card is played if it's no worse.
  allowed = view.choices().filter(card => card != vetoed)
  allowed.max_by(card => appeal(view, card)) else panic("there's always water")
}

fn card_to_copy(view: View) -> Ingredient? {
  gifts = view.table.pot
  card = try best_gift(gifts)
  is_free = pot.share(view.pot_with(card), view.cook) >= pot.share(gifts, view.cook)
  is_new = not gifts.has(Gift { cook: view.cook, ingredient: card })
  if view.pantry.has(card) and is_new and is_free { card } else { none }
}

// The card that the player would miss most, or none if no card of theirs is earning anything. Their
// helpings of a card are weighed together, since each makes the others less essential.
pub fn best_gift(gifts: [Gift]) -> Ingredient? {
  share = pot.share(gifts, player)
  var best: Ingredient? = none, highest_loss = 0
  for gift in gifts {
    if gift.cook != player { continue }
    loss = share - pot.share(gifts.filter(other => other != gift), player)
    if loss > highest_loss {
      best = gift.ingredient
      highest_loss = loss
    }
  }

  best
}

fn appeal(view: View, card: Ingredient) -> Int {
  require view.cook != player

  gifts = expected_pot(view, card)
  100 * pot.share(gifts, view.cook) - villager_at(view.cook).envy * pot.share(gifts, player)
}

// The pot after this card, and after the promises that would then be due from trusted cooks.
fn expected_pot(view: View, card: Ingredient) -> List<Gift> {
  var gifts = view.pot_with(card)
  for promise in promises.open_promises(view.table) {
    if promise.cook == view.cook or not promises.is_believed(view.table, promise.cook) { continue }
    if gifts.any(gift => gift.ingredient == promise.offer.wants) {
      gifts.push(Gift { cook: promise.cook, ingredient: promise.offer.gives })
    }
  }

  gifts
}

fn card_owed(view: View) -> Ingredient? {
  promise = try view.table.promises.first_where(promise => {
    promise.cook == view.cook and promise.standing(view.table) == :due
  })

  if view.pantry.has(promise.offer.gives) { promise.offer.gives } else { none }
}

// ---- Hinting at a partnership ----

// The partnership that a villager hints at, if any, on the turn when they add `card`.
pub fn choose_offer(view: View, card: Ingredient) -> Offer? {
  require view.cook != player

  // The offer is one that the rules allow, and an honest cook holds the card that they promise.
  claim if result is some(offer) {
    promises.refusal(view.table, view.cook, offer) is none
      and (villager_at(view.cook).talk != :honest or view.pantry.has(offer.gives))
  }

  talk = villager_at(view.cook).talk
  if talk == :silent { return none }
  gifts = view.pot_with(card)
  offers = partnerships(gifts).filter(offer => {
    promises.refusal(view.table, view.cook, offer) is none and not view.pantry.has(offer.wants)
  })

  // A bluff pays when the card that it lures into the pot suits one of the bluffer's own gifts.
  if talk == :sly and best_offer(view.cook, gifts, offers, is_kept: false) is some(bluff) {
    return bluff
  }

  best_offer(view.cook, gifts, offers.filter(offer => view.pantry.has(offer.gives)), is_kept: true)
}

// The pairs of cards that are all that's missing from some combination, both ways round.
fn partnerships(gifts: [Gift]) -> List<Offer> {
  var offers = List<Offer>()
  for blend in Blend.all {
    missing = blend.needs.filter(needed => not gifts.any(gift => gift.ingredient == needed))
    if blend.worth > 0 and missing is [a, b] {
      offers.push(Offer { gives: a, wants: b })
      offers.push(Offer { gives: b, wants: a })
    }
  }

  offers
}

// The offer that would raise the cook's share most if the player took it up, if any would.
fn best_offer(cook: Seat, gifts: [Gift], offers: [Offer], is_kept: Bool) -> Offer? {
  claim if result is some(offer) { offers.has(offer) }

  var best: Offer? = none, best_share = pot.share(gifts, cook)
  for offer in offers {
    var imagined = gifts + [Gift { cook: player, ingredient: offer.wants }]
    if is_kept { imagined.push(Gift { cook, ingredient: offer.gives }) }
    share = pot.share(imagined, cook)
    if share > best_share {
      best = offer
      best_share = share
    }
  }

  best
}

// ---- Judging a swap ----

// Whether a villager could part with a card. This is all that their pantry has to do with a swap.
pub fn can_spare(view: View, card: Ingredient) -> Bool {
  require view.cook != player
  claim result == has_spare(view.table, view.cook, view.pantry, card)

  is_promised = promises.open_promises(view.table)
    .any(promise => promise.cook == view.cook and promise.offer.gives == card)
  kept_back = if villager_at(view.cook).talk == :honest and is_promised { 1 } else { 0 }
  view.table.turns_left(view.cook) > 0 and view.pantry.count(held => held == card) > kept_back
}

// They hold the card and have a turn left. Otto needs a second copy of one that he's promised.
pub spec fn has_spare(table: Table, cook: Seat, pantry: [Ingredient], card: Ingredient) -> Bool {
  opaque

  is_promised = any promise in table.promises {
    promise.cook == cook
      and promise.offer.gives == card
      and not table.pot[promise.made_at..].has(promise.gift())
      and not promise.is_broken_by(table.pot[promise.made_at..])
  }

  pantry.has(card)
    and table.pot.count(gift => gift.cook == cook) < 3
    and (name(cook) != "Otto" or not is_promised or pantry.count(held => held == card) >= 2)
}

// Whether a villager who can spare their `own` card would take the player's `offered` one for it.
pub fn would_take(gifts: [Gift], cook: Seat, offered: Ingredient, own: Ingredient) -> Bool {
  require cook != player

  spec they_gain = pot.share(gifts + [Gift { cook, ingredient: offered }], cook)
    > pot.share(gifts + [Gift { cook, ingredient: own }], cook)
  spec player_gains = pot.share(gifts + [Gift { cook: player, ingredient: own }], player)
    > pot.share(gifts + [Gift { cook: player, ingredient: offered }], player)
  claim result == (they_gain and not (name(cook) == "Bram" and player_gains))

  is_better_card(gifts, cook, offered, than: own)
    and not (villager_at(cook).begrudges and is_better_card(gifts, player, own, than: offered))
}

fn is_better_card(gifts: [Gift], cook: Seat, card: Ingredient, than: Ingredient) -> Bool {
  pot.share(gifts + [Gift { cook, ingredient: card }], cook)
    > pot.share(gifts + [Gift { cook, ingredient: than }], cook)
}
