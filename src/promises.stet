// Hints at partnerships. A promise is only talk: it may be a bluff, and it never changes a share.
import ./pot { Gift }
import ./recipes { Blend, Ingredient }
import ./refusals { Refusal }
import ./shapley { Seat }
import ./supper { Table }

// "If anyone adds `wants`, I'll add `gives` on my next turn."
pub data Offer { gives: Ingredient, wants: Ingredient }

// `made_at` is how many gifts were in the pot. A cook speaks on their turn, before they add.
pub data Promise { cook: Seat, offer: Offer, made_at: Size }

// A promise has lapsed if its cook ran out of turns before anyone took it up.
pub type Standing = waiting | due | kept | broken | lapsed

pub fn Promise.standing(self, table: Table) -> Standing {
  require @made_at <= table.pot.size

  spec since = table.pot[@made_at..]
  claim (result == :broken) == @is_broken_by(since)

  // Otherwise it's kept if its cook has added the card, and open only while they have a turn left.
  claim if result != :broken { (result == :kept) == since.has(@gift()) }
  claim if result is :waiting | :due | :lapsed {
    (result == :lapsed) == (table.turns_left(@cook) == 0)
  }

  claim if result is :waiting | :due { (result == :due) == @is_taken_up_by(since) }

  var is_due = false
  for gift in table.pot[@made_at..] {
    if gift.cook == @cook and gift.ingredient == @offer.gives { return :kept }
    if gift.cook == @cook and is_due { return :broken }
    if gift.ingredient == @offer.wants { is_due = true }
  }

  if table.turns_left(@cook) == 0 { :lapsed } else if is_due { :due } else { :waiting }
}

// The gift that would keep a promise.
pub spec fn Promise.gift(self) -> Gift { Gift { cook: @cook, ingredient: @offer.gives } }

pub spec fn Promise.is_taken_up_by(self, gifts: [Gift]) -> Bool {
  gifts.any(gift => gift.ingredient == @offer.wants)
}

// Whether the cook has had a turn after the card that they asked for went in, and had still not
// added the promised one by the end of it.
pub spec fn Promise.is_broken_by(self, gifts: [Gift]) -> Bool {
  any at, gift in gifts {
    gift.cook == @cook and @is_taken_up_by(gifts[..at]) and not gifts[..at + 1].has(@gift())
  }
}

pub fn open_promises(table: Table) -> List<Promise> {
  table.promises.filter(promise => promise.standing(table) is :waiting | :due)
}

// The cooks who have broken a promise at this supper.
pub fn liars(table: Table) -> List<Seat> {
  claim every cook: Seat {
    result.has(cook) == any promise in table.promises {
      promise.cook == cook and promise.is_broken_by(table.pot[promise.made_at..])
    }
  }

  broken = table.promises.filter(promise => promise.standing(table) == :broken)
  broken.map(promise => promise.cook)
}

// The village remembers a broken promise for the rest of that supper, and all of the next.
pub fn is_believed(table: Table, cook: Seat) -> Bool {
  not table.earlier_liars.has(cook) and not liars(table).has(cook)
}

pub fn refusal(table: Table, cook: Seat, offer: Offer) -> Refusal? {
  are_partners = offer.gives != offer.wants and Blend.all.any(blend => {
    blend.worth > 0 and blend.needs.has(offer.gives) and blend.needs.has(offer.wants)
  })

  if table.turns_left(cook) < 2 { return :last_turn }
  if open_promises(table).any(promise => promise.cook == cook) { return :already_promised }
  if not are_partners { return :not_partners }
  if table.pot.any(gift => gift.ingredient == offer.wants) { return :already_in_pot }
  none
}
